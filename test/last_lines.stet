// Has clients of the built server close straight after their last lines. A scene can't show this,
// since a reset on the simulated network loses even what had already arrived.
import net
import random { Rng }
import ./draws { draw }
import ./harness { Peer, Setup, max_line_size, normal_call, sign_in_line, with_server }

fn sign_in(port: net.Port) -> Peer {
  var agent = Peer.new(port, sign_in_line(limit: 20))
  agent.expect_line("status ", "ready ")
  agent
}

// Replaces the agent's sign-in with one that suits no call.
fn come_back(port: net.Port) {
  var agent = Peer.new(port, sign_in_line(english: 1))
  agent.expect_line("welcome ", "")
}

data Chat { customer: Peer, ticket: Text }

// Starts some chats, and reads all that anyone has been sent.
fn start_chats(port: net.Port, edit agent: Peer, count: Size) -> List<Chat> {
  var chats = List<Chat>()
  for _ in 0..count {
    var customer = Peer.new(port, normal_call)
    ticket = customer.read_after("ticket ")
    chats.push(Chat { customer, ticket })
  }

  for edit chat in chats { chat.customer.expect_line("connected ", "") }
  _ = agent.read_after("status {if count == 20 { "full" } else { "ready" }} chats={count}/")
  chats
}

fn a_customer_says_five_things(port: net.Port, ending: Str) {
  var agent = sign_in(port)
  Chat { customer, ticket } = start_chats(port, edit agent, 1).remove(0)
  texts = List.filled_by(5, at => "{at}".repeat(2000))
  customer.send_and_close(texts.map(text => "say {text}\n").join("") + ending)
  for text in texts { agent.expect_news("message {ticket} {text}") }
  agent.expect_news("ended {ticket}")
}

fn a_customer_finishes_a_long_line(port: net.Port, resets: Bool) {
  var agent = sign_in(port)
  var Chat { customer, ticket } = start_chats(port, edit agent, 1).remove(0)
  customer.connection.send("x".repeat(3000))
  customer.expect_news("error line_too_long")
  if resets { customer.reset_on_close() }
  customer.send_and_close("say no\nsay yes\nsay unfinished")
  agent.expect_news("message {ticket} yes")
  agent.expect_news("ended {ticket}")
}

fn an_agent_ends_twenty_chats(port: net.Port, has_unread_replies: Bool, comes_back: Bool) {
  var agent = sign_in(port)
  var chats = start_chats(port, edit agent, 20)
  if has_unread_replies {
    agent.send("say {chats[0].ticket} hello")
    chats[0].customer.expect_news("message hello")
  }

  text = "x".repeat(400)
  lines = chats.map(chat => "say {chat.ticket} {text}\nend {chat.ticket}\n")
  agent.send_and_close(lines.join("") + "quit\n")
  if comes_back { come_back(port) }
  for edit chat in chats {
    chat.customer.expect_news("message {text}")
    chat.customer.expect_news("bye chat_ended")
  }
}

// Returns some lines of every kind, and the messages that they should pass on. They're few enough
// for the server's system to take them all at once, and for a customer's pace.
fn draw_lines(edit rng: Rng, say: Str) -> (Text, List<Text>) {
  var lines = "", messages = List<Text>()
  for at in 0..rng.between(1, 20) {
    if lines.size > 32_000 { break }
    if rng.chance(0.2) { lines += "\n".repeat(500) }
    size = draw(edit rng, [20, 20, 1000, 2047, 2048, 2049, 2050, 9000])
    is_say = rng.chance(0.8)
    line = "{if is_say { say } else { "dance " }}{at}".pad_end(size, 'x')
    lines += line + if rng.chance(0.5) { "\n" } else { "\r\n" }
    if is_say and size <= max_line_size { messages.push(line[say.size..]) }
  }

  unfinished = "{say}never".pad_end(draw(edit rng, [20, 2048, 3000]), 'x')
  (lines + if rng.chance(0.5) { unfinished } else { "" }, messages)
}

fn either_side_says_anything(port: net.Port, edit rng: Rng) {
  var agent = sign_in(port)
  Chat { customer, ticket } = start_chats(port, edit agent, 1).remove(0)
  is_agent = rng.chance(0.5)
  var (sender, hearer, say, message, last_news) = if is_agent {
    (agent, customer, "say {ticket} ", "message ", "requeued")
  } else {
    (customer, agent, "say ", "message {ticket} ", "ended {ticket}")
  }

  (lines, messages) = draw_lines(edit rng, say)
  if rng.chance(0.5) { sender.reset_on_close() }
  sender.send_and_close(lines)
  if is_agent and rng.chance(0.5) { come_back(port) }
  for text in messages { hearer.expect_news(message + text) }
  hearer.expect_news(last_news)
  hearer.send("quit")
  hearer.expect_news("bye quit")
}

// A first line counts too, even if the greeting can't be sent.
fn an_agent_signs_in_and_resets(port: net.Port) {
  var earlier = sign_in(port)
  socket = net.connect("127.0.0.1", port)
  socket.add("{sign_in_line(limit: 20)}\n")
  net.reset(socket)
  earlier.expect_news("bye replaced")
}

fn main() {
  setup = Setup { agent_count: 1, memory: "256M", options: ["--breather=0s"] }
  with_server(setup, port => {
    for _ in 0..3 {
      for ending in ["quit\n", "", "say six"] { a_customer_says_five_things(port, ending) }
      for resets in [false, true] { a_customer_finishes_a_long_line(port, resets) }
      for has_unread_replies in [false, true] {
        for comes_back in [false, true] {
          an_agent_ends_twenty_chats(port, has_unread_replies, comes_back)
        }
      }
    }
  })

  with_server(setup, port => {
    var rng = random.new(1)
    for _ in 0..30 { either_side_says_anything(port, edit rng) }
    for _ in 0..10 { an_agent_signs_in_and_resets(port) }
  })
}

// Has clients of the built server close straight after their last lines. A scene can't show this,
// since a reset on the simulated network loses even what had already arrived.
import net
import ./harness { Peer, Setup, token, with_server }

fn sign_in(port: net.Port) -> Peer {
  var agent = Peer.new(port, "agent {token(0)} 20 tech=5 en=5")
  agent.expect_line("status ", "ready ")
  agent
}

data Chat { customer: Peer, ticket: Text }

// Starts some chats, and reads all that anyone has been sent.
fn start_chats(port: net.Port, edit agent: Peer, count: Size) -> List<Chat> {
  var chats = List<Chat>()
  for _ in 0..count {
    var customer = Peer.new(port, "call tech en")
    ticket = customer.read_after("ticket ")
    chats.push(Chat { customer, ticket })
  }

  for edit chat in chats { chat.customer.expect_line("connected ", "") }
  _ = agent.read_after("status {if count == 20 { "full" } else { "ready" }} chats={count}/")
  chats
}

fn a_customer_says_five_things(port: net.Port, ending: Str) {
  var agent = sign_in(port)
  Chat { customer, ticket } = start_chats(port, edit agent, 1).remove(0)
  texts = List.filled_by(5, at => "{at}".repeat(2000))
  customer.send_and_close(texts.map(text => "say {text}\n").join("") + ending)
  for text in texts { agent.expect_news("message {ticket} {text}") }
  agent.expect_news("ended {ticket}")
}

fn an_agent_ends_twenty_chats(port: net.Port, has_unread_replies: Bool) {
  var agent = sign_in(port)
  var chats = start_chats(port, edit agent, 20)
  if has_unread_replies {
    agent.send("say {chats[0].ticket} hello")
    chats[0].customer.expect_news("message hello")
  }

  text = "x".repeat(400)
  lines = chats.map(chat => "say {chat.ticket} {text}\nend {chat.ticket}\n")
  agent.send_and_close(lines.join("") + "quit\n")
  for edit chat in chats {
    chat.customer.expect_news("message {text}")
    chat.customer.expect_news("bye chat_ended")
  }
}

fn main() {
  with_server(Setup { agent_count: 1, memory: "256M", options: ["--breather=0s"] }, port => {
    for _ in 0..3 {
      for ending in ["quit\n", "", "say six"] { a_customer_says_five_things(port, ending) }
      for has_unread_replies in [false, true] {
        an_agent_ends_twenty_chats(port, has_unread_replies)
      }
    }
  })
}

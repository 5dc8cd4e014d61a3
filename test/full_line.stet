// Fills the built server's line, and every call's history, under a memory limit. It checks that
// dropped calls stay at the front, and then has all the calls answered at once, by agents who raise
// their limits, with the longest message in each. It opens some 5,300 sockets.
import net
import ./harness {
  Peer, Setup, expect_report, max_line_size, normal_call, priority_call, sign_in_line, with_server,
}

const max_calls = 5000
const normal_calls = 4900
const chat_limit = 20
const agent_count = max_calls / chat_limit

const messages_per_history = 16

fn message(ticket: Int, at: Int) -> Text {
  "{ticket} {at} ".pad_end(8192 / messages_per_history, 'x')
}

fn fill_history(edit customer: Peer, ticket: Int) {
  customer.send(List.filled_by(messages_per_history, at => "say {message(ticket, at)}").join("\n"))
  for _ in 0..messages_per_history { customer.expect_line("ok", "") }
}

// Reads the agent's next chat and the whole history that follows it, and returns its ticket.
fn take_chat(edit agent: Peer) -> Int {
  ticket = agent.read_after("chat ").cut(' ').0.to_int() else panic("no ticket")
  for at in 0..messages_per_history {
    agent.expect_line("", "history {ticket} customer {message(ticket, at)}")
  }

  ticket
}

fn admit(port: net.Port, first_line: Str, ticket: Int) -> Peer {
  var customer = Peer.new(port, first_line)
  customer.expect_line("ticket ", "{ticket}")
  customer
}

fn expect_line_full(port: net.Port, first_line: Str) {
  var one_too_many = Peer.new(port, first_line)
  one_too_many.expect_line("error ", "line_full")
}

// Returns the customers in order of their tickets. The first has quit, and the last has that place.
fn take_every_place(port: net.Port) -> List<Peer> {
  var customers = List.filled_by(normal_calls, at => admit(port, normal_call, at + 1))
  customers[normal_calls - 1].expect_line("waiting ", "position={normal_calls} ")
  expect_line_full(port, normal_call)
  for ticket in normal_calls + 1..=max_calls { customers.push(admit(port, priority_call, ticket)) }
  expect_line_full(port, priority_call)

  customers[0].send("quit")
  customers[0].expect_line("bye ", "quit")
  expect_line_full(port, normal_call)
  customers.push(admit(port, priority_call, max_calls + 1))
  customers
}

fn work_a_full_line(port: net.Port) {
  var customers = take_every_place(port)
  for ticket in 2..=customers.size { fill_history(edit customers[ticket - 1], ticket) }

  // Each of these agents gets the first priority calls, and then drops them.
  for _ in 0..2 {
    var agent = Peer.new(port, sign_in_line(0, chat_limit))
    for turn in 1..=chat_limit { agent.expect_line("chat ", "{normal_calls + turn} ") }
    agent.expect_line("status ", "full chats=20/20 waiting={max_calls - chat_limit}")
  }

  var agents =
    List.filled_by(agent_count, agent => Peer.new(port, "{sign_in_line(agent, 1)}\npause"))
  for edit agent in agents { agent.send("limit {chat_limit}\nresume") }

  longest = "x".repeat(max_line_size - "say ".size)
  for edit agent in agents {
    tickets = List.filled_by(chat_limit, _ => take_chat(edit agent))
    agent.send("limit {chat_limit - 1}")
    agent.expect_line("error ", "too_many_chats")
    for ticket in tickets {
      edit customer = customers[ticket - 1]
      customer.send("say {longest}")
      agent.expect_line("message ", "{ticket} {longest}")
      agent.send("end {ticket}")
      customer.expect_line("bye ", "chat_ended")
    }
  }

  expect_report(port, "waiting=0 longest_wait=none chatting=0 answered={max_calls} ")
}

fn main() {
  with_server(
    Setup { agent_count, memory: "256M", options: ["--connection-kb=20"] },
    work_a_full_line,
  )
  with_server(Setup { agent_count, memory: "2G" }, work_a_full_line)
}

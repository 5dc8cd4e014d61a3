// Has a full line of customers send far more than the built server can keep up with.
import net
import ./harness {
  Peer, Setup, expect_report, fill_line, max_line_size, normal_call, sign_in_line, supervisor_line,
  with_server,
}

// After the first 20 messages, whether one is too fast depends on when the server gets to it.
fn expect_replies(edit customer: Peer, flood: Str) {
  var accepted = 0
  for line in flood.lines() {
    match customer.read_news() {
      "error bad_command" if line.is_empty() => {}
      "error line_too_long" if line.size > max_line_size => {}
      "ok" if 0 < line.size <= max_line_size => accepted += 1
      "error too_fast" if 0 < line.size <= max_line_size and accepted >= 20 => {}
      else => panic("the server sent a wrong reply")
    }
  }
}

// Everyone who was let in keeps their connection and gets every reply, and leaves when they quit.
fn outlast_a_flood(port: net.Port, flood: Str) {
  var agent = Peer.new(port, "{sign_in_line()}\npause")
  agent.expect_line("status paused", "")
  var customers = fill_line(port)
  for edit customer in customers { customer.send("{flood}quit") }

  for edit customer in customers {
    agent.send("pause")
    agent.expect_line("ok", "")
    expect_replies(edit customer, flood)
    customer.expect_line("bye ", "quit")
  }

  expect_report(port, "waiting=0 ")
}

// Each kind of client sends one line that's four times the server's memory, and carries on.
fn outlast_huge_lines(port: net.Port) {
  megabyte = " ".repeat(1 << 20)
  openings: List<Text> = [normal_call, sign_in_line(), supervisor_line]
  for opening in openings {
    var peer = Peer.new(port, opening)
    for _ in 0..256 { peer.connection.send(megabyte) }
    peer.send("quit\ndance\nquit")
    peer.expect_line("error ", "line_too_long")
    peer.expect_line("error ", "bad_command")
    peer.expect_line("bye ", "quit")
  }
}

fn main() {
  with_server(Setup { agent_count: 1, memory: "64M" }, outlast_huge_lines)

  // Long lines fill a connection's input buffer, and empty ones its output buffer.
  for (empty_lines, line_size) in [(0, 2000), (0, 100), (20, 1000), (0, 3000), (0, 190_000)] {
    unit = "\n".repeat(empty_lines) + "say {"x".repeat(line_size)}\n"
    flood = unit.repeat(200_000 / unit.size)
    with_server(Setup { agent_count: 1, memory: "64M" }, port => outlast_a_flood(port, flood))
  }
}

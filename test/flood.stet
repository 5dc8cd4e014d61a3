// Has a full line of customers send far more than the built server can keep up with.
import net
import tasks
import ./harness { Peer, Setup, fill_line, token, with_server }

fn outlast_a_flood(port: net.Port) {
  var agent = Peer.new(port, "agent {token(0)} 1 tech=5 en=5\npause")
  agent.expect_line("status ", "paused")
  var customers = fill_line(port)
  flood = ("\n".repeat(20) + "say {"x".repeat(1000)}\n").repeat(200)
  for edit customer in customers { customer.send(flood) }

  for _ in 0..30 {
    _ = tasks.sleep(100ms)
    agent.send("pause")
    agent.expect_line("ok", "")
  }
}

fn main() {
  with_server(Setup { agent_count: 1, memory: "64M" }, outlast_a_flood)
}

// Crowds the built server where it has too little room for a full line.
import net
import ./harness { Peer, Setup, token, with_server }

// Calls until a caller is turned away, and returns those who got in.
fn fill_line(port: net.Port) -> List<Peer> {
  var customers = List<Peer>()
  loop {
    var customer = Peer.new(port, "call tech en")
    var reply = customer.read_after("")
    if reply.starts_with("hello ") { reply = customer.read_after("") }
    if not reply.starts_with("ticket ") { return customers }
    customers.push(customer)
  }
}

fn an_agent_gets_in(port: net.Port) {
  var customers = fill_line(port)
  var agent = Peer.new(port, "agent {token(0)} 1 tech=5 en=5")
  agent.expect_line("", "hello ")
  customers[0].expect_line("connected ", "agent0")
}

fn main() {
  with_server(Setup { agent_count: 1, memory: "64M" }, an_agent_gets_in)
}

// Crowds the built server where it has too little room for a full line.
import exec { ResourceLimit }
import net
import ./harness {
  Peer, Setup, expect_report, fill_line, sign_in_line, supervisor_line, with_server,
}

// However many have called, the whole staff can sign in, and each agent gets a customer.
fn the_staff_get_in(port: net.Port, agent_count: Int) {
  var customers = fill_line(port), agents = List<Peer>()
  for number in 0..agent_count {
    agents.push(Peer.new(port, sign_in_line(number)))
    agents[number].expect_line("welcome ", "agent{number}")
  }

  for number in 0..agent_count { customers[number].expect_line("connected ", "agent") }

  expect_report(port, "waiting={customers.size - agent_count} ")
}

// Once every connection is taken, a newcomer is told so, and those who got in carry on.
fn one_too_many_is_told(port: net.Port) {
  var supervisors = List<Peer>()
  loop {
    var supervisor = Peer.new(port, supervisor_line)
    if supervisor.read_after("") == "bye server_full" { break }
    supervisor.expect_line("welcome ", "sue")
    supervisors.push(supervisor)
  }

  supervisors[0].send("report")
  supervisors[0].expect_line("topic tech ", "waiting=0 ")
}

fn main() {
  with_server(Setup { agent_count: 1, memory: "64M" }, one_too_many_is_told)

  few_files = ResourceLimit { resource: :files, soft: 1024, hard: 1024 }
  for agent_count in [1, 10, 100] {
    setups = [
      Setup { agent_count, memory: "64M" },
      Setup { agent_count, memory: "2G", limits: [few_files] },
    ]

    for setup in setups {
      with_server(setup, port => the_staff_get_in(port, agent_count))
    }
  }
}

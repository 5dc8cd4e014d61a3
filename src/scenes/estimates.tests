// What a waiting customer is told to expect.
import tasks
import server/scenarios { close, wait }
import /src/main { no_delays, open, receive, send, sign_in, usual_tokens, with_server }

with scenarios

test "estimates come from chats that were finished, and not from those that were cut off" {
  with_server(() => {
    _ = sign_in("bob", "1 tech=5 en=5")
    _ = open("a", "call tech en")
    wait(30s)
    close("bob")
    _ = sign_in("ann", "1 tech=5 en=5")
    _ = send("ann", "say 1 Hi\n")
    wait(39.5s)
    close("a")

    // The first has only the breather to wait for. Each of the others adds a chat and a breather.
    expect open("b", "call tech en") == "ticket 2\nwaiting position=1 level=5 estimate=20\n"
    expect open("c", "call tech en") == "ticket 3\nwaiting position=2 level=5 estimate=70\n"
    expect open("d", "call tech en") == "ticket 4\nwaiting position=3 level=5 estimate=130\n"
  })
}

test "customers who hang up before the agent speaks don't shorten the estimates" {
  with_server(["--step=0s", "--breather=0s"], () => {
    _ = sign_in("ann", "1 billing=5 en=5")
    _ = open("a", "call billing en")
    wait(24.5s)
    _ = send("ann", "end 1\n")
    for _ in 0..20 {
      expect open("hasty", "call billing en").ends_with("connected ann\n")
      close("hasty")
    }

    expect open("b", "call billing en") == "ticket 22\nconnected ann\n"
    expect open("c", "call billing en") == "ticket 23\nwaiting position=1 level=1 estimate=30\n"
  })
}

test "each part of a transferred call counts toward its own topic's estimates" {
  (topic, agent, estimate) = each(("billing", "ann", 30), ("tech", "bob", 10))
  with_server(no_delays, () => {
    _ = sign_in("ann", "1 billing=5 en=5")
    _ = sign_in("bob", "1 tech=5 en=5")
    _ = open("a", "call billing en")
    wait(24.5s)
    _ = send("ann", "transfer 1 tech\n")
    wait(4.5s)
    _ = send("bob", "end 1\n")
    expect open("b", "call {topic} en") == "ticket 2\nconnected {agent}\n"
    expect open("c", "call {topic} en")
      == "ticket 3\nwaiting position=1 level=1 estimate={estimate}\n"
  })
}

test "estimates go by the new limit" {
  with_server(no_delays, () => {
    _ = sign_in("ann", "1 billing=5 en=5")
    _ = open("a", "call billing en")
    wait(23.5s)
    _ = send("ann", "end 1\n")
    expect open("b", "call billing en") == "ticket 2\nconnected ann\n"
    expect open("c", "call billing en") == "ticket 3\nwaiting position=1 level=1 estimate=30\n"
    expect open("d", "call billing en") == "ticket 4\nwaiting position=2 level=1 estimate=50\n"
    _ = send("ann", "limit 2\n")
    expect receive("c") == "connected ann\n"
    expect receive("d") == "waiting position=1 level=1 estimate=20\n"
  })
}

// Has Bob, who has only tech, take 20 calls, and returns their tickets.
fn give_bob_twenty_chats() -> List<Text> {
  tasks.map_index(20, i => {
    heard = open("tech{i}", "call tech en")
    expect heard.ends_with("connected bob\n")
    "{heard.lines()[0].trim_prefix("ticket ")}"
  })
}

test "a billing customer's estimate doesn't change with the chats of an agent who has only tech" {
  is_bob_first = each(false, true)
  with_server(no_delays, () => {
    _ = sign_in("ann", "1 billing=5 en=5")
    _ = sign_in("bob", "20 tech=5 en=5")
    _ = open("a", "call billing en")
    _ = open("b", "call tech en")
    wait(4.5s)
    _ = send("bob", "end 2\n")
    wait(109s)
    _ = send("ann", "end 1\n")
    expect open("c", "call billing en") == "ticket 3\nconnected ann\n"

    var tickets = if is_bob_first { give_bob_twenty_chats() } else { [] }
    expect open("d", "call billing en").lines()[1..] == ["waiting position=1 level=1 estimate=120"]
    if not is_bob_first { tickets = give_bob_twenty_chats() }
    expect receive("d") == ""
    _ = send("bob", tickets.map(ticket => "end {ticket}\n").join(""))
    expect receive("d") == ""
  })
}

test "agents who suit the same calls share a pace, whatever an agent for another topic does" {
  names = ["ann", "bob", "cat", "dan", "eve"]
  five_agents = "AGENT_TOKENS={names.map(name => "{name}:{name}-0123456789abcdef").join(",")}"
  with_server(no_delays, usual_tokens[1..] + [five_agents], () => {
    _ = sign_in("ann", "1 billing=5 en=5")
    _ = open("first", "call billing en")
    wait(114.5s)
    _ = send("ann", "end 1\n")
    for name in names[2..] { _ = sign_in(name, "1 billing=5 en=5") }
    for i in 0..4 {
      expect open("chatting{i}", "call billing en").contains("connected ")
    }

    for i in 1..=4 {
      expect open("c{i}", "call billing en")
        == "ticket {5 + i}\nwaiting position={i} level=1 estimate={30 * i}\n"
    }

    _ = sign_in("bob", "20 tech=5 en=5")
    _ = give_bob_twenty_chats()
    for i in 1..=4 { expect receive("c{i}") == "" }
  })
}

test "an agent's chats are paced with the team of the first waiting call that they suit" {
  (first, first_estimate, second, second_estimate) =
    each(("billing", 40, "tech", 40), ("tech", 20, "billing", 60))
  with_server(no_delays, () => {
    _ = sign_in("ann", "1 billing=5 tech=5 en=5")
    _ = open("a", "call billing en")
    wait(37.5s)
    _ = send("ann", "end 1\n")
    expect open("b", "call billing en") == "ticket 2\nconnected ann\n"
    _ = sign_in("bob", "1 tech=5 en=5")
    expect open("c", "call tech en") == "ticket 3\nconnected bob\n"
    expect open("d", "call {first} en")
      == "ticket 4\nwaiting position=1 level=1 estimate={first_estimate}\n"
    expect open("e", "call {second} en")
      == "ticket 5\nwaiting position=1 level=1 estimate={second_estimate}\n"
  })
}

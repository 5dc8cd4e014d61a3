// When a customer gets an agent, and what both are told meanwhile.
import tasks
import server/scenarios { close, wait }
import /src/main { open, receive, send, sign_in, with_server }

with scenarios

test "a customer waits for the bar to drop, and is then introduced" {
  with_server(() => {
    _ = sign_in("ann", "1 billing=4 en=3")
    _ = sign_in("bob", "1 billing=5 en=2 es=5")
    _ = open("a", "call billing en")
    wait(28s)
    expect not receive("a").contains("connected")
    wait(1s)
    expect receive("a").ends_with("connected ann\n")
    expect receive("ann").contains("chat 1 topic=billing language=en priority=normal waited=30\n")

    close("a")
    expect receive("ann").starts_with("ended 1\n")
  })
}

test "--step sets how long each level is held" {
  with_server(["--step=4s"], () => {
    _ = sign_in("ann", "1 tech=2 en=5")
    _ = open("a", "call tech en")
    wait(12s)
    expect receive("a")
      == "waiting position=1 level=5 estimate=10\n"
        + "waiting position=1 level=4 estimate=10\n"
        + "waiting position=1 level=3 estimate=10\n"
        + "connected ann\n"
    expect receive("ann").contains("chat 1 topic=tech language=en priority=normal waited=12\n")
  })
}

test "--language-level sets the level that no wait lowers" {
  (needed, level) = (each(1..=5), each(1..=5))
  with_server(["--language-level={needed}", "--step=1s"], () => {
    _ = sign_in("ann", "1 tech=5 en={level}")
    heard = open("a", "call tech en")
    wait(10s)
    expect (heard + receive("a")).contains("connected") == (level >= needed)
  })
}

test "with no step and no breather, a novice takes one call after another" {
  with_server(["--step=0s", "--breather=0s"], () => {
    _ = sign_in("ann", "1 tech=1 en=5")
    expect open("a", "call tech en") == "ticket 1\nconnected ann\n"
    expect open("b", "call tech en") == "ticket 2\nwaiting position=1 level=1 estimate=none\n"
    _ = send("ann", "say 1 Hi\n")
    close("a")
    expect receive("b") == "connected ann\n"
  })
}

test "a step and a breather of years don't stop the rounds" {
  with_server(["--step=100000h", "--breather=100000h"], () => {
    _ = sign_in("ann", "1 tech=5 en=5")
    _ = sign_in("bob", "1 tech=1 en=5 billing=5")
    _ = open("a", "call tech en")
    _ = send("ann", "say 1 Hi\n")
    close("a")
    expect open("b", "call tech en") == "ticket 2\nwaiting position=1 level=5 estimate=360000000\n"
    expect open("c", "call billing en") == "ticket 3\nconnected bob\n"
  })
}

test "customers who call at once don't push an agent over their limit" {
  with_server(() => {
    _ = sign_in("ann", "2 tech=5 en=5")
    replies = simulate(only: [], () => tasks.map_index(4, i => open("c{i}", "call tech en")))
    connected = replies.filter(reply => reply.contains("connected"))
    expect connected.sorted() == ["ticket 1\nconnected ann\n", "ticket 2\nconnected ann\n"]
  })
}

test "an agent who signs in from three places at once still has one limit" {
  with_server(() => {
    _ = simulate(
      only: [],
      () => tasks.map_index(3, i => open("ann{i}", "agent ann-0123456789abcdef 1 tech=5 en=5")),
    )

    expect open("a", "call tech en") == "ticket 1\nconnected ann\n"
    expect open("b", "call tech en") == "ticket 2\nwaiting position=1 level=5 estimate=none\n"
  })
}

test "a paused agent keeps their chats, and gets no more until they resume" {
  with_server(() => {
    _ = sign_in("ann", "2 tech=5 en=5")
    _ = open("a", "call tech en")
    _ = send("ann", "pause\nsay 1 Still here\n")
    expect receive("a") == "message Still here\n"
    expect not open("b", "call tech en").contains("connected")
    _ = send("ann", "resume\n")
    expect receive("b") == "connected ann\n"
  })
}

test "a customer is told each change in where they stand, and nothing in between" {
  with_server(() => {
    _ = open("a", "call tech en")
    expect open("b", "call tech en") == "ticket 2\nwaiting position=2 level=5 estimate=none\n"
    expect receive("b") == ""
    close("a")
    expect receive("b") == "waiting position=1 level=5 estimate=none\n"
    wait(30s)
    expect receive("b") == "waiting position=1 level=4 estimate=none\n"

    _ = sign_in("ann", "1 tech=5 en=5")
    close("ann")
    expect receive("b") == "connected ann\nrequeued\nwaiting position=1 level=4 estimate=none\n"
  })
}

test "an agent is told their load, and how many are waiting for them" {
  with_server(() => {
    _ = open("a", "call tech en")
    _ = open("b", "call tech en")
    _ = open("c", "call tech es")
    expect sign_in("ann", "1 tech=5 en=5").ends_with("status full chats=1/1 waiting=1\n")
    expect send("ann", "end 1\n") == "ended 1\nok\nstatus resting chats=0/1 waiting=1\n"
    expect send("ann", "pause\n") == "ok\nstatus paused chats=0/1 waiting=1\n"
  })
}

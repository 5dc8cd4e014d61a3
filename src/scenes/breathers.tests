// When an agent rests after a chat, and for how long.
import tasks
import server/scenarios { close, wait }
import /src/main { chat_lines, open, receive, send, sign_in, with_server }

with scenarios

test "an agent gets a breather, whoever ended the chat" {
  (ender, line) = each(("ann", "end 1\n"), ("a", "quit\n"))
  with_server(() => {
    _ = sign_in("ann", "1 tech=5 en=5")
    _ = open("a", "call tech en")
    _ = open("b", "call tech en")
    _ = send("ann", "say 1 Hi\n")
    _ = send(ender, line)
    wait(13.5s)
    expect not receive("b").contains("connected")
    wait(1s)
    expect receive("b").ends_with("connected ann\n")
  })
}

test "--breather sets how long an agent rests" {
  breather = each(2s, 40s)
  with_server(["--breather={breather}"], () => {
    _ = sign_in("ann", "1 tech=5 en=5")
    _ = open("a", "call tech en")
    _ = open("b", "call tech en")
    _ = send("ann", "end 1\n")
    wait(breather - 1.5s)
    expect not receive("b").contains("connected")
    wait(1s)
    expect receive("b").ends_with("connected ann\n")
  })
}

test "an agent rests after a chat that they spoke in or ended, and not after a hang-up" {
  with_server(() => {
    _ = sign_in("ann", "1 billing=5 en=5")
    for customer in ["a", "b", "c", "d"] { _ = open(customer, "call billing en") }
    _ = send("a", "say hello\n")
    _ = receive("ann")
    close("a")
    expect receive("ann").starts_with("ended 1\nchat 2 ")

    _ = send("ann", "say 2 hi\n")
    for (ender, line, next) in [("b", "quit\n", 3), ("ann", "end 3\n", 4)] {
      // A send returns early if its connection closes, so the wait runs beside it.
      (reply, _) = tasks.all(() => send(ender, line), () => tasks.sleep(14.4s))
      heard = reply + receive("ann")
      expect heard.ends_with("status resting chats=0/1 waiting={5 - next}\n")
      expect receive("ann").starts_with("chat {next} ")
    }

    report = open("sue", "supervisor sue-0123456789abcdef\nreport")
    expect ["answered=4 ", "abandoned=0 "].all(figure => report.lines()[1].contains(figure))
  })
}

test "neither a history nor a refused transfer counts as the agent speaking" {
  with_server(() => {
    _ = open("a", "call billing en\nsay Hello?")
    expect sign_in("ann", "1 billing=5 en=5").contains("history 1 ")
    expect send("ann", "transfer 1 billing\n") == "error same_topic\n"
    close("a")
    expect receive("ann") == "ended 1\nstatus ready chats=0/1 waiting=0\n"
  })
}

test "a hang-up neither lengthens nor shortens a breather that's running" {
  with_server(() => {
    _ = sign_in("ann", "2 billing=5 en=5")
    for customer in ["a", "b", "c"] { _ = open(customer, "call billing en") }
    _ = send("ann", "end 1\n")
    wait(4.5s)
    close("b")
    wait(9.4s)
    expect receive("ann") == "ended 2\nstatus resting chats=0/2 waiting=1\n"
    expect receive("ann").starts_with("chat 3 ")
  })
}

test "an agent who reconnects still gets the rest of their breather" {
  with_server(() => {
    _ = sign_in("ann", "1 tech=5 en=5")
    _ = open("a", "call tech en")
    _ = open("b", "call tech en")
    _ = send("ann", "end 1\n")
    close("ann")
    expect sign_in("ann", "1 tech=5 en=5") == "welcome ann\nstatus resting chats=0/1 waiting=1\n"
    wait(13s)
    expect not receive("b").contains("connected")
    wait(1s)
    expect receive("b").ends_with("connected ann\n")
  })
}

test "a higher limit doesn't shorten a breather" {
  with_server(["--step=0s", "--breather=15s"], () => {
    _ = sign_in("ann", "1 billing=5 en=5")
    for customer in ["a", "b", "c"] { _ = open(customer, "call billing en") }
    _ = send("ann", "end 1\n")
    wait(4.5s)
    expect send("ann", "limit 2\n") == "ok\nstatus resting chats=0/2 waiting=2\n"
    wait(8.9s)
    expect receive("ann") == ""  // Until 14.9 s.
    expect chat_lines(receive("ann")) == ["chat 2", "chat 3"]
  })
}

test "a pause during a breather takes the estimate away, and leaves the breather as it was" {
  with_server(["--step=0s", "--breather=15s"], () => {
    _ = sign_in("ann", "1 billing=5 en=5")
    _ = open("a", "call billing en")
    _ = send("ann", "end 1\n")
    expect open("b", "call billing en") == "ticket 2\nwaiting position=1 level=1 estimate=20\n"
    _ = receive("ann")
    expect send("ann", "pause\n") == "ok\nstatus paused chats=0/1 waiting=1\n"
    expect receive("b") == "waiting position=1 level=1 estimate=none\n"
    expect send("ann", "resume\n") == "ok\nstatus resting chats=0/1 waiting=1\n"
    expect receive("b") == "waiting position=1 level=1 estimate=20\n"
    wait(10.9s)
    expect receive("b") == "waiting position=1 level=1 estimate=10\n"  // Until 14.9 s.
    expect receive("b") == "connected ann\n"
  })
}

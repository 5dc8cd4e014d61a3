// An agent's `transfer` command.
import tasks
import server/scenarios { checkpoint, close, wait }
import /src/main {
  chat_lines, counts_reported, no_delays, open, receive, send, sign_in, start_three_chats,
  with_server,
}

with scenarios

test "a transferred customer keeps their place, and only their next agent gets the note" {
  with_server(no_delays, () => {
    since = checkpoint()
    _ = sign_in("ann", "1 billing=5 en=5")
    _ = open("a", "call billing en")
    for customer in ["b", "c"] { _ = open(customer, "call tech en") }
    _ = send("a", "say the page crashes\n")
    _ = send("ann", "say 1 one moment\n")
    expect chat_lines(send("ann", "transfer 1 tech card is fine\n")) == ["ended 1", "ok"]
    expect receive("a")
      == "message one moment\ntransferred tech\nwaiting position=1 level=1 estimate=none\n"
    expect receive("b") == "waiting position=2 level=1 estimate=none\n"
    expect receive("c") == "waiting position=3 level=1 estimate=none\n"
    expect send("ann", "say 1 hi\n") == "error no_such_chat\n"

    expect sign_in("bob", "1 tech=5 en=5").lines() == [
      "welcome bob",
      "chat 1 topic=tech language=en priority=normal waited=5",
      "history 1 customer the page crashes",
      "history 1 agent ann one moment",
      "history 1 transfer ann billing card is fine",
      "status full chats=1/1 waiting=2",
    ]
    expect receive("a") == "connected bob\n"
    expect since.places_reached("card is fine") == []
      and not since.output().contains("card is fine")
    expect counts_reported() == [
      "topic billing waiting=0 chatting=0 answered=1 abandoned=0 transferred=1",
      "topic tech waiting=2 chatting=1 answered=0 abandoned=0 transferred=0",
    ]
  })
}

test "a transferred call keeps its language, and stays behind high priority" {
  with_server(no_delays, () => {
    _ = sign_in("ann", "2 billing=5 en=5 es=5")
    _ = open("a", "call billing es")
    _ = open("b", "call billing en")
    _ = open("c", "call tech en")
    _ = open("d", "call tech en gold-0123456789abcdef")
    _ = send("ann", "transfer 1 tech\ntransfer 2 tech\n")
    expect chat_lines(sign_in("bob", "4 tech=5 en=5"))
      == ["chat 4", "chat 2", "history 2 transfer ann billing", "chat 3"]
    expect send("a", "quit\n")
      == "transferred tech\nwaiting position=1 level=1 estimate=none\nbye quit\n<closed>"
    expect counts_reported() == [
      "topic billing waiting=0 chatting=0 answered=2 abandoned=0 transferred=2",
      "topic tech waiting=0 chatting=3 answered=2 abandoned=1 transferred=0",
    ]
  })
}

test "a transferred call's bar goes by its first arrival, and its old agent rests" {
  with_server(["--step=10s", "--breather=15s"], () => {
    _ = sign_in("ann", "1 billing=5 en=5")
    _ = sign_in("bob", "1 tech=3 en=5")
    for customer in ["a", "b"] { _ = open(customer, "call billing en") }
    wait(11s)
    _ = send("ann", "transfer 1 tech\n")  // At 12 s.
    expect receive("a").starts_with("transferred tech\nwaiting position=1 level=4 ")
    wait(7s)
    expect receive("bob").contains("chat 1 topic=tech language=en priority=normal waited=20\n")
    close("a")
    expect receive("bob") == "ended 1\nstatus ready chats=0/1 waiting=0\n"
    wait(5.4s)
    expect receive("ann") == ""  // Until 26.9 s.
    expect receive("ann").starts_with("chat 2 ")
  })
}

test "a transfer gets the first error that applies, ignores the limits, and can be undone" {
  with_server(no_delays + ["--calls-per-address=2"], () => {
    for (agent, customer) in [("ann", "a"), ("cat", "b")] {
      _ = sign_in(agent, "1 billing=5 en=5")
      _ = open(customer, "call billing en")
    }

    _ = receive("ann")
    expect send("ann", "transfer 1\n") == "error bad_command\n"
    expect send("ann", "transfer 9 sales\n") == "error unknown_topic\n"
    expect send("ann", "transfer 9 tech a\x1bb\n") == "error bad_message\n"
    expect send("ann", "transfer 2 billing\n") == "error no_such_chat\n"
    expect send("ann", "transfer 1 billing oops\n") == "error same_topic\n"
    for customer in ["a", "b"] { expect receive(customer) == "" }
    expect send("a", "transfer 1 tech\n") == "error bad_command\n"

    expect chat_lines(send("ann", "transfer 1 tech\n")) == ["ended 1", "ok"]
    expect open("c", "call billing en") == "error too_many_calls\n<closed>"
    expect sign_in("bob", "1 tech=5 en=5").contains("chat 1 ")
    _ = send("bob", "transfer 1 billing it's a refund\n")
    expect chat_lines(receive("ann"))
      == ["chat 1", "history 1 transfer ann billing", "history 1 transfer bob tech it's a refund"]
    expect counts_reported() == [
      "topic billing waiting=0 chatting=2 answered=2 abandoned=0 transferred=1",
      "topic tech waiting=0 chatting=0 answered=0 abandoned=0 transferred=1",
    ]
  })
}

test "a message that crosses with a transfer still reaches the next agent, once" {
  with_server(() => {
    start_three_chats()
    _ = simulate(
      only: [],
      () => tasks.all(
        () => send("ann", "transfer 1 billing\ntransfer 2 billing\n"),
        () => send("a", "say Wait\n"),
        () => close("b"),
      ),
    )

    expect chat_lines(sign_in("cat", "2 billing=5 en=5")).sorted()
      == ["chat 1", "history 1 customer Wait", "history 1 transfer ann tech"]
  })
}

test "a priority call that's transferred, dropped and given up counts under both topics" {
  with_server(no_delays, () => {
    _ = sign_in("ann", "1 billing=5 en=5")
    _ = open("a", "call tech en")
    _ = open("b", "call billing en gold-0123456789abcdef")
    _ = send("ann", "transfer 2 tech\n")
    expect receive("b") == "transferred tech\nwaiting position=1 level=1 estimate=none\n"
    expect receive("a") == "waiting position=2 level=1 estimate=none\n"

    heard = sign_in("bob", "1 tech=5 en=5")
    expect heard.contains("chat 2 topic=tech language=en priority=high ")
    expect chat_lines(heard) == ["chat 2", "history 2 transfer ann billing"]
    close("bob")
    expect receive("b").starts_with("connected bob\nrequeued\n")
    _ = send("b", "quit\n")
    expect counts_reported() == [
      "topic billing waiting=0 chatting=0 answered=1 abandoned=0 transferred=1",
      "topic tech waiting=1 chatting=0 answered=0 abandoned=1 transferred=0",
    ]
  })
}

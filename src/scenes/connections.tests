// How a connection opens and ends, and what becomes of a dropped agent's customers.
import tasks
import server/scenarios { checkpoint, close, send_sigterm, wait }
import /src/main {
  chat_lines, counts_reported, hello, no_delays, open, receive, send, sign_in, with_server,
}

with scenarios

test "a customer gets a ticket, and can hang up" {
  with_server(() => {
    expect open("a", "call billing en") == "ticket 1\nwaiting position=1 level=5 estimate=none\n"
    expect send("a", "dance\n") == "error bad_command\n"
    expect send("a", "quit\r\n") == "bye quit\n<closed>"
  })
}

test "a bad first line closes the connection" {
  with_server(() => {
    expect open("a", "call pizza en") == "error unknown_topic\n<closed>"
    expect open("b", "call billing fr") == "error unknown_language\n<closed>"
    expect open("c", "call billing\ncall billing en") == "error bad_command\n<closed>"
    expect open("d", "x".repeat(2049)) == "bye line_too_long\n<closed>"
  })
}

test "customers who call at once each get their own ticket" {
  with_server(() => {
    replies = simulate(only: [], () => tasks.map_index(3, i => open("c{i}", "call tech es")))
    expect replies.map(reply => "{reply.lines()[0]}").sorted()
      == ["ticket 1", "ticket 2", "ticket 3"]
  })
}

test "silence ends a connection only before its first line" {
  with_server(() => {
    expect send("stranger", "ca") == hello
    _ = open("a", "call billing en")
    wait(5m)
    expect receive("stranger").starts_with("bye idle\n")
    expect send("a", "quit\n").ends_with("bye quit\n<closed>")
  })
}

test "a shutdown tells those who are waiting, and doesn't wait for them" {
  with_server(() => {
    _ = open("a", "call billing en")
    since = checkpoint()
    send_sigterm()
    expect since.exit_codes() == [0]
    expect checkpoint().at - since.at < 1000
    expect receive("a") == "bye shutdown\n<closed>"
  })
}

// The simulated network ignores this option, so slow/dead_connections.py tests what it does.
test "the system is told when to give up on each kind of client" {
  opening = each(
    "call billing en",
    "agent ann-0123456789abcdef 1 billing=5 en=5",
    "supervisor sue-0123456789abcdef",
  )

  with_server(() => {
    _ = open("client", opening)
    expect Sockets.set_option(what: :user_timeout, value: :time(80s)) returned :done
  })
}

test "an agent's second sign-in replaces the first" {
  with_server(() => {
    _ = sign_in("ann", "1 tech=5 en=5")
    expect open("laptop", "agent ann-0123456789abcdef 1 tech=5 en=5")
      == "welcome ann\nstatus ready chats=0/1 waiting=0\n"
    expect receive("ann") == "bye replaced\n<closed>"
    expect receive("laptop") == ""
  })
}

test "however an agent drops, their customer is next" {
  // The third leaves her connection open, so sending it takes half a second.
  (last_words, reply, waited) = each(
    ("", "", 61),
    ("quit\n", "bye quit\n<closed>", 61),
    ("x".repeat(3000), "error line_too_long\n", 62),
  )

  with_server(() => {
    _ = sign_in("ann", "1 tech=5 en=5")
    _ = open("a", "call tech en")
    _ = open("b", "call tech en")
    wait(1m)
    if last_words != "" { expect send("ann", last_words).ends_with(reply) }
    close("ann")
    expect receive("a").starts_with("requeued\n")

    expect sign_in("bob", "1 tech=3 en=5")
      .contains("chat 1 topic=tech language=en priority=normal waited={waited}\n")
    expect receive("a") == "connected bob\n"
    expect not receive("b").contains("connected")
  })
}

test "both sides of a chat can drop while another agent signs in" {
  with_server(() => {
    _ = sign_in("ann", "2 tech=5 en=5")
    _ = open("a", "call tech en")
    _ = open("b", "call tech en")
    _ = simulate(
      only: [],
      () => tasks.all(() => close("a"), () => close("ann"), () => sign_in("bob", "2 tech=5 en=5")),
    )

    heard = receive("b")
    expect heard.starts_with("requeued\n") and heard.ends_with("connected bob\n")
  })
}

test "an agent who signs in again during a chat gets it back, with its history" {
  with_server(no_delays, () => {
    _ = sign_in("ann", "1 billing=5 en=5")
    _ = open("a", "call billing en")
    _ = send("ann", "say 1 hi\n")
    expect chat_lines(open("laptop", "agent ann-0123456789abcdef 1 billing=5 en=5"))
      == ["chat 1", "history 1 agent ann hi"]
    expect receive("ann") == "bye replaced\n<closed>"
    expect receive("a") == "message hi\nrequeued\nconnected ann\n"
    expect counts_reported()[0]
      == "topic billing waiting=0 chatting=1 answered=1 abandoned=0 transferred=0"
  })
}

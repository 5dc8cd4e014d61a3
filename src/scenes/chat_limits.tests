// An agent's `limit` command. For a new command, copy the first three scenes, which show what it
// does, who may send it, and how it crosses with what others send.
import tasks
import server/scenarios { close, wait }
import /src/main {
  chat_lines, no_delays, open, receive, send, sign_in, start_three_chats, with_server,
}

with scenarios

test "an agent who raises their limit gets more chats, and keeps the one they had" {
  with_server(no_delays, () => {
    _ = sign_in("ann", "1 billing=5 en=5")
    for customer in ["a", "b", "c", "d"] { _ = open(customer, "call billing en") }
    _ = receive("ann")
    heard = send("ann", "limit 3\n")
    expect chat_lines(heard) == ["ok", "chat 2", "chat 3"]
    expect heard.lines()[3..] == ["status full chats=3/3 waiting=1"]
    expect receive("d") == "waiting position=1 level=1 estimate=none\n"
    expect receive("a") == ""
    expect send("ann", "say 1 still here\n") == "ok\n"
    expect receive("a") == "message still here\n"
    expect send("ann", "limit 3\n") == "ok\n"
  })
}

test "only an agent can send `limit`, with one number from 1 to 20" {
  with_server(no_delays, () => {
    _ = sign_in("ann", "1 billing=5 en=5")
    for line in ["limit\n", "limit 2 3\n"] { expect send("ann", line) == "error bad_command\n" }
    for word in ["0", "21", "-1", "2.5", "two"] {
      expect send("ann", "limit {word}\n") == "error bad_limit\n"
    }

    expect send("ann", "limit 20\n") == "ok\nstatus ready chats=0/20 waiting=0\n"
    _ = open("a", "call billing en")
    _ = open("sue", "supervisor sue-0123456789abcdef")
    for other in ["a", "sue"] { expect send(other, "limit 2\n") == "error bad_command\n" }
  })
}

test "a lower limit that crosses with new calls either keeps them waiting or is refused" {
  (delay, due) = each(
    (0ms, "status full chats=1/1 waiting=2\n"),
    (400ms, "status full chats=3/3 waiting=0\nerror too_many_chats\n"),
  )

  with_server(no_delays, () => {
    _ = sign_in("ann", "3 billing=5 en=5")
    (heard, _, _) = simulate(
      only: [],
      () => tasks.all(
        () => {
          _ = tasks.sleep(delay)
          send("ann", "limit 1\n")
        },
        () => tasks.map_index(3, i => open("c{i}", "call billing en")),
        () => sign_in("bob", "1 tech=5 en=5\nlimit 2"),
      ),
    )

    expect heard.ends_with(due)
  })
}

test "a lower limit lasts until the agent signs in again" {
  with_server(no_delays, () => {
    _ = sign_in("ann", "3 billing=5 en=5")
    _ = open("a", "call billing en")
    _ = receive("ann")
    expect send("ann", "limit 1\n") == "ok\nstatus full chats=1/1 waiting=0\n"
    expect open("b", "call billing en") == "ticket 2\nwaiting position=1 level=1 estimate=none\n"
    expect open("c", "call billing en") == "ticket 3\nwaiting position=2 level=1 estimate=none\n"
    expect chat_lines(send("ann", "end 1\n")) == ["ended 1", "ok", "chat 2"]
    expect chat_lines(send("ann", "end 2\n")) == ["ended 2", "ok", "chat 3"]
    expect send("ann", "end 3\n") == "ended 3\nok\nstatus ready chats=0/1 waiting=0\n"
    expect open("laptop", "agent ann-0123456789abcdef 2 billing=5 en=5")
      == "welcome ann\nstatus ready chats=0/2 waiting=0\n"
  })
}

test "a limit below an agent's chats is refused, until enough of them have ended" {
  with_server(no_delays, () => {
    start_three_chats()
    expect send("ann", "limit 1\n") == "error too_many_chats\n"
    for customer in ["a", "b"] { expect receive(customer) == "" }
    expect send("ann", "pause\nend 1\n") == "ok\nended 1\nok\nstatus paused chats=1/2 waiting=0\n"
    expect send("ann", "limit 1\nresume\n") == "ok\nok\nstatus full chats=1/1 waiting=0\n"
  })
}

test "a `limit` neither ends a pause nor counts as speaking" {
  with_server(["--step=0s", "--breather=15s"], () => {
    _ = sign_in("ann", "1 billing=5 en=5")
    _ = send("ann", "pause\n")
    _ = open("a", "call billing en")
    _ = receive("ann")
    expect send("ann", "limit 2\n") == "ok\nstatus paused chats=0/2 waiting=1\n"
    expect chat_lines(send("ann", "resume\n")) == ["ok", "chat 1"]
    expect send("ann", "limit 3\n") == "ok\nstatus ready chats=1/3 waiting=0\n"
    close("a")
    expect receive("ann") == "ended 1\nstatus ready chats=0/3 waiting=0\n"
  })
}

test "a `limit` changes neither another agent's limit nor whose turn it is" {
  with_server(no_delays, () => {
    for agent in ["ann", "cat"] {
      _ = sign_in(agent, "1 billing=5 en=5")
      wait(500ms)
    }

    _ = send("ann", "limit 2\n")
    expect receive("cat") == ""
    for at, agent in ["ann", "cat", "ann"] {
      expect open("c{at}", "call billing en") == "ticket {at + 1}\nconnected {agent}\n"
      wait(500ms)
    }

    expect open("d", "call billing en") == "ticket 4\nwaiting position=1 level=1 estimate=none\n"
  })
}

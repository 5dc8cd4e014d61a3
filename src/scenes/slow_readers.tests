// Clients who read slowly, or not at all. An agent with 256 KB in her outbox is "behind", and
// anyone with 1 MB is "too slow".
import net
import tasks
import server/listener
import server/scenarios { wait }
import /src/main {
  chat_lines, dial, longest_say, no_delays, open, receive, send, sign_in, with_server,
}

with scenarios

// Has ann's 19 customers send 1.5 MB while she doesn't read. Returns the replies to the second
// half.
fn bury_ann() -> List<Text> {
  _ = sign_in("ann", "20 tech=5 en=5")
  for i in 0..19 { _ = open("c{i}", "call tech en") }
  burst = longest_say("say ").repeat(20)
  _ = tasks.map_index(19, i => send("c{i}", burst))
  wait(10s)
  tasks.map_index(19, i => send("c{i}", burst))
}

test "an agent who is behind gets no new chat, and little from those who send her a lot" {
  with_server(() => {
    for heard in bury_ann() { expect heard == "error too_fast\n".repeat(20) }
    expect open("late", "call tech en") == "ticket 20\nwaiting position=1 level=5 estimate=10\n"

    heard = receive("ann")
    expect heard.contains("status full chats=19/20 waiting=1\n") and heard.contains("\nchat 20 ")
    expect receive("late") == "connected ann\n"
    expect send("c0", longest_say("say ").repeat(20)) == "ok\n".repeat(20)
  })
}

// Her customers send 200 KB, which blocks a write but leaves her short of being behind.
test "an agent who reads nothing for a minute drops, even if she is never behind" {
  with_server(() => {
    _ = sign_in("ann", "5 tech=5 en=5")
    for i in 0..5 { _ = open("c{i}", "call tech en") }
    _ = tasks.map_index(5, i => send("c{i}", longest_say("say ").repeat(20)))
    wait(58s)
    expect receive("c0") == ""
    wait(2s)
    expect receive("c0") == "requeued\nwaiting position=1 level=3 estimate=none\n"
  })
}

// Her customers are held back here, so she never becomes too slow. That mustn't keep her signed in.
test "an agent who reads nothing for a minute drops, even if she is behind" {
  with_server(() => {
    _ = bury_ann()
    wait(48s)
    expect receive("c0") == ""
    wait(1s)
    for i in 0..19 {
      expect receive("c{i}").starts_with("requeued\nwaiting position={i + 1} ")
    }
  })
}

test "a customer who is too slow loses their chat at once, which frees the agent" {
  with_server(() => {
    _ = sign_in("ann", "1 tech=5 en=5")
    _ = open("a", "call tech en")
    _ = receive("ann")
    expect send("ann", longest_say("say 1 ").repeat(1100))
      .ends_with("ended 1\nstatus resting chats=0/1 waiting=0\n")
    expect receive("a").ends_with("x\nbye too_slow\n<closed>")
    expect receive("ann") == ""
  })
}

test "what's sent while a write is blocked counts, under the usual limits, before the drop" {
  with_server(() => {
    _ = sign_in("ann", "1 tech=5 en=5")
    socket = dial("call tech en")
    wait(500ms)
    _ = send("ann", longest_say("say 1 ").repeat(100))
    socket.add("say {"x".repeat(2045)}\n" + "say Hey\n".repeat(21) + "say unfinished")
    wait(1m)
    expect chat_lines(receive("ann")) == List<Text>.filled(20, "message 1 Hey") + ["ended 1"]
  })
}

test "a sign-in isn't held up for long by an earlier one whose write is blocked" {
  with_server(() => {
    socket = dial("agent ann-0123456789abcdef 2 tech=5 en=5")
    for customer in ["a", "b"] { _ = open(customer, "call tech en") }
    for customer in ["a", "b"] { _ = send(customer, longest_say("say ").repeat(20)) }
    socket.add("pause\n")
    heard = sign_in("ann", "1 billing=5 en=5")
    wait(2s)
    expect (heard + receive("ann")).starts_with("welcome ann\n")
    expect receive("a").starts_with("requeued\n")
  })
}

// Calls again and again until then. Each call says a lot once it's connected, or else as it waits.
fn pester(until: MonotonicTime, speaks_while_waiting: Bool) {
  (early, late) = if speaks_while_waiting { (4, 0) } else { (0, 20) }
  while Clock.monotonic() < until {
    socket = dial("call billing en")
    var connection = listener.wrap_outgoing(socket.id(), 1m)
    connection.send(longest_say("say ").repeat(early))
    while not connection.read_line(100).starts_with("connected ") {}
    connection.send("{longest_say("say ").repeat(late)}quit\n")
    while connection.read_line(100) != "bye quit".bytes {}
  }
}

// Reads 125 KB a second until then, and returns it all.
fn read_steadily(socket: net.Conn, until: MonotonicTime) -> Text {
  var bytes = List<u8>()
  while Clock.monotonic() < until and tasks.sleep(20ms) is :woke {
    expect Net.read_some(socket, edit bytes, 2500) is :ok(_)
  }

  bytes.utf8_lossy()
}

test "strangers can't throw an agent who keeps reading off the desk, or silence her customer" {
  set_time_limit(120s)
  (limit, speak_while_waiting) = each((3, false), (20, false), (3, true), (20, true))
  with_server(no_delays, () => {
    ann = dial("agent ann-0123456789abcdef {limit} billing=5 en=5")
    expect open("a", "call billing en") == "ticket 1\nconnected ann\n"
    end = Clock.monotonic() + 90s
    (heard, _, _) = tasks.all(
      () => read_steadily(ann, end + 15s),
      () => tasks.map_index(limit - 1, _ => pester(end, speak_while_waiting)),
      () => for _ in 0..18 {
        expect send("a", "say still here\n") == "ok\n"
        wait(4.5s)
      },
    )

    expect heard.count("\nmessage 1 still here\n") == 18
    expect heard.ends_with("status ready chats=1/{limit} waiting=0\n")
  })
}

// A scene is a test that runs the real main on a simulated network and clock. This has the helpers
// that the scenes share, and main's own test. The others are in scenes/, by subject.
import fake_net
import net
import tasks
import server/listener
import server/scenarios { close, run_command, wait, write_bytes_until }

with scenarios

pub const hello = "hello topics=billing,tech languages=en,es\n"

// A scene's named connections always go to this port.
const port_number = 8090

const listen = "--listen=127.0.0.1:{port_number}"

const usual_options: List<Str> = [listen, "--topics=billing,tech", "--languages=en,es"]

pub const usual_tokens: List<Str> = [
  "AGENT_TOKENS=ann:ann-0123456789abcdef,bob:bob-0123456789abcdef,cat:cat-0123456789abcdef",
  "SUPERVISOR_TOKENS=sue:sue-0123456789abcdef",
  "PRIORITY_CODES=gold:gold-0123456789abcdef",
]

pub const no_delays: List<Str> = ["--step=0s", "--breather=0s"]

pub fn with_server(options: [Str] = [], tokens: [Str] = usual_tokens, scene: fn()) {
  scenarios.run(main, settings: usual_options + tokens + options, scene)
}

// Sends bytes on the named connection, and returns what arrives in the next half second. That ends
// with "<closed>" if the server closed the connection.
pub fn send(connection: Str, bytes: [u8]) -> Text {
  reply = write_bytes_until(connection, bytes, 500ms, _ => false)
  reply.bytes().utf8_lossy() + if reply.is_closed() { "<closed>" } else { "" }
}

pub fn receive(connection: Str) -> Text { send(connection, "") }

// Opens a connection with its first line, and returns what follows the greeting.
pub fn open(connection: Str, line: Str) -> Text {
  reply = send(connection, "{line}\n")
  reply.strip_prefix(hello) else panic("there was no greeting")
}

// Signs an agent in, on a connection that has their name.
pub fn sign_in(name: Str, limit_and_skills: Str) -> Text {
  open(name, "agent {name}-0123456789abcdef {limit_and_skills}")
}

// Opens a connection with its first line. Nothing is read from it unless the test does so, and it
// closes when it's dropped.
pub fn dial(line: Str) -> net.Conn {
  socket = net.connect("127.0.0.1", port_number)
  socket.add("{line}\n")
  socket
}

// A connection, which stays open as long as this lives, and the line that followed its greeting.
pub type Remote { socket: net.Conn, pub reply: Text }

// The connections that `open` makes all count as 10.0.0.2, so this one dials for itself.
pub fn open_from(address: Str, line: Str) -> Remote {
  fake_net.at(address)
  socket = dial(line)
  var connection = listener.wrap_outgoing(socket.id(), 1s)
  _ = connection.read_line(100)
  Remote { socket, reply: connection.read_line(100).utf8_lossy() }
}

// Has ann chat with customers a and b, and bob with c, and reads all that they've been sent.
pub fn start_three_chats() {
  _ = sign_in("ann", "2 tech=5 en=5")
  _ = sign_in("bob", "1 billing=5 en=5")
  _ = open("a", "call tech en")
  _ = open("b", "call tech en")
  _ = open("c", "call billing en")
  for agent in ["ann", "bob"] { _ = receive(agent) }
}

// A line of just the greatest size, which begins with this prefix.
pub fn longest_say(prefix: Str) -> Text { "{prefix.pad_end(2048, 'x')}\n" }

// What an agent heard, without `welcome` and `status`, and with just the ticket of each `chat`.
pub fn chat_lines(heard: Str) -> List<Text> {
  heard.lines()
    .filter(line => not line.starts_with("welcome ") and not line.starts_with("status "))
    .map(line => "{line.cut_text(" topic=").0}")
}

// Each topic's line of a report, without the times.
pub fn counts_reported() -> List<Text> {
  open("sue", "supervisor sue-0123456789abcdef\nreport")
    .lines()
    .filter(line => line.starts_with("topic "))
    .map(line => line.words().filter(word => not word.has('_')).join(" "))
}

test "a supervisor sees the waits and the abandoned calls by topic" {
  with_server(() => {
    expect open("sue", "supervisor sue-0123456789abcdef") == "welcome sue\n"
    for customer in ["a", "b", "c", "d", "e"] { _ = open(customer, "call tech en") }
    wait(10s)
    close("b")  // After 12 s.
    wait(10s)
    _ = send("c", "quit\n")  // After 21.5 s.
    _ = sign_in("ann", "1 tech=5 en=5")

    expect send("sue", "report\n")
      == "topic billing waiting=0 longest_wait=none chatting=0"
        + " answered=0 answered_after=none abandoned=0 abandoned_after=none transferred=0\n"
        + "topic tech waiting=2 longest_wait=21 chatting=1"
        + " answered=1 answered_after=22 abandoned=2 abandoned_after=16 transferred=0\nok\n"
    expect send("sue", "end 1\nquit\n") == "error bad_command\nbye quit\n<closed>"
  })
}

test "a dropped call is answered only once, and is abandoned only if it ends while waiting" {
  with_server(() => {
    _ = sign_in("ann", "2 tech=5 en=5")
    for customer in ["a", "b"] { _ = open(customer, "call tech en") }
    close("ann")
    _ = sign_in("bob", "1 tech=5 en=5")
    for customer in ["a", "b"] { _ = send(customer, "quit\n") }
    expect open("sue", "supervisor sue-0123456789abcdef\nreport").contains(
      "tech waiting=0 longest_wait=none chatting=0 answered=2 answered_after=0 abandoned=1"
    )
  })
}

test "--calls-per-address limits an address's normal calls, whether they're waiting or chatting" {
  with_server(["--calls-per-address=2"], () => {
    expect open("a", "call billing en").starts_with("ticket 1\n")
    expect open("b", "call billing en").starts_with("ticket 2\n")
    expect open("c", "call billing en") == "error too_many_calls\n<closed>"
    expect sign_in("ann", "1 billing=5 en=5").contains("chat 1 ")
    expect open("d", "call billing en") == "error too_many_calls\n<closed>"
    expect open("e", "call billing en gold-0123456789abcdef").starts_with("ticket 3\n")
    _ = send("b", "quit\n")
    expect open("f", "call billing en").starts_with("ticket 4\n")
    expect open("sue", "supervisor sue-0123456789abcdef\nreport").contains(
      "billing waiting=2 longest_wait=1 chatting=1 answered=1 answered_after=1 abandoned=1 "
    )

    expect open_from("192.168.1.7", "call billing en").reply == "ticket 5"
  })
}

test "one address is one IPv4 address, or one IPv6 /48" {
  (first, second, reply) = each(
    ("10.0.0.1", "10.0.0.1", "error too_many_calls"),
    ("10.0.0.1", "10.0.0.2", "ticket 2"),
    ("10.0.0.1", "::ffff:10.0.0.1", "error too_many_calls"),
    ("2001:db8:1::1", "2001:db8:1:ffff::2", "error too_many_calls"),
    ("2001:db8:1::1", "2001:db8:2::1", "ticket 2"),
  )

  with_server(["--calls-per-address=1"], () => {
    callers = [first, second].map(address => open_from(address, "call billing en"))
    expect callers.map(caller => caller.reply) == ["ticket 1", reply]
  })
}

test "customers who call at once don't push their address over its limit" {
  with_server(["--calls-per-address=2"], () => {
    replies = simulate(only: [], () => tasks.map_index(3, i => open("c{i}", "call tech es")))
    expect replies.map(reply => "{reply.lines()[0]}").sorted()
      == ["error too_many_calls", "ticket 1", "ticket 2"]
  })
}

test "the server doesn't start with a bad option" {
  (options, complaint) = each(
    ("--topics=tech --step=-1s", "--step"),
    ("--topics=tech --breather=-1s", "--breather"),
    ("--topics=tech --language-level=0", "--language-level"),
    ("--topics=tech --language-level=6", "--language-level"),
    ("--topics=tech --connection-kb=0", "--connection-kb"),
    ("--topics=tech --calls-per-address=0", "--calls-per-address"),
    ("--topics=tech --calls-per-address=1.5", "--calls-per-address"),
    ("--topics=en", "its own name"),
  )

  scenarios.run(main, autostart: false, settings: usual_tokens, () => {
    ending = run_command("{listen} --languages=en {options}")
    expect ending.exit_code == 2 and ending.stderr.contains(complaint)
  })
}

test "an agent who raises their limit gets more chats, and keeps the one they had" {
  with_server(no_delays, () => {
    _ = sign_in("ann", "1 billing=5 en=5")
    for customer in ["a", "b", "c", "d"] { _ = open(customer, "call billing en") }
    _ = receive("ann")
    heard = send("ann", "limit 3\n")
    expect chat_lines(heard) == ["ok", "chat 2", "chat 3"]
    expect heard.lines()[3..] == ["status full chats=3/3 waiting=1"]
    expect receive("d") == "waiting position=1 level=1 estimate=none\n"
    expect receive("a") == ""
    expect send("ann", "say 1 still here\n") == "ok\n"
    expect receive("a") == "message still here\n"
    expect send("ann", "limit 3\n") == "ok\n"
  })
}

test "a lower limit lasts until the agent signs in again" {
  with_server(no_delays, () => {
    _ = sign_in("ann", "3 billing=5 en=5")
    _ = open("a", "call billing en")
    _ = receive("ann")
    expect send("ann", "limit 1\n") == "ok\nstatus full chats=1/1 waiting=0\n"
    expect open("b", "call billing en") == "ticket 2\nwaiting position=1 level=1 estimate=none\n"
    expect open("c", "call billing en") == "ticket 3\nwaiting position=2 level=1 estimate=none\n"
    expect chat_lines(send("ann", "end 1\n")) == ["ended 1", "ok", "chat 2"]
    expect chat_lines(send("ann", "end 2\n")) == ["ended 2", "ok", "chat 3"]
    expect send("ann", "end 3\n") == "ended 3\nok\nstatus ready chats=0/1 waiting=0\n"
    expect open("laptop", "agent ann-0123456789abcdef 2 billing=5 en=5")
      == "welcome ann\nstatus ready chats=0/2 waiting=0\n"
  })
}

test "a limit below an agent's chats is refused, until enough of them have ended" {
  with_server(no_delays, () => {
    start_three_chats()
    expect send("ann", "limit 1\n") == "error too_many_chats\n"
    for customer in ["a", "b"] { expect receive(customer) == "" }
    expect send("ann", "pause\nend 1\n") == "ok\nended 1\nok\nstatus paused chats=1/2 waiting=0\n"
    expect send("ann", "limit 1\nresume\n") == "ok\nok\nstatus full chats=1/1 waiting=0\n"
  })
}

test "only an agent can send `limit`, with one number from 1 to 20" {
  with_server(no_delays, () => {
    _ = sign_in("ann", "1 billing=5 en=5")
    for line in ["limit\n", "limit 2 3\n"] { expect send("ann", line) == "error bad_command\n" }
    for word in ["0", "21", "-1", "2.5", "two"] {
      expect send("ann", "limit {word}\n") == "error bad_limit\n"
    }

    expect send("ann", "limit 20\n") == "ok\nstatus ready chats=0/20 waiting=0\n"
    _ = open("a", "call billing en")
    _ = open("sue", "supervisor sue-0123456789abcdef")
    for other in ["a", "sue"] { expect send(other, "limit 2\n") == "error bad_command\n" }
  })
}

test "a `limit` neither ends a pause nor counts as speaking" {
  with_server(["--step=0s", "--breather=15s"], () => {
    _ = sign_in("ann", "1 billing=5 en=5")
    _ = send("ann", "pause\n")
    _ = open("a", "call billing en")
    _ = receive("ann")
    expect send("ann", "limit 2\n") == "ok\nstatus paused chats=0/2 waiting=1\n"
    expect chat_lines(send("ann", "resume\n")) == ["ok", "chat 1"]
    expect send("ann", "limit 3\n") == "ok\nstatus ready chats=1/3 waiting=0\n"
    close("a")
    expect receive("ann") == "ended 1\nstatus ready chats=0/3 waiting=0\n"
  })
}

test "a `limit` changes neither another agent's limit nor whose turn it is" {
  with_server(no_delays, () => {
    for agent in ["ann", "cat"] {
      _ = sign_in(agent, "1 billing=5 en=5")
      wait(500ms)
    }

    _ = send("ann", "limit 2\n")
    expect receive("cat") == ""
    for at, agent in ["ann", "cat", "ann"] {
      expect open("c{at}", "call billing en") == "ticket {at + 1}\nconnected {agent}\n"
      wait(500ms)
    }

    expect open("d", "call billing en") == "ticket 4\nwaiting position=1 level=1 estimate=none\n"
  })
}

test "a lower limit that crosses with new calls either keeps them waiting or is refused" {
  (delay, due) = each(
    (0ms, "status full chats=1/1 waiting=2\n"),
    (400ms, "status full chats=3/3 waiting=0\nerror too_many_chats\n"),
  )

  with_server(no_delays, () => {
    _ = sign_in("ann", "3 billing=5 en=5")
    (heard, _, _) = simulate(
      only: [],
      () => tasks.all(
        () => {
          _ = tasks.sleep(delay)
          send("ann", "limit 1\n")
        },
        () => tasks.map_index(3, i => open("c{i}", "call billing en")),
        () => sign_in("bob", "1 tech=5 en=5\nlimit 2"),
      ),
    )

    expect heard.ends_with(due)
  })
}

// A scene is a test that runs the real main on a simulated network and clock. This has the helpers
// that the scenes share, and main's own test. The others are in scenes/, by subject.
import fake_net
import net
import tasks
import server/listener
import server/scenarios { checkpoint, close, run_command, wait, write_bytes_until }

with scenarios

pub const hello = "hello topics=billing,tech languages=en,es\n"

// A scene's named connections always go to this port.
const port_number = 8090

const listen = "--listen=127.0.0.1:{port_number}"

const usual_options: List<Str> = [listen, "--topics=billing,tech", "--languages=en,es"]

pub const usual_tokens: List<Str> = [
  "AGENT_TOKENS=ann:ann-0123456789abcdef,bob:bob-0123456789abcdef,cat:cat-0123456789abcdef",
  "SUPERVISOR_TOKENS=sue:sue-0123456789abcdef",
  "PRIORITY_CODES=gold:gold-0123456789abcdef",
]

pub const no_delays: List<Str> = ["--step=0s", "--breather=0s"]

pub fn with_server(options: [Str] = [], tokens: [Str] = usual_tokens, scene: fn()) {
  scenarios.run(main, settings: usual_options + tokens + options, scene)
}

// Sends bytes on the named connection, and returns what arrives in the next half second. That ends
// with "<closed>" if the server closed the connection.
pub fn send(connection: Str, bytes: [u8]) -> Text {
  reply = write_bytes_until(connection, bytes, 500ms, _ => false)
  reply.bytes().utf8_lossy() + if reply.is_closed() { "<closed>" } else { "" }
}

pub fn receive(connection: Str) -> Text { send(connection, "") }

// Opens a connection with its first line, and returns what follows the greeting.
pub fn open(connection: Str, line: Str) -> Text {
  reply = send(connection, "{line}\n")
  reply.strip_prefix(hello) else panic("there was no greeting")
}

// Signs an agent in, on a connection that has their name.
pub fn sign_in(name: Str, limit_and_skills: Str) -> Text {
  open(name, "agent {name}-0123456789abcdef {limit_and_skills}")
}

// Opens a connection with its first line. Nothing is read from it unless the test does so, and it
// closes when it's dropped.
pub fn dial(line: Str) -> net.Conn {
  socket = net.connect("127.0.0.1", port_number)
  socket.add("{line}\n")
  socket
}

// A connection, which stays open as long as this lives, and the line that followed its greeting.
pub type Remote { socket: net.Conn, pub reply: Text }

// The connections that `open` makes all count as 10.0.0.2, so this one dials for itself.
pub fn open_from(address: Str, line: Str) -> Remote {
  fake_net.at(address)
  socket = dial(line)
  var connection = listener.wrap_outgoing(socket.id(), 1s)
  _ = connection.read_line(100)
  Remote { socket, reply: connection.read_line(100).utf8_lossy() }
}

// Has ann chat with customers a and b, and bob with c, and reads all that they've been sent.
pub fn start_three_chats() {
  _ = sign_in("ann", "2 tech=5 en=5")
  _ = sign_in("bob", "1 billing=5 en=5")
  _ = open("a", "call tech en")
  _ = open("b", "call tech en")
  _ = open("c", "call billing en")
  for agent in ["ann", "bob"] { _ = receive(agent) }
}

// A line of just the greatest size, which begins with this prefix.
pub fn longest_say(prefix: Str) -> Text { "{prefix.pad_end(2048, 'x')}\n" }

// What an agent heard, without `welcome` and `status`, and with just the ticket of each `chat`.
pub fn chat_lines(heard: Str) -> List<Text> {
  heard.lines()
    .filter(line => not line.starts_with("welcome ") and not line.starts_with("status "))
    .map(line => "{line.cut_text(" topic=").0}")
}

// Each topic's line of a report, without the times.
pub fn counts_reported() -> List<Text> {
  open("sue", "supervisor sue-0123456789abcdef\nreport")
    .lines()
    .filter(line => line.starts_with("topic "))
    .map(line => line.words().filter(word => not word.has('_')).join(" "))
}

test "a supervisor sees the waits and the abandoned calls by topic" {
  with_server(() => {
    expect open("sue", "supervisor sue-0123456789abcdef") == "welcome sue\n"
    for customer in ["a", "b", "c", "d", "e"] { _ = open(customer, "call tech en") }
    wait(10s)
    close("b")  // After 12 s.
    wait(10s)
    _ = send("c", "quit\n")  // After 21.5 s.
    _ = sign_in("ann", "1 tech=5 en=5")

    expect send("sue", "report\n")
      == "topic billing waiting=0 longest_wait=none chatting=0"
        + " answered=0 answered_after=none abandoned=0 abandoned_after=none transferred=0\n"
        + "topic tech waiting=2 longest_wait=21 chatting=1"
        + " answered=1 answered_after=22 abandoned=2 abandoned_after=16 transferred=0\nok\n"
    expect send("sue", "end 1\nquit\n") == "error bad_command\nbye quit\n<closed>"
  })
}

test "a dropped call is answered only once, and is abandoned only if it ends while waiting" {
  with_server(() => {
    _ = sign_in("ann", "2 tech=5 en=5")
    for customer in ["a", "b"] { _ = open(customer, "call tech en") }
    close("ann")
    _ = sign_in("bob", "1 tech=5 en=5")
    for customer in ["a", "b"] { _ = send(customer, "quit\n") }
    expect open("sue", "supervisor sue-0123456789abcdef\nreport").contains(
      "tech waiting=0 longest_wait=none chatting=0 answered=2 answered_after=0 abandoned=1"
    )
  })
}

test "--calls-per-address limits an address's normal calls, whether they're waiting or chatting" {
  with_server(["--calls-per-address=2"], () => {
    expect open("a", "call billing en").starts_with("ticket 1\n")
    expect open("b", "call billing en").starts_with("ticket 2\n")
    expect open("c", "call billing en") == "error too_many_calls\n<closed>"
    expect sign_in("ann", "1 billing=5 en=5").contains("chat 1 ")
    expect open("d", "call billing en") == "error too_many_calls\n<closed>"
    expect open("e", "call billing en gold-0123456789abcdef").starts_with("ticket 3\n")
    _ = send("b", "quit\n")
    expect open("f", "call billing en").starts_with("ticket 4\n")
    expect open("sue", "supervisor sue-0123456789abcdef\nreport").contains(
      "billing waiting=2 longest_wait=1 chatting=1 answered=1 answered_after=1 abandoned=1 "
    )

    expect open_from("192.168.1.7", "call billing en").reply == "ticket 5"
  })
}

test "one address is one IPv4 address, or one IPv6 /48" {
  (first, second, reply) = each(
    ("10.0.0.1", "10.0.0.1", "error too_many_calls"),
    ("10.0.0.1", "10.0.0.2", "ticket 2"),
    ("10.0.0.1", "::ffff:10.0.0.1", "error too_many_calls"),
    ("2001:db8:1::1", "2001:db8:1:ffff::2", "error too_many_calls"),
    ("2001:db8:1::1", "2001:db8:2::1", "ticket 2"),
  )

  with_server(["--calls-per-address=1"], () => {
    callers = [first, second].map(address => open_from(address, "call billing en"))
    expect callers.map(caller => caller.reply) == ["ticket 1", reply]
  })
}

test "customers who call at once don't push their address over its limit" {
  with_server(["--calls-per-address=2"], () => {
    replies = simulate(only: [], () => tasks.map_index(3, i => open("c{i}", "call tech es")))
    expect replies.map(reply => "{reply.lines()[0]}").sorted()
      == ["error too_many_calls", "ticket 1", "ticket 2"]
  })
}

test "the server doesn't start with a bad option" {
  (options, complaint) = each(
    ("--topics=tech --step=-1s", "--step"),
    ("--topics=tech --breather=-1s", "--breather"),
    ("--topics=tech --language-level=0", "--language-level"),
    ("--topics=tech --language-level=6", "--language-level"),
    ("--topics=tech --connection-kb=0", "--connection-kb"),
    ("--topics=tech --calls-per-address=0", "--calls-per-address"),
    ("--topics=tech --calls-per-address=1.5", "--calls-per-address"),
    ("--topics=en", "its own name"),
  )

  scenarios.run(main, autostart: false, settings: usual_tokens, () => {
    ending = run_command("{listen} --languages=en {options}")
    expect ending.exit_code == 2 and ending.stderr.contains(complaint)
  })
}

test "a history comes straight after its chat line, with what the last agent never read" {
  with_server(no_delays, () => {
    _ = sign_in("ann", "2 billing=5 en=5")
    for customer in ["a", "b"] { _ = open(customer, "call billing en") }
    for customer in ["a", "b"] { expect send(customer, "say I'm {customer}\n") == "ok\n" }
    close("ann")
    expect sign_in("cat", "2 billing=5 en=5").lines() == [
      "welcome cat",
      "chat 1 topic=billing language=en priority=normal waited=2",
      "history 1 customer I'm a",
      "chat 2 topic=billing language=en priority=normal waited=1",
      "history 2 customer I'm b",
      "status full chats=2/2 waiting=0",
    ]
    expect receive("a") == "requeued\nconnected cat\n"
  })
}

test "each agent gets the newest 50 entries, and a count of all that have gone" {
  said = List.filled_by(53, at => "history 1 agent ann m{at + 1}")
  with_server(no_delays, () => {
    _ = sign_in("ann", "1 billing=5 en=5")
    _ = open("a", "call billing en")
    _ = send("ann", List.filled_by(53, at => "say 1 m{at + 1}\n").join(""))
    close("ann")
    second = chat_lines(sign_in("cat", "1 billing=5 en=5"))
    expect second[..2] == ["chat 1", "history 1 skipped 3"] and second[2..] == said[3..]

    _ = send("cat", "say 1 m54\n")
    close("cat")
    third = chat_lines(sign_in("ann", "1 billing=5 en=5"))
    expect third[..2] == ["chat 1", "history 1 skipped 4"]
    expect third[2..] == said[4..] + ["history 1 agent cat m54"]
  })
}

test "a waiting customer can speak, at the usual pace, and each of their agents gets it" {
  with_server(no_delays, () => {
    _ = open("a", "call billing en")
    expect send("a", "say charged twice\nsay\n") == "ok\nerror bad_message\n"
    expect chat_lines(sign_in("ann", "1 billing=5 en=5"))
      == ["chat 1", "history 1 customer charged twice"]
    expect send("ann", "say 1 sorry\n") == "ok\n"
    close("ann")
    expect receive("a").starts_with("connected ann\nmessage sorry\nrequeued\n")
    expect send("a", "say hello?\n") == "ok\n"
    expect chat_lines(sign_in("cat", "1 billing=5 en=5")) == [
      "chat 1",
      "history 1 customer charged twice",
      "history 1 agent ann sorry",
      "history 1 customer hello?",
    ]

    _ = send("a", "say thanks\n")
    expect receive("cat") == "message 1 thanks\n"

    _ = open("b", "call billing en")
    expect send("b", List.filled_by(21, at => "say m{at}\n").join(""))
      == "ok\n".repeat(20) + "error too_fast\n"
    heard = chat_lines(send("cat", "end 1\n"))
    expect heard[..3] == ["ended 1", "ok", "chat 2"]
    expect heard[3..] == List.filled_by(20, at => "history 2 customer m{at}")
  })
}

test "an agent can take twenty full histories at once" {
  long = List.filled(4, "é".repeat(1000))
  with_server(no_delays, () => {
    var due = List<Text>()
    for ticket in 1..=20 {
      said = long + ["x".repeat(if ticket == 20 { 193 } else { 192 })]
      _ = open("c{ticket}", "call billing en\nsay {said.join("\nsay ")}")
      var lines = said.map(text => "history {ticket} customer {text}")
      if ticket == 20 { lines[0] = "history 20 skipped 1" }
      due.push("chat {ticket}")
      due += lines
    }

    expect chat_lines(sign_in("ann", "20 billing=5 en=5")) == due
    expect send("ann", "say 20 Hi\n") == "ok\n"
  })
}

test "what's said as a chat starts comes once, as history or as a message" {
  with_server(no_delays, () => {
    _ = open("a", "call billing en")
    (_, heard) = simulate(
      only: [],
      () => tasks.all(
        () => for at in 0..10 { _ = write_bytes_until("a", "say m{at}\n", 50ms, _ => false) },
        () => sign_in("ann", "1 billing=5 en=5"),
      ),
    )

    lines = chat_lines(heard + receive("ann"))
    early = lines.count(line => line.starts_with("history "))
    expect 0 < early < 10 and lines[0] == "chat 1"
    expect lines[1..] == List.filled_by(10, at => if at < early {
      "history 1 customer m{at}"
    } else {
      "message 1 m{at}"
    })
  })
}

test "a transferred customer keeps their place, and only their next agent gets the note" {
  with_server(no_delays, () => {
    since = checkpoint()
    _ = sign_in("ann", "1 billing=5 en=5")
    _ = open("a", "call billing en")
    for customer in ["b", "c"] { _ = open(customer, "call tech en") }
    _ = send("a", "say the page crashes\n")
    _ = send("ann", "say 1 one moment\n")
    expect chat_lines(send("ann", "transfer 1 tech card is fine\n")) == ["ended 1", "ok"]
    expect receive("a")
      == "message one moment\ntransferred tech\nwaiting position=1 level=1 estimate=none\n"
    expect receive("b") == "waiting position=2 level=1 estimate=none\n"
    expect receive("c") == "waiting position=3 level=1 estimate=none\n"
    expect send("ann", "say 1 hi\n") == "error no_such_chat\n"

    expect sign_in("bob", "1 tech=5 en=5").lines() == [
      "welcome bob",
      "chat 1 topic=tech language=en priority=normal waited=5",
      "history 1 customer the page crashes",
      "history 1 agent ann one moment",
      "history 1 transfer ann billing card is fine",
      "status full chats=1/1 waiting=2",
    ]
    expect receive("a") == "connected bob\n"
    expect since.places_reached("card is fine") == []
      and not since.output().contains("card is fine")
    expect counts_reported() == [
      "topic billing waiting=0 chatting=0 answered=1 abandoned=0 transferred=1",
      "topic tech waiting=2 chatting=1 answered=0 abandoned=0 transferred=0",
    ]
  })
}

test "a transferred call keeps its language, and stays behind high priority" {
  with_server(no_delays, () => {
    _ = sign_in("ann", "2 billing=5 en=5 es=5")
    _ = open("a", "call billing es")
    _ = open("b", "call billing en")
    _ = open("c", "call tech en")
    _ = open("d", "call tech en gold-0123456789abcdef")
    _ = send("ann", "transfer 1 tech\ntransfer 2 tech\n")
    expect chat_lines(sign_in("bob", "4 tech=5 en=5"))
      == ["chat 4", "chat 2", "history 2 transfer ann billing", "chat 3"]
    expect send("a", "quit\n")
      == "transferred tech\nwaiting position=1 level=1 estimate=none\nbye quit\n<closed>"
    expect counts_reported() == [
      "topic billing waiting=0 chatting=0 answered=2 abandoned=0 transferred=2",
      "topic tech waiting=0 chatting=3 answered=2 abandoned=1 transferred=0",
    ]
  })
}

test "a transferred call's bar goes by its first arrival, and its old agent rests" {
  with_server(["--step=10s", "--breather=15s"], () => {
    _ = sign_in("ann", "1 billing=5 en=5")
    _ = sign_in("bob", "1 tech=3 en=5")
    for customer in ["a", "b"] { _ = open(customer, "call billing en") }
    wait(11s)
    _ = send("ann", "transfer 1 tech\n")  // At 12 s.
    expect receive("a").starts_with("transferred tech\nwaiting position=1 level=4 ")
    wait(7s)
    expect receive("bob").contains("chat 1 topic=tech language=en priority=normal waited=20\n")
    close("a")
    expect receive("bob") == "ended 1\nstatus ready chats=0/1 waiting=0\n"
    wait(5.4s)
    expect receive("ann") == ""  // Until 26.9 s.
    expect receive("ann").starts_with("chat 2 ")
  })
}

test "a transfer gets the first error that applies, ignores the limits, and can be undone" {
  with_server(no_delays + ["--calls-per-address=2"], () => {
    for (agent, customer) in [("ann", "a"), ("cat", "b")] {
      _ = sign_in(agent, "1 billing=5 en=5")
      _ = open(customer, "call billing en")
    }

    _ = receive("ann")
    expect send("ann", "transfer 1\n") == "error bad_command\n"
    expect send("ann", "transfer 9 sales\n") == "error unknown_topic\n"
    expect send("ann", "transfer 9 tech a\x1bb\n") == "error bad_message\n"
    expect send("ann", "transfer 2 billing\n") == "error no_such_chat\n"
    expect send("ann", "transfer 1 billing oops\n") == "error same_topic\n"
    for customer in ["a", "b"] { expect receive(customer) == "" }
    expect send("a", "transfer 1 tech\n") == "error bad_command\n"

    expect chat_lines(send("ann", "transfer 1 tech\n")) == ["ended 1", "ok"]
    expect open("c", "call billing en") == "error too_many_calls\n<closed>"
    expect sign_in("bob", "1 tech=5 en=5").contains("chat 1 ")
    _ = send("bob", "transfer 1 billing it's a refund\n")
    expect chat_lines(receive("ann"))
      == ["chat 1", "history 1 transfer ann billing", "history 1 transfer bob tech it's a refund"]
    expect counts_reported() == [
      "topic billing waiting=0 chatting=2 answered=2 abandoned=0 transferred=1",
      "topic tech waiting=0 chatting=0 answered=0 abandoned=0 transferred=1",
    ]
  })
}

test "a message that crosses with a transfer still reaches the next agent, once" {
  with_server(() => {
    start_three_chats()
    _ = simulate(
      only: [],
      () => tasks.all(
        () => send("ann", "transfer 1 billing\ntransfer 2 billing\n"),
        () => send("a", "say Wait\n"),
        () => close("b"),
      ),
    )

    expect chat_lines(sign_in("cat", "2 billing=5 en=5")).sorted()
      == ["chat 1", "history 1 customer Wait", "history 1 transfer ann tech"]
  })
}

test "an agent who raises their limit gets more chats, and keeps the one they had" {
  with_server(no_delays, () => {
    _ = sign_in("ann", "1 billing=5 en=5")
    for customer in ["a", "b", "c", "d"] { _ = open(customer, "call billing en") }
    _ = receive("ann")
    heard = send("ann", "limit 3\n")
    expect chat_lines(heard) == ["ok", "chat 2", "chat 3"]
    expect heard.lines()[3..] == ["status full chats=3/3 waiting=1"]
    expect receive("d") == "waiting position=1 level=1 estimate=none\n"
    expect receive("a") == ""
    expect send("ann", "say 1 still here\n") == "ok\n"
    expect receive("a") == "message still here\n"
    expect send("ann", "limit 3\n") == "ok\n"
  })
}

test "a lower limit lasts until the agent signs in again" {
  with_server(no_delays, () => {
    _ = sign_in("ann", "3 billing=5 en=5")
    _ = open("a", "call billing en")
    _ = receive("ann")
    expect send("ann", "limit 1\n") == "ok\nstatus full chats=1/1 waiting=0\n"
    expect open("b", "call billing en") == "ticket 2\nwaiting position=1 level=1 estimate=none\n"
    expect open("c", "call billing en") == "ticket 3\nwaiting position=2 level=1 estimate=none\n"
    expect chat_lines(send("ann", "end 1\n")) == ["ended 1", "ok", "chat 2"]
    expect chat_lines(send("ann", "end 2\n")) == ["ended 2", "ok", "chat 3"]
    expect send("ann", "end 3\n") == "ended 3\nok\nstatus ready chats=0/1 waiting=0\n"
    expect open("laptop", "agent ann-0123456789abcdef 2 billing=5 en=5")
      == "welcome ann\nstatus ready chats=0/2 waiting=0\n"
  })
}

test "a limit below an agent's chats is refused, until enough of them have ended" {
  with_server(no_delays, () => {
    start_three_chats()
    expect send("ann", "limit 1\n") == "error too_many_chats\n"
    for customer in ["a", "b"] { expect receive(customer) == "" }
    expect send("ann", "pause\nend 1\n") == "ok\nended 1\nok\nstatus paused chats=1/2 waiting=0\n"
    expect send("ann", "limit 1\nresume\n") == "ok\nok\nstatus full chats=1/1 waiting=0\n"
  })
}

test "only an agent can send `limit`, with one number from 1 to 20" {
  with_server(no_delays, () => {
    _ = sign_in("ann", "1 billing=5 en=5")
    for line in ["limit\n", "limit 2 3\n"] { expect send("ann", line) == "error bad_command\n" }
    for word in ["0", "21", "-1", "2.5", "two"] {
      expect send("ann", "limit {word}\n") == "error bad_limit\n"
    }

    expect send("ann", "limit 20\n") == "ok\nstatus ready chats=0/20 waiting=0\n"
    _ = open("a", "call billing en")
    _ = open("sue", "supervisor sue-0123456789abcdef")
    for other in ["a", "sue"] { expect send(other, "limit 2\n") == "error bad_command\n" }
  })
}

test "a `limit` neither ends a pause nor counts as speaking" {
  with_server(["--step=0s", "--breather=15s"], () => {
    _ = sign_in("ann", "1 billing=5 en=5")
    _ = send("ann", "pause\n")
    _ = open("a", "call billing en")
    _ = receive("ann")
    expect send("ann", "limit 2\n") == "ok\nstatus paused chats=0/2 waiting=1\n"
    expect chat_lines(send("ann", "resume\n")) == ["ok", "chat 1"]
    expect send("ann", "limit 3\n") == "ok\nstatus ready chats=1/3 waiting=0\n"
    close("a")
    expect receive("ann") == "ended 1\nstatus ready chats=0/3 waiting=0\n"
  })
}

test "a `limit` changes neither another agent's limit nor whose turn it is" {
  with_server(no_delays, () => {
    for agent in ["ann", "cat"] {
      _ = sign_in(agent, "1 billing=5 en=5")
      wait(500ms)
    }

    _ = send("ann", "limit 2\n")
    expect receive("cat") == ""
    for at, agent in ["ann", "cat", "ann"] {
      expect open("c{at}", "call billing en") == "ticket {at + 1}\nconnected {agent}\n"
      wait(500ms)
    }

    expect open("d", "call billing en") == "ticket 4\nwaiting position=1 level=1 estimate=none\n"
  })
}

test "a lower limit that crosses with new calls either keeps them waiting or is refused" {
  (delay, due) = each(
    (0ms, "status full chats=1/1 waiting=2\n"),
    (400ms, "status full chats=3/3 waiting=0\nerror too_many_chats\n"),
  )

  with_server(no_delays, () => {
    _ = sign_in("ann", "3 billing=5 en=5")
    (heard, _, _) = simulate(
      only: [],
      () => tasks.all(
        () => {
          _ = tasks.sleep(delay)
          send("ann", "limit 1\n")
        },
        () => tasks.map_index(3, i => open("c{i}", "call billing en")),
        () => sign_in("bob", "1 tech=5 en=5\nlimit 2"),
      ),
    )

    expect heard.ends_with(due)
  })
}

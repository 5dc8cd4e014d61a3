// A scene is a test that runs the real main on a simulated network and clock. This has the helpers
// that the scenes share, and the tests of main's options and README.md's example. The others are
// in scenes/, by subject.
import fake_net
import net
import server/listener
import server/scenarios { run_command, wait, write_bytes_until }

with scenarios

pub const hello = "hello topics=billing,tech languages=en,es\n"

// A scene's named connections always go to this port.
const port_number = 8090

const listen = "--listen=127.0.0.1:{port_number}"

const usual_options: List<Str> = [listen, "--topics=billing,tech", "--languages=en,es"]

pub const usual_tokens: List<Str> = [
  "AGENT_TOKENS=ann:ann-0123456789abcdef,bob:bob-0123456789abcdef,cat:cat-0123456789abcdef",
  "SUPERVISOR_TOKENS=sue:sue-0123456789abcdef",
  "PRIORITY_CODES=gold:gold-0123456789abcdef",
]

pub const no_delays: List<Str> = ["--step=0s", "--breather=0s"]

pub fn with_server(options: [Str] = [], tokens: [Str] = usual_tokens, scene: fn()) {
  scenarios.run(main, settings: usual_options + tokens + options, scene)
}

// Sends bytes on the named connection, and returns what arrives in the next half second. That ends
// with "<closed>" if the server closed the connection.
pub fn send(connection: Str, bytes: [u8]) -> Text {
  reply = write_bytes_until(connection, bytes, 500ms, _ => false)
  reply.bytes().utf8_lossy() + if reply.is_closed() { "<closed>" } else { "" }
}

pub fn receive(connection: Str) -> Text { send(connection, "") }

// Opens a connection with its first line, and returns what follows the greeting.
pub fn open(connection: Str, line: Str) -> Text {
  reply = send(connection, "{line}\n")
  reply.strip_prefix(hello) else panic("there was no greeting")
}

// Signs an agent in, on a connection that has their name.
pub fn sign_in(name: Str, limit_and_skills: Str) -> Text {
  open(name, "agent {name}-0123456789abcdef {limit_and_skills}")
}

// Opens a connection with its first line. Nothing is read from it unless the test does so, and it
// closes when it's dropped.
pub fn dial(line: Str) -> net.Conn {
  socket = net.connect("127.0.0.1", port_number)
  socket.add("{line}\n")
  socket
}

// A connection, which stays open as long as this lives, and the line that followed its greeting.
pub type Remote { socket: net.Conn, pub reply: Text }

// The connections that `open` makes all count as 10.0.0.2, so this one dials for itself.
pub fn open_from(address: Str, line: Str) -> Remote {
  fake_net.at(address)
  socket = dial(line)
  var connection = listener.wrap_outgoing(socket.id(), 1s)
  _ = connection.read_line(100)
  Remote { socket, reply: connection.read_line(100).utf8_lossy() }
}

// Has ann chat with customers a and b, and bob with c, and reads all that they've been sent.
pub fn start_three_chats() {
  _ = sign_in("ann", "2 tech=5 en=5")
  _ = sign_in("bob", "1 billing=5 en=5")
  _ = open("a", "call tech en")
  _ = open("b", "call tech en")
  _ = open("c", "call billing en")
  for agent in ["ann", "bob"] { _ = receive(agent) }
}

// A line of just the greatest size, which begins with this prefix.
pub fn longest_say(prefix: Str) -> Text { "{prefix.pad_end(2048, 'x')}\n" }

// What an agent heard, without `welcome` and `status`, and with just the ticket of each `chat`.
pub fn chat_lines(heard: Str) -> List<Text> {
  heard.lines()
    .filter(line => not line.starts_with("welcome ") and not line.starts_with("status "))
    .map(line => "{line.cut_text(" topic=").0}")
}

// Each topic's line of a report, without the times.
pub fn counts_reported() -> List<Text> {
  open("sue", "supervisor sue-0123456789abcdef\nreport")
    .lines()
    .filter(line => line.starts_with("topic "))
    .map(line => line.words().filter(word => not word.has('_')).join(" "))
}

test "the server doesn't start with a bad option" {
  (options, complaint) = each(
    ("--topics=tech --step=-1s", "--step"),
    ("--topics=tech --breather=-1s", "--breather"),
    ("--topics=tech --language-level=0", "--language-level"),
    ("--topics=tech --language-level=6", "--language-level"),
    ("--topics=tech --connection-kb=0", "--connection-kb"),
    ("--topics=tech --calls-per-address=0", "--calls-per-address"),
    ("--topics=tech --calls-per-address=1.5", "--calls-per-address"),
    ("--topics=en", "its own name"),
  )

  scenarios.run(main, autostart: false, settings: usual_tokens, () => {
    ending = run_command("{listen} --languages=en {options}")
    expect ending.exit_code == 2 and ending.stderr.contains(complaint)
  })
}

test "README.md's example runs as shown" {
  with_server(() => {
    expect sign_in("ann", "2 billing=4 en=5") == "welcome ann\nstatus ready chats=0/2 waiting=0\n"
    expect open("a", "call billing en") == "ticket 1\nwaiting position=1 level=5 estimate=30\n"
    wait(30s)
    expect receive("a").lines() == [
      "waiting position=1 level=5 estimate=20",
      "waiting position=1 level=5 estimate=10",
      "connected ann",
    ]
    expect send("a", "say I was charged twice\n") == "ok\n"
    expect send("ann", "say 1 I've refunded it\nend 1\n").lines() == [
      "status ready chats=0/2 waiting=1",
      "chat 1 topic=billing language=en priority=normal waited=30",
      "status ready chats=1/2 waiting=0",
      "message 1 I was charged twice",
      "ok",
      "ended 1",
      "ok",
      "status resting chats=0/2 waiting=0",
    ]
    expect receive("a") == "message I've refunded it\nbye chat_ended\n<closed>"
  })
}

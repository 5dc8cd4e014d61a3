// What the scripts share: starting the built server, and talking to it.
import error
import exec
import net
import settings
import server/listener { Connection }

pub const max_line_size = 2048

const supervisor_token: Literal = "supervisor-0123456789"
const priority_code: Literal = "gold-0123456789abcdef"

pub const normal_call = "call tech en"
pub const priority_call = "{normal_call} {priority_code}"
pub const supervisor_line = "supervisor {supervisor_token}"

fn token(agent: Int) -> Text { "agent-0123456789-{agent}" }

pub fn sign_in_line(agent: Int = 0, limit: Int = 1, english: Int = 5) -> Text {
  "agent {token(agent)} {limit} tech=5 en={english}"
}

// `standing` is how the lines begin that tell this kind of client where they stand.
pub type Peer { socket: net.Conn, pub connection: Connection, standing: Text }

pub fn Peer.new(port: net.Port, first_line: Str) -> Peer {
  socket = net.connect("127.0.0.1", port)
  connection = listener.wrap_outgoing(socket.id(), 60s)
  standing = if first_line.starts_with("agent ") { "status " } else { "waiting " }
  var peer = Peer { socket, connection, standing }
  peer.send(first_line)
  peer
}

pub fn Peer.send(edit self, line: Str) {
  @connection.send("{line}\n")
  @connection.flush()
}

pub fn Peer.reset_on_close(self) { Net.reset_on_close(@socket) }

pub fn Peer.send_and_close(take self, text: Str) {
  @socket.add(text)
  Net.close(@socket)
}

// Skips to the next line that has this prefix, and returns the rest of it.
pub fn Peer.read_after(edit self, prefix: Str) -> Text {
  loop {
    line = @connection.read_line(2 * max_line_size).utf8_lossy()
    if line.strip_prefix(prefix) is some(rest) { return rest }
  }
}

pub fn Peer.expect_line(edit self, prefix: Str, start_of_rest: Str) {
  rest = @read_after(prefix)
  if not rest.starts_with(start_of_rest) {
    Log.line("expected {start_of_rest} after {prefix} but got {rest}")
    panic("the server sent a wrong line")
  }
}

// Returns the next line, apart from those that say where this client stands.
pub fn Peer.read_news(edit self) -> Text {
  loop {
    line = @read_after("")
    if not line.starts_with(@standing) { return line }
  }
}

pub fn Peer.expect_news(edit self, due: Str) {
  line = @read_news()
  if line != due {
    Log.line("expected {due.first_bytes(40)} but got {line.first_bytes(40)}")
    panic("the server sent a wrong line")
  }
}

// Checks how a new supervisor's report begins, after the topic's name.
pub fn expect_report(port: net.Port, start_of_figures: Str) {
  var supervisor = Peer.new(port, "{supervisor_line}\nreport")
  supervisor.expect_line("topic tech ", start_of_figures)
}

// Calls until a caller is told that the line is full, and returns those who got in.
pub fn fill_line(port: net.Port) -> List<Peer> {
  var customers = List<Peer>()
  loop {
    var customer = Peer.new(port, normal_call)
    customer.expect_line("", "hello ")
    if customer.read_after("") == "error line_full" { return customers }
    customers.push(customer)
  }
}

pub data Setup {
  agent_count: Int,
  memory: Setting,
  limits: List<exec.ResourceLimit> = [],
  options: List<Text> = [],
}

// Starts the server, passes its port to `work`, and then checks that it stops cleanly.
pub fn with_server(setup: Setup, work: fn(net.Port) fails listener.EndReason | error.Error) {
  program = Env.get("PROGRAM") else panic("PROGRAM isn't set")
  port = settings.port("PORT") else panic("PORT isn't set")
  usual: List<Text> = ["--listen=127.0.0.1:{port}", "--topics=tech", "--languages=en"]
  command = exec.any_program(program, usual + setup.options)
  agent_tokens = List.filled_by(setup.agent_count, agent => "agent{agent}:{token(agent)}").join(",")
  start = exec.Start {
    output: :pipe,
    error: :inherit,
    limits: setup.limits,
    env: [exec.Variable { name: "AGENT_TOKENS", value: agent_tokens }],
    settings: [
      exec.EnvVar { name: "SUPERVISOR_TOKENS", value: "sue:{supervisor_token}" },
      exec.EnvVar { name: "PRIORITY_CODES", value: "gold:{priority_code}" },
      exec.EnvVar { name: "STET_MEMORY", value: setup.memory },
    ],
  }

  :started(server) = exec.start(command, start) else panic("the server didn't start")
  if Exec.stream(server, :output)?.next() is none { panic("the server didn't start") }
  work(port)
  if exec.stop(server, :term, 10s) is not :exited(0) { panic("the server didn't stop cleanly") }
}

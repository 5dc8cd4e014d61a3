// Fills the built server's line under a memory limit, checks that dropped calls stay at its front,
// and then has every call answered, with the longest message in each. It opens some 5,300 sockets.
import exec
import net
import settings
import server/listener { Connection }

const max_calls = 5000
const max_line_size = 2048
const chat_limit = 20
const agent_count = max_calls / chat_limit

type Peer { socket: net.Conn, connection: Connection }

fn Peer.new(port: net.Port, first_line: Str) -> Peer {
  socket = net.connect("127.0.0.1", port)
  connection = listener.wrap_outgoing(socket.id(), 60s)
  var peer = Peer { socket, connection }
  peer.send(first_line)
  peer
}

fn Peer.send(edit self, line: Str) {
  @connection.send("{line}\n")
  @connection.flush()
}

// Skips to the next line that has this prefix, and returns the rest of it.
fn Peer.read_after(edit self, prefix: Str) -> Text {
  loop {
    line = @connection.read_line(2 * max_line_size).utf8_lossy()
    if line.strip_prefix(prefix) is some(rest) { return rest }
  }
}

fn Peer.expect_line(edit self, prefix: Str, start_of_rest: Str) {
  rest = @read_after(prefix)
  if not rest.starts_with(start_of_rest) {
    Log.line("expected {start_of_rest} after {prefix} but got {rest}")
    panic("the server sent a wrong line")
  }
}

fn token(agent: Int) -> Text { "agent-0123456789-{agent}" }

fn sign_in(port: net.Port, agent: Int) -> Peer {
  Peer.new(port, "agent {token(agent)} {chat_limit} tech=5 en=5")
}

fn work_a_full_line(port: net.Port) {
  var customers = List<Peer>()
  for ticket in 1..=max_calls {
    var customer = Peer.new(port, "call tech en")
    customer.expect_line("ticket ", "{ticket}")
    customers.push(customer)
  }

  customers[max_calls - 1].expect_line("waiting ", "position={max_calls} ")
  var one_too_many = Peer.new(port, "call tech en")
  one_too_many.expect_line("error ", "line_full")

  // Each of these agents gets the first calls, and then drops them.
  for _ in 0..2 {
    var agent = sign_in(port, 0)
    for ticket in 1..=chat_limit { agent.expect_line("chat ", "{ticket} ") }
    agent.expect_line("status ", "full chats=20/20 waiting={max_calls - chat_limit}")
  }

  var agents = List.filled_by(agent_count, agent => sign_in(port, agent))
  longest = "x".repeat(max_line_size - "say ".size)
  for edit agent in agents {
    tickets = List.filled_by(
      chat_limit,
      _ => agent.read_after("chat ").cut(' ').0.to_int() else panic("no ticket"),
    )
    for ticket in tickets {
      edit customer = customers[ticket - 1]
      customer.send("say {longest}")
      agent.expect_line("message ", "{ticket} {longest}")
      agent.send("end {ticket}")
      customer.expect_line("bye ", "chat_ended")
    }
  }

  var supervisor = Peer.new(port, "supervisor supervisor-0123456789\nreport")
  supervisor.expect_line(
    "topic tech ",
    "waiting=0 longest_wait=none chatting=0 answered={max_calls} ",
  )
}

fn main() {
  program = Env.get("PROGRAM") else panic("PROGRAM isn't set")
  port = settings.port("PORT") else panic("PORT isn't set")
  command =
    exec.any_program(program, ["--listen=127.0.0.1:{port}", "--topics=tech", "--languages=en"])
  agent_tokens = List.filled_by(agent_count, agent => "agent{agent}:{token(agent)}").join(",")
  start = exec.Start {
    output: :pipe,
    error: :inherit,
    env: [exec.Variable { name: "AGENT_TOKENS", value: agent_tokens }],
    settings: [
      exec.EnvVar { name: "SUPERVISOR_TOKENS", value: "sue:supervisor-0123456789" },
      exec.EnvVar { name: "STET_MEMORY", value: "256M" },
    ],
  }

  :started(server) = exec.start(command, start) else panic("the server didn't start")
  if Exec.stream(server, :output)?.next() is none { panic("the server didn't start") }
  work_a_full_line(port)
  if exec.stop(server, :term, 10s) is not :exited(0) { panic("the server didn't stop cleanly") }
}

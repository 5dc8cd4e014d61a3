// A support desk's waiting line. README.md describes the protocol.
import cli
import net
import tasks
import server/listener
import ./access { Access }
import ./capacity { CallsPerAddress, call_limit, full_line }
import ./handover { Handover }
import ./menu { Menu }
import ./policy { Delay, Level, Policy }
import ./rounds
import ./state { Shared }
import ./talk { ConnectionKb }

const program = "support-line"

// Connects customers to agents by skill, and carries their chats.
data Options is cli.Cli {
  listen: net.Address,                  // where clients connect
  topics: Text,                         // what customers can call about, as in billing,tech
  languages: Text,                      // what they can speak, as in en,es
  step: Delay = 30s,                    // how long a customer waits before the bar drops a level
  language_level: Level = 3,            // the level that an agent needs in a customer's language
  breather: Delay = 15s,                // the rest after a chat spoken in, ended or transferred
  connection_kb: ConnectionKb = 128,    // the memory to allow for each connection
  calls_per_address: CallsPerAddress?,  // how many normal calls one address may have at a time
}

// There's no way in but the one that checks tokens.
claim never uses state.State.call except [talk.serve]
claim never uses state.State.sign_in except [talk.serve]
claim never uses talk.supervise except [talk.serve]

// The exit code is 2 for a bad option, and 1 for any other failure.
fn main() {
  options = cli.read<Options>(program)
  menu = Menu.parse(options.topics, options.languages) else fail cli.invalid(
    program,
    "each topic and language needs its own name: 1 to 32 of a-z, 0-9 and -",
  )

  access = Access.from_env()
  policy = Policy {
    step: options.step,
    language_level: options.language_level,
    breather: options.breather,
  }

  listener_options = talk.options(options.connection_kb)
  max_calls = call_limit(listener_options.effective_max_connections(), access.staff_size())
  if max_calls < full_line {
    Log.line("the limits on memory and open files leave room for only {max_calls} calls")
  }

  with Shared = state.new(policy, menu.topics, max_calls, options.calls_per_address),
      Handover = handover.new() {
    has_listened = listener.serve(
      options.listen.host,
      options.listen.port,
      listener_options,
      port => Console.line("listening on {options.listen.line_with_port(port)}"),
      connection => talk.handle_connection(edit connection, menu, access),
      talk.send_goodbye,
      background: rounds.run,
    )
    if not has_listened { tasks.quit(1) }
  }
}

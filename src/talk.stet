// Handles one connection, from its greeting to its last line.
import clock
import net
import shared_state { Tx }
import tasks
import server/listener { Connection }
import ./access { Access, verify }
import ./command { Opening, SupervisorCommand }
import ./desk { Address, Priority, Profile }
import ./handover
import ./link
import ./menu { Menu }
import ./notice { Farewell, Notice, Refusal }
import ./outbox { Bell, Client }
import ./policy { Needs }
import ./state { Shared, State }
import ./wire { Wire, max_line_size }

// No connection can use more than this, which includes the draft of the desk that a change makes.
const max_connection_kb = 32 << 10

pub type ConnectionKb = Int where 1 <= it <= max_connection_kb

// The listener admits as many connections as it has `connection_kb` for. A quiet one holds about
// 16 KB, but one whose client sends faster than it's answered holds over 100 KB.
pub fn options(connection_kb: ConnectionKb) -> listener.Options {
  listener.Options {
    shutdown_timeout: 4s,
    files_per_connection: 0,
    memory_per_connection: connection_kb << 10,
    limits: tasks.Limits { cpu: :per_slice(10s), memory: max_connection_kb << 10 },
  }
}

pub fn handle_connection(edit connection: Connection, menu: Menu, access: Access) {
  // If `send` failed here, the first line couldn't be read, though it may have arrived.
  _ = Net.write(connection.socket, Notice.hello(menu).line())
  connection.mark_idle()
  line = connection.read_line(max_line_size)

  // A refused first line closes the connection, since the client may speak some other protocol.
  {
    opening = Opening.parse(line, menu)
    link.keep_while_alive(edit connection)
    serve(edit connection, opening, menu, access)
  } catch Refusal(refusal) {
    connection.send(Notice.error(refusal).line())
  }
}

// Checks the token or code, if any, and serves the client in that role.
fn serve(edit connection: Connection, opening: Opening, menu: Menu, access: Access) {
  // Nobody signs in, or gets priority, unless what they sent was verified for that role.
  claim before State.sign_in(_, _, _, profile) {
    opening is :agent(given, _, _)
      and verify(token: given, tokens: access.agents) returned profile.name
  }

  claim before supervise(_, name) {
    opening is :supervisor(given) and verify(token: given, tokens: access.supervisors) returned name
  }

  claim before State.call(_, _, _, _, priority, _) {
    priority is :normal
      or (opening is :call(_, some(given))
        and verify(token: given, tokens: access.priority_codes) returned _)
  }

  match opening {
    :call(needs, code) =>
      serve_customer(edit connection, needs, access.priority_of(connection.socket, code), menu)
    :agent(token, limit, skills) => {
      name = verify(connection.socket, token, access.agents)
      serve_agent(edit connection, Profile { name, limit, skills }, menu)
    }
    :supervisor(token) =>
      supervise(edit connection, verify(connection.socket, token, access.supervisors))
  }
}

fn serve_customer(edit connection: Connection, needs: Needs, priority: Priority, menu: Menu) {
  address = Address(connection.source())
  session = Session { bell: Bell.new() }
  bell = session.bell
  client = change_in_own_heap((state, tx) => state.call(edit tx, bell, needs, priority, address))
  converse(edit connection, session, client, menu)
}

fn serve_agent(edit connection: Connection, profile: Profile, menu: Menu) {
  handover.wait_for_last_lines(profile.name, connection.socket)
  session = Session { bell: Bell.new() }
  bell = session.bell
  client = change_in_own_heap((state, tx) => state.sign_in(edit tx, bell, profile))
  converse(edit connection, session, client, menu)
}

// However a connection ends, even in a panic, its client leaves the desk. Make this before the
// change that admits them, since the task can be stopped between a change and the line after it.
unique type Session { bell: Bell } cleanup disconnect(bell)

fn disconnect(bell: Bell) {
  shared_state.change(Shared, (state, tx) => state.disconnect(edit tx, bell))
}

// Runs a change that may copy the desk, in a task with a heap of its own. A connection's heap would
// hold on to that much memory for a while, and a burst of callers would use up the server's.
fn change_in_own_heap<R: Copy + Owned>(
  change: pure fn(edit State, edit Tx) -> R fails Refusal allowing clock.Rerunnable,
) -> R {
  tasks.isolated(() => shared_state.change(Shared, change)) catch tasks.StopReport(why) {
    Log.line("a change was stopped: {why}")
    fail listener.EndReason.aborted
  }
}

// If the connection breaks, this goes on until every whole line that had arrived is carried out.
fn converse(edit connection: Connection, session: Session, client: Client, menu: Menu) {
  var wire = Wire.new()
  loop {
    outbox = shared_state.change(Shared, (state, _) => state.collect_output(client))
    for piece in outbox.pieces { wire.send(edit connection, piece.value) }
    wire.send(edit connection, outbox.text)
    if outbox.is_last { return }

    line = wire.read_line_or(
      edit connection,
      session.bell,
      () => shared_state.read(Shared, state => state.has_output(client)),
    ) else continue
    change_in_own_heap((state, tx) => state.handle_line(edit tx, client, line, menu))
  }
}

// A supervisor is sent only what they ask for, so they need no outbox. Their lines change
// nothing, so a reply that can't be sent ends the session.
fn supervise(edit connection: Connection, name: Str) {
  connection.send(Notice.welcome(name).line())
  var wire = Wire.new()
  loop {
    match SupervisorCommand.parse(wire.read_line(edit connection)) {
      some(:report) => {
        reports = shared_state.read(Shared, state => state.report())
        for topic, report in reports { connection.send(Notice.topic(topic, report).line()) }
        connection.send(Notice.ok.line())
      }
      some(:quit) => return connection.send(Notice.bye(:quit).line())
      none => connection.send(Notice.error(:bad_command).line())
    }
  }
}

// The listener calls this whenever a connection ends, unless handle_connection returned normally.
pub fn send_goodbye(socket: net.Conn, reason: listener.EndReason) {
  farewell: Farewell = match reason {
    :full => :server_full
    :draining => :shutdown
    :idle => :idle
    :too_long => :line_too_long
    :stopped(_) | :closed | :aborted => return
  }

  _ = Net.write(socket, Notice.bye(farewell).line())
}

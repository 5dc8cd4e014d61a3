// Handles one connection, from its greeting to its last line.
import net
import shared_state
import tasks
import server/listener { Connection }
import ./access { Access, verify }
import ./command { Opening, SupervisorCommand }
import ./desk { Address, Profile }
import ./handover
import ./leftovers { Leftovers }
import ./link
import ./menu { Menu }
import ./notice { Farewell, Notice, Refusal }
import ./outbox { Bell, Client, Outbox }
import ./state { Shared, State }

const max_line_size = 2048

// No connection can use more than this, which includes the draft of the desk that a change makes.
const max_connection_kb = 32 << 10

pub type ConnectionKb = Int where 1 <= it <= max_connection_kb

// The listener admits as many connections as it has `connection_kb` for. A quiet one holds about
// 16 KB, but one whose client sends faster than it's answered holds over 100 KB.
pub fn options(connection_kb: ConnectionKb) -> listener.Options {
  listener.Options {
    shutdown_timeout: 4s,
    files_per_connection: 0,
    memory_per_connection: connection_kb << 10,
    limits: tasks.Limits { cpu: :per_slice(10s), memory: max_connection_kb << 10 },
  }
}

pub fn handle_connection(edit connection: Connection, menu: Menu, access: Access) {
  // If `send` failed here, the first line couldn't be read, though it may have arrived.
  _ = Net.write(connection.socket, Notice.hello(menu).line())
  connection.mark_idle()
  line = connection.read_line(max_line_size)

  // A refused first line closes the connection, since the client may speak some other protocol.
  serve(edit connection, Opening.parse(line, menu), menu, access) catch Refusal(refusal) {
    connection.send(Notice.error(refusal).line())
  }
}

fn serve(edit connection: Connection, opening: Opening, menu: Menu, access: Access) {
  // Nobody signs in, or gets priority, unless what they sent was verified for that role.
  claim before State.sign_in(_, _, _, profile) {
    opening is :agent(given, _, _)
      and verify(token: given, tokens: access.agents) returned profile.name
  }

  claim before supervise(_, name) {
    opening is :supervisor(given) and verify(token: given, tokens: access.supervisors) returned name
  }

  claim before State.call(_, _, _, _, priority, _) {
    priority is :normal
      or (opening is :call(_, some(given))
        and verify(token: given, tokens: access.priority_codes) returned _)
  }

  // People may sit in silence for as long as they like, if their connection is alive.
  connection.idle_timeout = forever
  link.notice_if_dead(connection.socket)

  // This comes first, since the task can be stopped between a change and the line after it.
  session = Session { bell: Bell.new() }
  bell = session.bell
  client = match opening {
    :call(needs, code) => {
      priority = access.priority_of(connection.socket, code)
      address = Address(connection.source())
      in_own_heap(
        () => shared_state.change(
          Shared,
          (state, tx) => state.call(edit tx, bell, needs, priority, address),
        )
      )
    }
    :agent(token, limit, skills) => {
      profile = Profile { name: verify(connection.socket, token, access.agents), limit, skills }
      handover.wait_for_last_lines(profile.name, connection.socket)
      in_own_heap(
        () => shared_state.change(Shared, (state, tx) => state.sign_in(edit tx, bell, profile))
      )
    }
    :supervisor(token) => {
      name = verify(connection.socket, token, access.supervisors)
      return supervise(edit connection, name)
    }
  }

  converse(edit connection, session, client, menu)
}

// However a connection ends, even in a panic, its client leaves the desk.
unique type Session { bell: Bell } cleanup disconnect(bell)

fn disconnect(bell: Bell) {
  shared_state.change(Shared, (state, tx) => state.disconnect(edit tx, bell))
}

// Runs a change that may copy the desk, in a task with a heap of its own. A connection's heap would
// hold on to that much memory for a while, and a burst of callers would use up the server's.
fn in_own_heap<R: Copy + Owned>(change: concurrent fn() -> R fails Refusal) -> R {
  tasks.isolated(change) catch tasks.StopReport(why) {
    Log.line("a change was stopped: {why}")
    fail listener.EndReason.aborted
  }
}

fn converse(edit connection: Connection, session: Session, client: Client, menu: Menu) {
  var is_in_long_line = false
  loop {
    outbox = collect_output(client)
    if outbox.is_last { return send_outbox(edit connection, outbox) }
    line = {
      send_outbox(edit connection, outbox)
      read_line(edit connection, edit is_in_long_line, session, client)
    } catch :aborted {
      break
    }

    obey(client, line else continue, menu)
  }

  // No reply can be delivered now, but every whole line that has arrived still counts.
  var leftovers = Leftovers.new(connection, max_line_size, is_in_long_line)
  while not collect_output(client).is_last { obey(client, leftovers.next_line(connection), menu) }
}

fn collect_output(client: Client) -> Outbox {
  shared_state.change(Shared, (state, _) => state.collect_output(client))
}

fn send_outbox(edit connection: Connection, outbox: Outbox) {
  for piece in outbox.pieces { connection.send(piece.value) }
  connection.send(outbox.text)
}

// Returns none if there's something to send first, or if what came was part of a line that's too
// long. That's dropped as it arrives. `skip_line` would wait for the end of it, and the client
// would be sent nothing meanwhile.
fn read_line(
  edit connection: Connection,
  edit is_in_long_line: Bool,
  session: Session,
  client: Client,
) -> List<u8>? {
  connection.mark_idle()
  input = connection.read_line_or(
    max_line_size,
    session.bell,
    () => shared_state.read(Shared, state => state.has_output(client)),
  ) catch :too_long {
    if not is_in_long_line { connection.send(Notice.error(:line_too_long).line()) }
    is_in_long_line = true
    connection.skip(connection.buffered().find_or_end('\n'))
    return none
  }

  line = try input
  if not is_in_long_line { return line }
  is_in_long_line = false  // That was its last part.
  none
}

fn obey(client: Client, line: [u8], menu: Menu) {
  in_own_heap(
    () => shared_state.change(Shared, (state, tx) => state.handle_line(edit tx, client, line, menu))
  )
}

// A supervisor is sent only what they ask for, so they need no outbox.
fn supervise(edit connection: Connection, name: Str) {
  connection.send(Notice.welcome(name).line())
  loop {
    connection.mark_idle()
    line = connection.read_line(max_line_size) catch :too_long {
      connection.send(Notice.error(:line_too_long).line())
      connection.mark_idle()
      connection.skip_line()
      continue
    }

    match SupervisorCommand.parse(line) {
      some(:report) => {
        reports = shared_state.read(Shared, state => state.report())
        for topic, report in reports { connection.send(Notice.topic(topic, report).line()) }
        connection.send(Notice.ok.line())
      }
      some(:quit) => return connection.send(Notice.bye(:quit).line())
      none => connection.send(Notice.error(:bad_command).line())
    }
  }
}

// The listener calls this whenever a connection ends, unless handle_connection returned normally.
pub fn send_goodbye(socket: net.Conn, reason: listener.EndReason) {
  farewell: Farewell = match reason {
    :full => :server_full
    :draining => :shutdown
    :idle => :idle
    :too_long => :line_too_long
    :stopped(_) | :closed | :aborted => return
  }

  _ = Net.write(socket, Notice.bye(farewell).line())
}

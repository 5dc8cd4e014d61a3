// Handles one connection, from its greeting to its last line.
import net
import shared_state
import tasks
import server/listener { Connection }
import ./command { parse_opening }
import ./desk { Ticket }
import ./policy { Needs }
import ./menu { Menu }
import ./notice { Farewell, Notice, Refusal }
import ./state { Shared }

const max_line_size = 2048

// A connection's memory includes the draft of the desk that one of its changes makes.
pub const options: listener.Options = listener.Options {
  shutdown_timeout: 4s,
  files_per_connection: 0,
  limits: tasks.Limits { cpu: :per_slice(10s), memory: 32 << 20 },
}

pub fn handle_connection(edit connection: Connection, menu: Menu) {
  connection.send(Notice.hello(menu).line())
  connection.mark_idle()
  line = connection.read_line(max_line_size)

  // A refused first line closes the connection, since the client may speak some other protocol.
  serve(edit connection, line, menu) catch Refusal(refusal) {
    connection.send(Notice.error(refusal).line())
  }
}

fn serve(edit connection: Connection, first_line: [u8], menu: Menu) {
  match parse_opening(first_line, menu) {
    :call(needs) => serve_customer(edit connection, needs)
  }
}

// However a customer's connection ends, their call ends with it.
unique type Customer { ticket: Ticket } cleanup hang_up(ticket)

fn hang_up(ticket: Ticket) {
  shared_state.change(Shared, (state, _) => state.hang_up(ticket))
}

fn serve_customer(edit connection: Connection, needs: Needs) {
  customer = Customer { ticket: shared_state.change(Shared, (state, _) => state.call(needs)) }
  connection.send(Notice.ticket(customer.ticket).line())
  connection.idle_timeout = forever
  loop {
    connection.mark_idle()
    if connection.read_line(max_line_size) == "quit" { break }
    connection.send(Notice.error(:bad_command).line())
  }

  connection.send(Notice.bye(:quit).line())
}

// The listener calls this whenever a connection ends, unless handle_connection returned normally.
pub fn send_goodbye(socket: net.Conn, reason: listener.EndReason) {
  farewell: Farewell = match reason {
    :full => :server_full
    :draining => :shutdown
    :idle => :idle
    :too_long => :line_too_long
    :stopped(_) | :closed | :aborted => return
  }

  _ = Net.write(socket, Notice.bye(farewell).line())
}

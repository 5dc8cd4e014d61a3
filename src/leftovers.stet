// The lines that had reached the server when a connection broke. A listener's Connection gives no
// more once a write has failed, but its buffer and the system still hold them.
import sockets
import streams { LineReader, LineTooLong }
import tasks
import server/listener { Connection, EndReason }

const chunk_size = 4096

pub type Leftovers { source: Source, lines: LineReader, max_line_size: Size, starts_midline: Bool }

// A client who has only stopped reading can go on sending for ever. So no more is taken from the
// system than it can have been holding, which is `allowance`.
data Source { buffered: List<u8>?, allowance: Int }

// If the input starts in the middle of a line, the rest of that line is left out.
pub fn Leftovers.new(
  connection: Connection,
  max_line_size: Size,
  starts_midline: Bool,
) -> Leftovers {
  allowance = match Sockets.get_option(connection.socket, :receive_buffer) {
    :ok(:number(bytes)) => bytes
    else => 0  // The socket has been closed on this side.
  }

  Leftovers {
    source: Source { buffered: copy connection.buffered(), allowance },
    lines: LineReader.new(max_line_size + "\r\n".size),
    max_line_size,
    starts_midline,
  }
}

// Returns the next whole line that isn't too long, and fails once there are no more.
pub fn Leftovers.next_line(edit self, connection: Connection) -> List<u8> fails EndReason {
  while tasks.yield_now() {
    _ = @lines.next(() => @source.next_chunk(connection)) catch LineTooLong(_) { continue }
    is_whole = @lines.number > 1 or not @starts_midline
    if is_whole and @lines.line().size <= @max_line_size { return copy @lines.line() }
  }

  fail EndReason.aborted
}

// This fails at the end of the input, since a reader takes none to finish the last line.
fn Source.next_chunk(edit self, connection: Connection) -> List<u8>? fails EndReason {
  if @buffered.take() is some(bytes) { return bytes }
  var chunk = List<u8>()
  _ = Net.read_some(connection.socket, edit chunk, min(@allowance, chunk_size))
  if chunk.is_empty() { fail EndReason.aborted }
  @allowance -= chunk.size
  chunk
}

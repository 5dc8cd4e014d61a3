// The input that had reached the server when a connection broke. A listener's Connection gives no
// more once a write has failed, but its buffer and the system still hold it. It's read here with
// methods that behave as a Connection's do.
import sockets
import tasks
import server/listener { Connection, EndReason }

const chunk_size = 4096

// A client who has only stopped reading can go on sending for ever. So no more is taken from the
// system than it can have been holding, which is `allowance`.
pub type Leftovers { buffer: List<u8>, consumed: Size = 0, allowance: Int }

pub fn Leftovers.new(connection: Connection) -> Leftovers {
  allowance = match Sockets.get_option(connection.socket, :receive_buffer) {
    :ok(:number(bytes)) => bytes
    else => 0  // The socket has been closed on this side.
  }

  Leftovers { buffer: copy connection.buffered(), allowance }
}

pub fn Leftovers.buffered(self) -> [u8] { @buffer[@consumed..] }

pub fn Leftovers.skip(edit self, size: Size) { @consumed += size }

// Returns the next whole line, and fails with `:aborted` once there are no more. A line that's too
// long fails with `:too_long`, and isn't consumed.
pub fn Leftovers.read_line(edit self, connection: Connection, max_size: Size) -> List<u8>
    fails EndReason {
  while tasks.yield_now() {
    (start, rest) = @buffered().cut('\n')
    line = start.strip_suffix("\r") else start
    if line.size > max_size { fail EndReason.too_long }
    if rest is not none {
      whole_line = copy line
      @skip(start.size + 1)
      return whole_line
    }

    @fill_buffer(connection)
  }

  fail EndReason.aborted
}

fn Leftovers.fill_buffer(edit self, connection: Connection) fails EndReason {
  var chunk = List<u8>()
  _ = Net.read_some(connection.socket, edit chunk, min(@allowance, chunk_size))
  if chunk.is_empty() { fail EndReason.aborted }
  @allowance -= chunk.size
  @buffer = concat([@buffered(), chunk])
  @consumed = 0
}

// One client's connection, as whole lines in and text out. A line that's too long is refused and
// dropped here. If the connection breaks, the lines that had arrived can still be read.
import server/listener { Connection, EndReason }
import ./leftovers { Leftovers }
import ./notice { Notice }
import ./outbox { Bell }

pub const max_line_size = 2048

pub type Wire {
  is_in_long_line: Bool = false,
  leftovers: Leftovers? = none,  // The input that's left, once the connection has broken.
}

pub fn Wire.new() -> Wire { Wire {} }

// Once the connection has broken, the text is dropped.
pub fn Wire.send(edit self, edit connection: Connection, text: Str) {
  if @leftovers is not none { return }
  connection.send(text) catch :aborted { @leftovers = Leftovers.new(connection) }
}

// Waits for the next line that isn't too long.
pub fn Wire.read_line(edit self, edit connection: Connection) -> List<u8> {
  loop {
    has_more_to_drop = @is_in_long_line and connection.buffered_size() == 0
    line = @try_line(edit connection, live => {
      // This takes in more at a time than read_line does, so a huge line goes by faster.
      if has_more_to_drop { live.fill_buffer() }
      live.read_line(max_line_size)
    })

    return line else continue
  }
}

// Returns none if there's something to send first, or if there's no line for now. So the client is
// still sent their output while a long line is arriving.
pub fn Wire.read_line_or(
  edit self,
  edit connection: Connection,
  bell: Bell,
  has_output: concurrent nonblocking fn() -> Bool,
) -> List<u8>? {
  // Output that can't be delivered still has to be collected, or the outbox could overflow.
  if @leftovers is not none and has_output() { return none }
  @try_line(edit connection, live => live.read_line_or(max_line_size, bell, has_output))
}

// A line that's too long gets one error, and is dropped a part at a time as it arrives.
fn Wire.try_line(
  edit self,
  edit connection: Connection,
  read_live: fn(edit Connection) -> List<u8>? fails EndReason,
) -> List<u8>? {
  input = @read(edit connection, read_live) catch :too_long {
    @skip_to_line_end(edit connection)
    if not @is_in_long_line { @send(edit connection, Notice.error(:line_too_long).line()) }
    @is_in_long_line = true
    return none
  }

  line = try input
  if not @is_in_long_line { return line }
  @is_in_long_line = false  // That was its last part.
  none
}

fn Wire.read(
  edit self,
  edit connection: Connection,
  read_live: fn(edit Connection) -> List<u8>? fails EndReason,
) -> List<u8>? {
  if edit @leftovers is some(leftovers) { return leftovers.read_line(connection, max_line_size) }
  connection.mark_idle()
  read_live(edit connection) catch :aborted {
    @leftovers = Leftovers.new(connection)
    none
  }
}

// Skips only what has already arrived. Connection.skip_line would wait for the rest.
fn Wire.skip_to_line_end(edit self, edit connection: Connection) {
  if edit @leftovers is some(leftovers) {
    leftovers.skip(leftovers.buffered().find_or_end('\n'))
  } else {
    connection.skip(connection.buffered().find_or_end('\n'))
  }
}

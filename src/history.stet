// What has been said in one call, which each of its agents gets when their chat starts.
import ./desk { Ticket }
import ./notice { Message, history_line }

const max_entries = 50
const max_bytes = 8192

pub type Entry =
  | customer(Message)
  | agent(name: Text, message: Message)
  | transfer(name: Text, old_topic: Text, note: Message?)

// Only what someone typed counts toward the limit on bytes.
table size_of(entry: Entry) -> Size {
  :customer(message)          => message.size
  :agent(_, message)          => message.size
  :transfer(_, _, some(note)) => note.size
  :transfer(_, _, none)       => 0
}

// The bytes in an entry's line, and how many of those count toward the limit.
data Sizes { line: Size, counted: Size }

// `lines` has a line for each entry that's kept, oldest first, and `skipped` counts those that have
// gone. It's one frozen text, which is quick to add to, and which an outbox can share.
pub type History {
  ticket: Ticket,
  pub readonly lines: Frozen<Text> = Frozen.of(""),
  sizes: List<Sizes> = [],
  pub readonly skipped: Int = 0,
}

pub fn History.new(ticket: Ticket) -> History { History { ticket } }

pub fn History.add(edit self, entry: Entry) {
  line = history_line(@ticket, entry)
  @sizes.push(Sizes { line: line.size, counted: size_of(entry) })
  var start = 0
  while @sizes.size > max_entries or @sizes.sum(kept => kept.counted) > max_bytes {
    start += @sizes.remove(0).line
    @skipped += 1
  }

  @lines = Frozen.of((@lines.value + line)[start..])
}

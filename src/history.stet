// What has been said in one call, which each of its agents gets when their chat starts.
import ./notice { Message }

const max_entries = 50
const max_bytes = 8192

pub type Entry =
  | customer(Message)
  | agent(name: Text, message: Message)
  | transfer(name: Text, old_topic: Text, note: Message?)

// Only what someone typed counts toward the limit on bytes.
table size_of(entry: Entry) -> Size {
  :customer(message)          => message.size
  :agent(_, message)          => message.size
  :transfer(_, _, some(note)) => note.size
  :transfer(_, _, none)       => 0
}

// `entries` has the oldest first, and `skipped` counts those that came before it and have gone.
pub type History { pub readonly entries: List<Entry> = [], pub readonly skipped: Int = 0 }

pub fn History.new() -> History { History {} }

pub fn History.add(edit self, take entry: Entry) {
  @entries.push(entry)
  while @entries.size > max_entries or @entries.sum(kept => size_of(kept)) > max_bytes {
    _ = @entries.remove(0)
    @skipped += 1
  }
}

// What has been said in one call, which each of its agents gets when their chat starts.
import ./desk { Ticket }
import ./notice { Message, history_line }

const max_entries = 50
const max_bytes = 8192

pub type Entry =
  | customer(Message)
  | agent(name: Text, message: Message)
  | transfer(name: Text, old_topic: Text, note: Message?)

// Only what someone typed counts toward the limit on bytes.
table size_of(entry: Entry) -> Size {
  :customer(message)          => message.size
  :agent(_, message)          => message.size
  :transfer(_, _, some(note)) => note.size
  :transfer(_, _, none)       => 0
}

// The bytes in an entry's line, and how many of those count toward the limit.
data Sizes { line: Size, counted: Size }

// `lines` has a line for each entry that's kept, oldest first, and `skipped` counts those that have
// gone. The lines are one frozen text, which is quick to add to, and which an outbox can share.
pub data Kept { lines: Frozen<Text> = Frozen.of(""), skipped: Int = 0 }

pub type History {
  pub readonly ticket: Ticket,
  pub readonly kept: Kept = Kept {},
  sizes: List<Sizes> = [],
  // Every entry that it was ever given.
  pub readonly added: ProofOnly<List<Entry>> = proof_only([]),
}
  // Its lines are those of the newest entries, whole and in order, and the rest are counted.
  claim 0 <= @kept.skipped <= @added.size
  claim @kept.lines.value.bytes == lines_for(@ticket, @added[@kept.skipped..])
  // It keeps as many as fit.
  claim fits(@added[@kept.skipped..])
    and (@kept.skipped == 0 or not fits(@added[@kept.skipped - 1..]))
  claim are_sizes_of(@sizes, @ticket, @added[@kept.skipped..])

spec fn lines_for(ticket: Ticket, entries: [Entry]) -> [u8] {
  entries.flat_map(entry => history_line(ticket, entry).bytes)
}

spec fn are_sizes_of(sizes: [Sizes], ticket: Ticket, entries: [Entry]) -> Bool {
  sizes.size == entries.size and every i, entry in entries {
    sizes[i].line == history_line(ticket, entry).size and sizes[i].counted == size_of(entry)
  }
}

spec fn fits(entries: [Entry]) -> Bool {
  entries.size <= 50 and entries.sum(entry => size_of(entry)) <= 8192
}

pub fn History.new(ticket: Ticket) -> History { History { ticket } }

pub fn History.add(edit self, entry: Entry) {
  claim @added == old @added + [entry] and @ticket == old @ticket

  @added = proof_only(@added + [entry])
  line = history_line(@ticket, entry)
  @sizes.push(Sizes { line: line.size, counted: size_of(entry) })
  var start = 0
  spec whole = @kept.lines.value.bytes + line.bytes
  prove @added[@kept.skipped..] == (old @added)[@kept.skipped..] + [entry]
  while @sizes.size > max_entries or @sizes.sum(sizes => sizes.counted) > max_bytes {
    invariant 0 <= @kept.skipped <= @added.size
      and @added == old @added + [entry]
      and @ticket == old @ticket
    invariant are_sizes_of(@sizes, @ticket, @added[@kept.skipped..])
    invariant 0 <= start <= whole.size
      and whole[start..] == lines_for(@ticket, @added[@kept.skipped..])
    invariant @kept.skipped == 0 or not fits(@added[@kept.skipped - 1..])
    invariant @sizes.sum(sizes => sizes.counted)
      == @added[@kept.skipped..].sum(other => size_of(other))

    prove @added[@kept.skipped..] == [@added[@kept.skipped]] + @added[@kept.skipped + 1..]
    start += @sizes.remove(0).line
    @kept.skipped += 1
  }

  @kept.lines = Frozen.of((@kept.lines.value + line)[start..])
}

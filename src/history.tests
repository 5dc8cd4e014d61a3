fn history_of(sizes: [Size]) -> History {
  var history = History.new(Ticket(7))
  for size in sizes { history.add(:agent("ann", "x".repeat(size))) }

  history
}

fn lines_of(sizes: [Size]) -> Text {
  sizes.map(size => "history 7 agent ann {"x".repeat(size)}\n").join("")
}

test "a history keeps its newest 50 entries" {
  expect history_of(List.filled(50, 1)).kept.skipped == 0

  history = history_of(List.filled_by(53, at => at + 1))
  expect history.kept.skipped == 3
  expect history.kept.lines.value == lines_of(List.filled_by(50, at => at + 4))
}

test "a history keeps 8,192 bytes, not counting names, and older entries go whole" {
  expect history_of([2000, 2000, 2000, 2000, 192]).kept.skipped == 0
  expect history_of([2000, 2000, 2000, 2000, 193]).kept.lines.value
    == lines_of([2000, 2000, 2000, 193])
}

test "one long entry pushes out several, even a short one that there would be room for" {
  history = history_of([1, 1, 2000, 2000, 2000, 2000, 2000])
  expect history.kept.skipped == 3
    and history.kept.lines.value == lines_of([2000, 2000, 2000, 2000])
}

test "a transfer counts as one entry, and as just the bytes of its note" {
  var history = history_of([2000, 2000, 2000, 2000, 190])
  history.add(:transfer("ann", "billing", "é"))
  for _ in 0..44 { history.add(:transfer("ann", "billing", none)) }
  expect history.kept.skipped == 0

  history.add(:transfer("ann", "billing", none))
  expect history.kept.skipped == 1
}

test "a note can push out a message" {
  var history = history_of([2000, 2000, 2000, 2000, 191])
  history.add(:transfer("ann", "billing", "é"))
  expect history.kept.skipped == 1
}

import ./samples { at, billing, new_desk, profile, tech }

test "a position counts only the waiting calls with the same needs, and high priority is first" {
  var desk = new_desk()
  agent = desk.sign_in(profile(level: 5), at(0s))
  _ = desk.arrive(billing, :normal, at(0s))
  _ = desk.connect_waiting(at(0s))
  tickets = [
    desk.arrive(billing, :normal, at(0s)),
    desk.arrive(tech, :normal, at(10s)),
    desk.arrive(Needs { ..billing, language: "es" }, :normal, at(20s)),
    desk.arrive(billing, :normal, at(30s)),
    desk.arrive(billing, :high, at(40s)),
  ]

  Standings { places, loads } = Standings.new(desk, RecentChats.new(), at(60s))
  expect places.size == 5
  expect tickets.map(ticket => places[ticket].position) == [2, 1, 1, 3, 1]
  expect tickets.map(ticket => places[ticket].bar) == [3, 4, 4, 4, 5]
  expect loads[agent] == Load { availability: :full, chats: 1, limit: 1, waiting: 4 }
}

test "an estimate allows for the other lines that an agent serves" {
  var desk = new_desk(), recent = RecentChats.new()
  recent.add("billing", 44s)
  _ = desk.sign_in(profile(level: 5), at(0s))
  _ = desk.arrive(billing, :normal, at(0s))
  _ = desk.connect_waiting(at(0s))
  other = desk.arrive(tech, :normal, at(0s))
  ticket = desk.arrive(billing, :normal, at(0s))
  expect Standings.new(desk, recent, at(0s)).places[ticket].estimate == 2m

  _ = desk.end_call(other, at(0s))
  expect Standings.new(desk, recent, at(0s)).places[ticket].estimate == 1m
}

// Ann's one seat is taken, and a chat with its breather takes a minute.
fn busy_desk() -> (Desk, RecentChats) {
  var desk = new_desk(), recent = RecentChats.new()
  recent.add("billing", 45s)
  _ = desk.sign_in(profile(level: 5), at(0s))
  _ = desk.arrive(billing, :normal, at(0s))
  _ = desk.connect_waiting(at(0s))
  (desk, recent)
}

test "a customer who is next isn't told to wait for the fifty behind them in another line" {
  var (desk, recent) = busy_desk()
  first = desk.arrive(billing, :normal, at(0s))
  for _ in 0..50 { _ = desk.arrive(tech, :normal, at(0s)) }
  expect Standings.new(desk, recent, at(0s)).places[first].estimate == 1m

  urgent = desk.arrive(billing, :high, at(0s))
  expect Standings.new(desk, recent, at(0s)).places[urgent].estimate == 1m
}

test "a customer isn't promised the seat that fifty in another line are ahead of them for" {
  var (desk, recent) = busy_desk()
  for _ in 0..50 { _ = desk.arrive(tech, :normal, at(0s)) }
  last = desk.arrive(billing, :normal, at(0s))
  _ = desk.end_call(Ticket(1), at(0s))
  expect Standings.new(desk, recent, at(0s)).places[last].estimate == 50m
}

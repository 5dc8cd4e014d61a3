import ./samples { at, billing, new_desk, profile, tech }

fn Desk.connect(edit self, elapsed: Duration) -> List<(Ticket, AgentId)> {
  @connect_waiting(at(elapsed)).map(call => (call.ticket, call.chat?.agent else panic("no chat")))
}

test "a customer holds out for an expert, and then settles" {
  var desk = new_desk()
  agent = desk.sign_in(profile(level: 3), at(0s))
  ticket = desk.arrive(billing, :normal, at(0s))
  expect desk.connect(59s) == []
  expect desk.connect(60s) == [(ticket, agent)]
}

test "calls go by priority and then by arrival, even in a tie, up to the agent's limit" {
  var desk = new_desk()
  first = desk.arrive(tech, :normal, at(0s))
  _ = desk.arrive(billing, :normal, at(0s))
  urgent = desk.arrive(billing, :high, at(1s))
  agent = desk.sign_in(profile(level: 5, limit: 2), at(1s))
  expect desk.connect(1s) == [(urgent, agent), (first, agent)]
  expect desk.connect(1000h) == []
}

test "a call in a language that nobody speaks waits without holding up the others" {
  var desk = new_desk()
  agent = desk.sign_in(profile(level: 5, limit: 2), at(0s))
  _ = desk.arrive(Needs { ..billing, language: "es" }, :high, at(0s))
  ticket = desk.arrive(billing, :normal, at(1s))
  expect desk.connect(1000h) == [(ticket, agent)]
}

test "the best agent has the topic, then the language, then fewer chats, then the oldest turn" {
  var desk = new_desk()
  weak = desk.sign_in(profile(level: 4, english: 5), at(0s))
  early = desk.sign_in(profile(level: 5, limit: 2), at(1s))
  late = desk.sign_in(profile(level: 5, limit: 2), at(2s))
  fluent = desk.sign_in(profile(level: 5, limit: 2, english: 4), at(3s))
  for turn, agent in [fluent, fluent, early, late, early, late, weak] {
    ticket = desk.arrive(billing, :normal, at(1m * (turn + 1)))
    expect desk.connect(1m * (turn + 1) + 30s) == [(ticket, agent)]
  }
}

test "a call ends only once, and frees its seat" {
  var desk = new_desk()
  agent = desk.sign_in(profile(level: 5), at(0s))
  first = desk.arrive(billing, :normal, at(0s))
  second = desk.arrive(billing, :normal, at(0s))
  expect desk.connect(0s) == [(first, agent)]
  expect desk.end_call(first, at(1m))?.ticket == first
  expect desk.end_call(first, at(1m)) is none
  expect desk.connect(1h) == [(second, agent)]
}

test "a dropped customer is ahead of later ones, and doesn't hold out all over again" {
  var desk = new_desk()
  expert = desk.sign_in(profile(level: 5), at(0s))
  first = desk.arrive(billing, :normal, at(0s))
  _ = desk.arrive(billing, :normal, at(10s))
  expect desk.connect(10s) == [(first, expert)]

  expect desk.sign_out(expert) == [first]
  expect desk.sign_out(expert) == []
  expect desk.calls[0].arrived == at(0s)

  relief = desk.sign_in(profile(level: 4), at(45s))
  expect desk.connect(45s) == [(first, relief)]
}

test "a breather covers all of an agent's seats, and starts again after each chat" {
  var desk = new_desk()
  agent = desk.sign_in(profile(level: 5, limit: 3), at(0s))
  first = desk.arrive(billing, :normal, at(0s))
  second = desk.arrive(billing, :normal, at(0s))
  _ = desk.connect(0s)
  _ = desk.end_call(first, at(10s))
  third = desk.arrive(billing, :normal, at(10s))
  expect desk.connect(10s) == []

  _ = desk.end_call(second, at(20s))
  expect desk.connect(35s - 1us) == []
  expect desk.connect(35s) == [(third, agent)]
}

import random { Rng }
import /test/draws { draw }
import ./desk { ChatLimit, Profile }
import ./policy { Needs, Policy }
import ./samples { Few, Levels, at, billing, home, new_desk, profile, tech }

test "a position counts only the waiting calls with the same needs, and high priority is first" {
  var desk = new_desk()
  agent = desk.sign_in(profile(level: 5), at(0s))
  _ = desk.arrive(billing, :normal, at(0s), home)
  _ = desk.connect_waiting(at(0s))
  tickets = [
    desk.arrive(billing, :normal, at(0s), home),
    desk.arrive(tech, :normal, at(10s), home),
    desk.arrive(Needs { ..billing, language: "es" }, :normal, at(20s), home),
    desk.arrive(billing, :normal, at(30s), home),
    desk.arrive(billing, :high, at(40s), home),
  ]

  Standings { places, loads } = Standings.new(desk, RecentChats.new(), at(60s))
  expect places.size == 5
  expect tickets.map(ticket => places[ticket].position) == [2, 1, 1, 3, 1]
  expect tickets.map(ticket => places[ticket].bar) == [3, 4, 4, 4, 5]
  expect loads[agent] == Load { availability: :full, chats: 1, limit: 1, waiting: 4 }
}

// Ann's one seat is taken, and by default a chat with its breather takes a minute.
fn busy_desk(chat_length: Duration = 45s) -> (Desk, RecentChats) {
  var desk = new_desk(), recent = RecentChats.new()
  recent.add("billing", chat_length)
  _ = desk.sign_in(profile(level: 5), at(0s))
  _ = desk.arrive(billing, :normal, at(0s), home)
  _ = desk.connect_waiting(at(0s))
  (desk, recent)
}

test "an estimate allows for the other lines that an agent serves" {
  var (desk, recent) = busy_desk(chat_length: 44s)
  other = desk.arrive(tech, :normal, at(0s), home)
  ticket = desk.arrive(billing, :normal, at(0s), home)
  expect Standings.new(desk, recent, at(0s)).places[ticket].estimate == 2m

  _ = desk.end_call(other, at(0s))
  expect Standings.new(desk, recent, at(0s)).places[ticket].estimate == 1m
}

test "a customer who is next isn't told to wait for the fifty behind them in another line" {
  var (desk, recent) = busy_desk()
  first = desk.arrive(billing, :normal, at(0s), home)
  for _ in 0..50 { _ = desk.arrive(tech, :normal, at(0s), home) }
  expect Standings.new(desk, recent, at(0s)).places[first].estimate == 1m

  urgent = desk.arrive(billing, :high, at(0s), home)
  expect Standings.new(desk, recent, at(0s)).places[urgent].estimate == 1m
}

test "a customer isn't promised the seat that fifty in another line are ahead of them for" {
  var (desk, recent) = busy_desk()
  for _ in 0..50 { _ = desk.arrive(tech, :normal, at(0s), home) }
  last = desk.arrive(billing, :normal, at(0s), home)
  desk.attend(Ticket(1))
  _ = desk.end_call(Ticket(1), at(0s))

  // Ann's breather is rounded up, and fifty chats follow it.
  expect Standings.new(desk, recent, at(0s)).places[last].estimate == 20s + 50m
}

test "those ahead in another line are shared among all of that line's agents" {
  var (desk, recent) = busy_desk()
  for number in 0..49 { _ = desk.sign_in(agent_with(:second(5), 1, number), at(0s)) }
  for _ in 0..49 + 50 { _ = desk.arrive(tech, :normal, at(0s), home) }
  _ = desk.connect_waiting(at(0s))

  // Ann's chat is the oldest of fifty, so she's about to rest. Then she takes one of those ahead.
  last = desk.arrive(billing, :normal, at(0s), home)
  expect Standings.new(desk, recent, at(0s)).places[last].estimate == 80s
}

type Event =
  | arrive(is_tech: Bool, priority: Priority, callers: Few)
  | sign_in(topics: Levels, extra_seats: Few)
  | end_first_call(is_attended: Bool)
  | pause_first_agent
  | wait(tens_of_seconds: Few)
  | round

// An agent who speaks English, and has these levels in billing and in tech.
fn agent_with(topics: Levels, limit: ChatLimit, number: Int) -> Profile {
  var agent = profile(level: 5, limit, name: "agent{number}")
  agent.skills.topics = topics.named("billing", "tech")
  agent
}

// An agent who has just billing, just tech or both.
fn draw_agent(edit rng: Rng, levels: (Level, Level), max_limit: ChatLimit, number: Int) -> Profile {
  limit = rng.between(1, max_limit)
  choices: List<Levels> = [:first(levels.0), :second(levels.1), :both(levels.0, levels.1)]
  agent_with(draw(edit rng, choices), limit, number)
}

fn desk_after(events: [Event]) -> (Desk, MonotonicTime) {
  var desk = new_desk(), now = at(0s)
  for number, event in events {
    match event {
      :arrive(is_tech, priority, callers) => for _ in 0..callers {
        _ = desk.arrive(if is_tech { tech } else { billing }, priority, now, home)
      }
      :sign_in(topics, extra_seats) =>
        _ = desk.sign_in(agent_with(topics, 1 + extra_seats, number), now)
      :end_first_call(is_attended) => if copy desk.calls.first() is some(call) {
        if is_attended and not call.is_waiting() { desk.attend(call.ticket) }
        _ = desk.end_call(call.ticket, now)
      }
      :pause_first_agent => if desk.agents.keys().first() is some(id) { desk.set_paused(id, true) }
      :wait(tens_of_seconds) => now += 10s * tens_of_seconds
      :round => _ = desk.connect_waiting(now)
    }
  }

  (desk, now)
}

fn estimates_after(events: [Event]) -> Map<Ticket, Duration?> {
  (desk, now) = desk_after(events)
  var recent = RecentChats.new()
  recent.add("billing", 10m)
  Map.of_pairs(Standings.new(desk, recent, now).places.map((ticket, it) => (ticket, it.estimate)))
}

test "those who are behind a customer don't change their estimate" (
  events: List<Event>,
  is_tech: Bool,
  priority: Priority,
) {
  (desk, _) = desk_after(events)
  before = estimates_after(events)
  after = estimates_after(events + [:arrive(is_tech, priority, 3)])
  for call in desk.calls {
    if call.is_waiting() and (call.priority is :high or priority is :normal) {
      expect after[call.ticket] == before[call.ticket]
    }
  }
}

test "lines that have the same experts get the estimates that one line would" (
  events: List<Event>,
) {
  two_lines: List<Event> = events.map(event => match event {
    :sign_in(_, extra_seats) => :sign_in(:both(5, 5), extra_seats)
    else => event
  })

  one_line: List<Event> = two_lines.map(event => match event {
    :arrive(_, priority, callers) => :arrive(false, priority, callers)
    else => event
  })

  expect estimates_after(two_lines) == estimates_after(one_line)
}

// Runs the desk until it has answered all that it can, and returns when each chat started.
fn real_waits(take desk: Desk, lengths: Map<Text, Duration>) -> Map<Ticket, Duration> {
  var waits = Map<Ticket, Duration>(), elapsed = 0s
  loop {
    now = at(elapsed)
    for call in copy desk.calls {
      if call.chat is some(chat) and now - chat.started == lengths[call.needs.topic] {
        desk.attend(call.ticket)
        _ = desk.end_call(call.ticket, now)
      }
    }

    for call in desk.connect_waiting(now) { waits[call.ticket] = elapsed }
    if desk.agents.all((_, agent) => agent.chat_count == 0 and agent.is_free(now)) { return waits }
    elapsed += 10s
  }
}

// An estimate is exact only if nobody holds out, no two agents are equally good, and a breather
// holds up just one seat.
test "if each chat takes its topic's usual time, everyone waits as long as they were told" (
  seed: u64,
) {
  var rng = random.new(seed), recent = RecentChats.new()
  lengths = Map.of([billing, tech], needs => (needs.topic, 10s * rng.between(1, 9)))
  for topic, length in lengths { recent.add(topic, length) }

  (breather, most_seats) = each((20s, 1), (0s, 3))
  var desk = Desk.new(Policy { step: 0s, language_level: 3, breather })
  for level in 1..=rng.between(1, 5) {
    _ = desk.sign_in(draw_agent(edit rng, (level, 6 - level), most_seats, number: level), at(0s))
  }

  for _ in 0..30 {
    needs = if rng.chance(0.3) { billing } else { tech }
    _ = desk.arrive(needs, if rng.chance(0.2) { :high } else { :normal }, at(0s), home)
  }

  told = Standings.new(desk, recent, at(0s)).places
    .filter_map((ticket, place) => (ticket, try place.estimate))
  expect Map.of_pairs(told) == real_waits(desk, lengths)
}

// Agents with one or two topics and one or two languages, and more calls than they can take.
fn draw_busy_desk(edit rng: Rng) -> Desk {
  var desk = Desk.new(Policy { step: 0s, language_level: 3, breather: 15s * rng.below(2) })
  for number in 0..rng.between(2, 6) {
    level: Level = rng.between(1, 5)
    var agent = draw_agent(edit rng, (level, level), max_limit: 5, number)
    agent.skills.languages = Map.of_pairs([("en", rng.between(2, 5)), ("es", rng.between(1, 3))])
    _ = desk.sign_in(agent, at(0s))
  }

  for second in 0..40 {
    topic = if rng.chance(0.5) { "billing" } else { "tech" }
    needs = Needs { topic, language: if rng.chance(0.7) { "en" } else { "es" } }
    _ = desk.arrive(needs, if rng.chance(0.1) { :high } else { :normal }, at(1s * second), home)
    _ = desk.connect_waiting(at(1s * second))
  }

  desk
}

test "an agent's chats change no estimate before that of the first call that they suit" (
  seed: u64,
) {
  var rng = random.new(seed), recent = RecentChats.new()
  for topic in ["billing", "tech"] { recent.add(topic, 1m * rng.between(1, 60)) }
  desk = draw_busy_desk(edit rng)
  line = desk.calls.filter(call => call.is_waiting()).sorted_by(call => call.priority is :normal)
  before = Standings.new(desk, recent, at(1m)).places
  for id, agent in desk.agents {
    var changed = copy desk
    for call in desk.calls {
      if call.is_with(id) and rng.chance(0.7) {
        if rng.chance(0.5) { changed.attend(call.ticket) }
        _ = changed.end_call(call.ticket, at(1m))
      }
    }

    after = Standings.new(changed, recent, at(1m)).places
    for call in line {
      if desk.policy.accepts(agent.profile.skills, call.needs, 1h) { break }
      expect after[call.ticket].estimate == before[call.ticket].estimate
    }
  }
}

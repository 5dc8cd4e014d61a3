import ./model { Model }
import ./policy { Level }
import ./samples { Few, Levels, at, billing, home, new_desk, profile, tech }

fn Desk.connect(edit self, elapsed: Duration) -> List<(Ticket, AgentId)> {
  @connect_waiting(at(elapsed)).map(call => (call.ticket, call.chat?.agent else panic("no chat")))
}

test "a customer holds out for an expert, and then settles" {
  var desk = new_desk()
  agent = desk.sign_in(profile(level: 3), at(0s))
  ticket = desk.arrive(billing, :normal, at(0s), home)
  expect desk.connect(59s) == []
  expect desk.connect(60s) == [(ticket, agent)]
}

test "calls go by priority and then by arrival, even in a tie, up to the agent's limit" {
  var desk = new_desk()
  first = desk.arrive(tech, :normal, at(0s), home)
  _ = desk.arrive(billing, :normal, at(0s), home)
  urgent = desk.arrive(billing, :high, at(1s), home)
  agent = desk.sign_in(profile(level: 5, limit: 2), at(1s))
  expect desk.connect(1s) == [(urgent, agent), (first, agent)]
  expect desk.connect(1000h) == []
}

test "a high-priority call that's holding out doesn't keep a lesser agent from an earlier one" {
  var desk = new_desk()
  earlier = desk.arrive(billing, :normal, at(0s), home)
  urgent = desk.arrive(billing, :high, at(30s), home)
  agent = desk.sign_in(profile(level: 4, limit: 2), at(30s))
  expect desk.connect(30s) == [(earlier, agent)]
  _ = desk.arrive(billing, :normal, at(30s), home)
  expect desk.connect(60s) == [(urgent, agent)]
}

test "a call in a language that nobody speaks waits without holding up the others" {
  var desk = new_desk()
  agent = desk.sign_in(profile(level: 5, limit: 2), at(0s))
  _ = desk.arrive(Needs { ..billing, language: "es" }, :high, at(0s), home)
  ticket = desk.arrive(billing, :normal, at(1s), home)
  expect desk.connect(1000h) == [(ticket, agent)]
}

test "the best agent has the topic, then the language, then fewer chats, then the oldest turn" {
  var desk = new_desk()
  weak = desk.sign_in(profile(level: 4, english: 5, name: "weak"), at(0s))
  early = desk.sign_in(profile(level: 5, limit: 2, name: "early"), at(1s))
  late = desk.sign_in(profile(level: 5, limit: 2, name: "late"), at(2s))
  fluent = desk.sign_in(profile(level: 5, limit: 2, english: 4, name: "fluent"), at(3s))
  for turn, agent in [fluent, fluent, early, late, early, late, weak] {
    ticket = desk.arrive(billing, :normal, at(1m * (turn + 1)), home)
    expect desk.connect(1m * (turn + 1) + 30s) == [(ticket, agent)]
  }
}

test "a call ends only once, and frees its seat" {
  var desk = new_desk()
  agent = desk.sign_in(profile(level: 5), at(0s))
  first = desk.arrive(billing, :normal, at(0s), home)
  second = desk.arrive(billing, :normal, at(0s), home)
  expect desk.connect(0s) == [(first, agent)]
  expect desk.end_call(first, at(1m))?.ticket == first
  expect desk.end_call(first, at(1m)) is none
  expect desk.connect(1h) == [(second, agent)]
}

test "a dropped customer is ahead of later ones, and doesn't hold out all over again" {
  var desk = new_desk()
  expert = desk.sign_in(profile(level: 5), at(0s))
  first = desk.arrive(billing, :normal, at(0s), home)
  _ = desk.arrive(billing, :normal, at(10s), home)
  expect desk.connect(10s) == [(first, expert)]

  expect desk.sign_out(expert) == [first]
  expect desk.sign_out(expert) == []
  expect desk.calls[0].arrived == at(0s)

  relief = desk.sign_in(profile(level: 4), at(45s))
  expect desk.connect(45s) == [(first, relief)]
}

test "a breather covers all of an agent's seats, and starts again after each chat" {
  var desk = new_desk()
  agent = desk.sign_in(profile(level: 5, limit: 3), at(0s))
  first = desk.arrive(billing, :normal, at(0s), home)
  second = desk.arrive(billing, :normal, at(0s), home)
  for (ticket, _) in desk.connect(0s) { desk.attend(ticket) }
  _ = desk.end_call(first, at(10s))
  third = desk.arrive(billing, :normal, at(10s), home)
  expect desk.connect(10s) == []

  _ = desk.end_call(second, at(20s))
  expect desk.connect(35s - 1us) == []
  expect desk.connect(35s) == [(third, agent)]
}

test "neither a pause nor a chat that ends out of order cuts a breather short" {
  var desk = new_desk()
  agent = desk.sign_in(profile(level: 5, limit: 2), at(0s))
  tickets = List.filled_by(3, _ => desk.arrive(billing, :normal, at(0s), home))
  for (ticket, _) in desk.connect(0s) { desk.attend(ticket) }
  _ = desk.end_call(tickets[0], at(20s))
  _ = desk.end_call(tickets[1], at(10s))
  for is_paused in [true, false] { desk.set_paused(agent, is_paused) }
  expect desk.connect(35s - 1us) == []
  expect desk.connect(35s) == [(tickets[2], agent)]
}

test "a transferred customer is behind earlier ones in the new line, and ahead of later ones" {
  var desk = new_desk(), biller = profile(level: 5)
  biller.skills.topics.swap_remove("tech")
  ann = desk.sign_in(biller, at(0s))
  tickets = [tech, billing, tech].map(needs => desk.arrive(needs, :normal, at(0s), home))
  expect desk.connect(0s) == [(tickets[1], ann)]

  desk.transfer(tickets[1], "tech", at(30s))
  bob = desk.sign_in(profile(level: 4, limit: 3, name: "bob"), at(30s))
  expect desk.connect(30s) == tickets.map(ticket => (ticket, bob))
}

test "an agent rests after a transfer, even without speaking, and can then get the same call" {
  var desk = new_desk()
  agent = desk.sign_in(profile(level: 5), at(0s))
  ticket = desk.arrive(billing, :normal, at(0s), home)
  _ = desk.connect(0s)
  desk.transfer(ticket, "tech", at(12s))
  expect desk.connect(27s - 1us) == []
  expect desk.connect(27s) == [(ticket, agent)]
}

test "a limit can come down to the chats that an agent has, and no further" {
  var desk = new_desk()
  agent = desk.sign_in(profile(level: 5, limit: 4), at(0s))
  for _ in 0..2 { _ = desk.arrive(billing, :normal, at(0s), home) }
  _ = desk.connect(0s)
  expect not desk.set_limit(agent, 1)
  expect desk.agents[agent].profile.limit == 4

  expect desk.set_limit(agent, 2)
  tickets = List.filled_by(2, _ => desk.arrive(billing, :normal, at(0s), home))
  expect desk.connect(1h) == []
  expect desk.set_limit(agent, 3)
  expect desk.connect(1h) == [(tickets[0], agent)]
}

// A `pick` chooses any of the calls or agents at the desk, or the latest, even if it has left.
type Step =
  | arrive(is_tech: Bool, is_spanish: Bool, priority: Priority, callers: Few)
  | sign_in(limit: ChatLimit, topics: Levels, languages: Levels)
  | speak(pick: u8)
  | end_call(pick: u8, is_by_agent: Bool)
  | transfer(pick: u8)
  | sign_out(pick: u8)
  | set_paused(pick: u8, is_paused: Bool)
  | set_limit(pick: u8, extra_seats: Few)
  | wait(tens_of_seconds: Few)
  | round

fn one_of(numbers: [Int], pick: u8) -> Int { numbers[Int(pick) % numbers.size] }

fn take_step(edit desk: Desk, edit model: Model, step: Step) {
  now = at(model.now)
  tickets = model.calls.map(call => call.ticket) + [model.last_ticket]
  ids = model.agents.map(agent => agent.id) + [model.last_id]
  match step {
    :arrive(is_tech, is_spanish, priority, callers) => for _ in 0..callers {
      topic = if is_tech { "tech" } else { "billing" }
      needs = Needs { topic, language: if is_spanish { "es" } else { "en" } }
      expect Int(desk.arrive(needs, priority, now, home)) == model.arrive(needs, priority is :high)
    }
    :sign_in(limit, topics, languages) => {
      skills = Skills {
        topics: topics.named("billing", "tech"),
        languages: languages.named("en", "es"),
      }

      agent = Profile { name: "agent{model.last_id}", limit, skills }
      expect Int(desk.sign_in(agent, now)) == model.sign_in(agent)
    }
    :speak(pick) => {
      ticket = one_of(tickets, pick)
      if desk.agent_of(Ticket(ticket)) is some(id) {
        desk.attend(Ticket(ticket))
        model.spoken_in.add((ticket, Int(id)))
      }
    }
    :end_call(pick, is_by_agent) => {
      ticket = one_of(tickets, pick)
      if is_by_agent and desk.agent_of(Ticket(ticket)) is not none { desk.attend(Ticket(ticket)) }
      expect desk.end_call(Ticket(ticket), now).map(call => Int(call.ticket))
        == model.end_call(ticket, is_by_agent)?.ticket
    }
    :transfer(pick) => {
      ticket = one_of(tickets, pick)
      if model.calls.first_where(call => call.ticket == ticket and call.agent is not none)
          is some(call) {
        topic = if call.needs.topic == "tech" { "billing" } else { "tech" }
        desk.transfer(Ticket(ticket), topic, now)
        model.transfer(ticket, topic)
      }
    }
    :sign_out(pick) => {
      id = one_of(ids, pick)
      expect desk.sign_out(AgentId(id)).map(ticket => Int(ticket)) == model.sign_out(id)
    }
    :set_paused(pick, is_paused) => {
      id = one_of(ids, pick)
      if desk.agents.has(AgentId(id)) { desk.set_paused(AgentId(id), is_paused) }
      model.set_paused(id, is_paused)
    }
    :set_limit(pick, extra_seats) => {
      (id, limit) = (one_of(ids, pick), 1 + extra_seats)
      if desk.agents.has(AgentId(id)) {
        expect desk.set_limit(AgentId(id), limit) == model.set_limit(id, limit)
      }
    }
    :wait(tens_of_seconds) => model.now += 10s * tens_of_seconds
    :round => {
      pairs = desk.connect(model.now).map(((ticket, id)) => (Int(ticket), Int(id)))
      expect pairs
        == model.hold_round(Map.of_pairs(pairs)).filter_map(call => (call.ticket, try call.agent))
    }
  }

  expect desk.calls.map(
    call => (Int(call.ticket), call.arrived, call.chat.map(chat => Int(chat.agent)))
  ) == model.calls.map(call => (call.ticket, at(call.arrived), call.agent))
}

test "the desk agrees with a plain model" (
  step_length: Few,
  language_level: Level,
  breather: Few,
  steps: List<Step>,
) {
  policy = Policy { step: 15s * step_length, language_level, breather: 15s * breather }
  var desk = Desk.new(policy), model = Model { policy }

  // Going through the steps three times makes for a busier desk.
  for _ in 0..3 {
    for step in steps + [:round] { take_step(edit desk, edit model, step) }
  }
}

import ./policy { Level }
import ./samples { at, billing, new_desk, profile, tech }

fn Desk.connect(edit self, elapsed: Duration) -> List<(Ticket, AgentId)> {
  @connect_waiting(at(elapsed)).map(call => (call.ticket, call.chat?.agent else panic("no chat")))
}

test "a customer holds out for an expert, and then settles" {
  var desk = new_desk()
  agent = desk.sign_in(profile(level: 3), at(0s))
  ticket = desk.arrive(billing, :normal, at(0s))
  expect desk.connect(59s) == []
  expect desk.connect(60s) == [(ticket, agent)]
}

test "calls go by priority and then by arrival, even in a tie, up to the agent's limit" {
  var desk = new_desk()
  first = desk.arrive(tech, :normal, at(0s))
  _ = desk.arrive(billing, :normal, at(0s))
  urgent = desk.arrive(billing, :high, at(1s))
  agent = desk.sign_in(profile(level: 5, limit: 2), at(1s))
  expect desk.connect(1s) == [(urgent, agent), (first, agent)]
  expect desk.connect(1000h) == []
}

test "a high-priority call that's holding out doesn't keep a lesser agent from an earlier one" {
  var desk = new_desk()
  earlier = desk.arrive(billing, :normal, at(0s))
  urgent = desk.arrive(billing, :high, at(30s))
  agent = desk.sign_in(profile(level: 4, limit: 2), at(30s))
  expect desk.connect(30s) == [(earlier, agent)]
  _ = desk.arrive(billing, :normal, at(30s))
  expect desk.connect(60s) == [(urgent, agent)]
}

test "a call in a language that nobody speaks waits without holding up the others" {
  var desk = new_desk()
  agent = desk.sign_in(profile(level: 5, limit: 2), at(0s))
  _ = desk.arrive(Needs { ..billing, language: "es" }, :high, at(0s))
  ticket = desk.arrive(billing, :normal, at(1s))
  expect desk.connect(1000h) == [(ticket, agent)]
}

test "the best agent has the topic, then the language, then fewer chats, then the oldest turn" {
  var desk = new_desk()
  weak = desk.sign_in(profile(level: 4, english: 5, name: "weak"), at(0s))
  early = desk.sign_in(profile(level: 5, limit: 2, name: "early"), at(1s))
  late = desk.sign_in(profile(level: 5, limit: 2, name: "late"), at(2s))
  fluent = desk.sign_in(profile(level: 5, limit: 2, english: 4, name: "fluent"), at(3s))
  for turn, agent in [fluent, fluent, early, late, early, late, weak] {
    ticket = desk.arrive(billing, :normal, at(1m * (turn + 1)))
    expect desk.connect(1m * (turn + 1) + 30s) == [(ticket, agent)]
  }
}

test "a call ends only once, and frees its seat" {
  var desk = new_desk()
  agent = desk.sign_in(profile(level: 5), at(0s))
  first = desk.arrive(billing, :normal, at(0s))
  second = desk.arrive(billing, :normal, at(0s))
  expect desk.connect(0s) == [(first, agent)]
  expect desk.end_call(first, at(1m))?.ticket == first
  expect desk.end_call(first, at(1m)) is none
  expect desk.connect(1h) == [(second, agent)]
}

test "a dropped customer is ahead of later ones, and doesn't hold out all over again" {
  var desk = new_desk()
  expert = desk.sign_in(profile(level: 5), at(0s))
  first = desk.arrive(billing, :normal, at(0s))
  _ = desk.arrive(billing, :normal, at(10s))
  expect desk.connect(10s) == [(first, expert)]

  expect desk.sign_out(expert) == [first]
  expect desk.sign_out(expert) == []
  expect desk.calls[0].arrived == at(0s)

  relief = desk.sign_in(profile(level: 4), at(45s))
  expect desk.connect(45s) == [(first, relief)]
}

test "a breather covers all of an agent's seats, and starts again after each chat" {
  var desk = new_desk()
  agent = desk.sign_in(profile(level: 5, limit: 3), at(0s))
  first = desk.arrive(billing, :normal, at(0s))
  second = desk.arrive(billing, :normal, at(0s))
  _ = desk.connect(0s)
  _ = desk.end_call(first, at(10s))
  third = desk.arrive(billing, :normal, at(10s))
  expect desk.connect(10s) == []

  _ = desk.end_call(second, at(20s))
  expect desk.connect(35s - 1us) == []
  expect desk.connect(35s) == [(third, agent)]
}

test "neither a pause nor a chat that ends out of order cuts a breather short" {
  var desk = new_desk()
  agent = desk.sign_in(profile(level: 5, limit: 2), at(0s))
  tickets = List.filled_by(3, _ => desk.arrive(billing, :normal, at(0s)))
  _ = desk.connect(0s)
  _ = desk.end_call(tickets[0], at(20s))
  _ = desk.end_call(tickets[1], at(10s))
  for is_paused in [true, false] { desk.set_paused(agent, is_paused) }
  expect desk.connect(35s - 1us) == []
  expect desk.connect(35s) == [(tickets[2], agent)]
}

// A slow, plain desk, which counts time in seconds. Agents and tickets are numbered from 1.
data ModelCall { ticket: Int, needs: Needs, is_urgent: Bool, arrived: Int, agent: Int? = none }
data ModelAgent { id: Int, profile: Profile, rests_until: Int = 0, is_paused: Bool = false }
data Model { calls: List<ModelCall> = [], agents: List<ModelAgent> = [], now: Int = 0 }

// The agents who could take this call now, each with their level in its topic.
fn Model.candidates(self, call: ModelCall) -> Map<Int, Int> {
  bar = max(5 - (@now - call.arrived) / 30, 1)
  var levels = Map<Int, Int>()
  for agent in @agents {
    if agent.is_paused or @now < agent.rests_until { continue }
    if @calls.count(other => other.agent == agent.id) == agent.profile.limit { continue }
    if (agent.profile.skills.languages.get(call.needs.language) else 0) < 3 { continue }
    level = agent.profile.skills.topics.get(call.needs.topic) else continue
    if level >= bar { levels[agent.id] = level }
  }

  levels
}

// Expects that each call in turn got one of the most expert agents left, if there was any.
fn Model.follow_round(edit self, connected: [(Ticket, AgentId)]) {
  var rest = connected
  for at in List.filled_by(@calls.size, i => i).sorted_by(i => not @calls[i].is_urgent) {
    if @calls[at].agent is not none { continue }
    levels = @candidates(@calls[at])
    if levels.is_empty() { continue }
    (ticket, agent) = rest.first() else panic("a call was left waiting")
    expect Int(ticket) == @calls[at].ticket
    expect levels.get(Int(agent)) == levels.values().max()
    @calls[at].agent = Int(agent)
    rest = rest[1..]
  }

  expect rest.is_empty()
}

type Few = Int where 1 <= it <= 4

type Step =
  | arrive(is_tech: Bool, is_spanish: Bool, priority: Priority)
  | sign_in(limit: Few, billing: Level, tech: Level, english: Level, spanish: Level)
  | hang_up(ticket: Few)
  | sign_out(agent: Few)
  | set_paused(agent: Few, is_paused: Bool)
  | wait(quarter_minutes: Few)
  | round

fn take_step(edit desk: Desk, edit model: Model, step: Step) {
  now = at(1s * model.now)
  match step {
    :arrive(is_tech, is_spanish, priority) => {
      topic = if is_tech { "tech" } else { "billing" }
      needs = Needs { topic, language: if is_spanish { "es" } else { "en" } }
      ticket = Int(desk.arrive(needs, priority, now))
      model.calls.push(ModelCall {
        ticket,
        needs,
        is_urgent: priority is :high,
        arrived: model.now,
      })
    }
    :sign_in(limit, billing_level, tech_level, english, spanish) => {
      skills = Skills {
        topics: Map.of_pairs([("billing", billing_level), ("tech", tech_level)]),
        languages: Map.of_pairs([("en", english), ("es", spanish)]),
      }

      agent = Profile { name: "agent{desk.sign_ins}", limit, skills }
      model.agents.push(ModelAgent { id: Int(desk.sign_in(agent, now)), profile: agent })
    }
    :hang_up(ticket) => {
      _ = desk.end_call(Ticket(ticket), now)
      call = model.calls.remove(model.calls.find_where(other => other.ticket == ticket) else return)
      for edit agent in model.agents {
        if call.agent == agent.id { agent.rests_until = model.now + 15 }
      }
    }
    :sign_out(id) => {
      _ = desk.sign_out(AgentId(id))
      model.agents.retain(agent => agent.id != id)
      for edit call in model.calls {
        if call.agent == id { call.agent = none }
      }
    }
    :set_paused(id, is_paused) => {
      edit agent = model.agents.first_where(other => other.id == id) else return
      agent.is_paused = is_paused
      desk.set_paused(AgentId(id), is_paused)
    }
    :wait(quarter_minutes) => model.now += 15 * quarter_minutes
    :round => model.follow_round(desk.connect(1s * model.now))
  }
}

test "the desk agrees with a plain model" (steps: List<Step>) {
  var desk = new_desk(), model = Model {}

  // Going through the steps three times makes for a busier desk.
  for _ in 0..3 {
    for step in steps + [:round] { take_step(edit desk, edit model, step) }
  }
}

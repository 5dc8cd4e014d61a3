// A slow, plain desk, written from SPEC.md and NOTES.md. It calls none of the real desk's code.
import ./desk { ChatLimit, Profile }
import ./policy { Needs, Policy }

pub data ModelCall {
  ticket: Int,
  needs: Needs,
  is_urgent: Bool,
  arrived: Duration,
  agent: Int? = none,
  connected: Duration = 0s,
}

pub data ModelAgent { id: Int, profile: Profile, last_turn: Duration, is_paused: Bool = false }

// Times count from the start of the test. Tickets and sign-ins are numbered from 1.
pub data Model {
  policy: Policy,
  now: Duration = 0s,
  calls: List<ModelCall> = [],
  agents: List<ModelAgent> = [],
  last_chat_ended: Map<Text, Duration> = Map(),  // This goes by the agent's name.
  spoken_in: Set<(Int, Int)> = Set(),  // Each is a ticket, and a sign-in that said something to it.
  chat_lengths: List<(Text, Duration)> = [],  // The chats that estimates go by, with their topics.
  behind: Set<Int> = Set(),  // The sign-ins that are behind in reading.
  last_ticket: Int = 0,
  last_id: Int = 0,
}

pub fn Model.arrive(edit self, needs: Needs, is_urgent: Bool) -> Int {
  @last_ticket += 1
  @calls.push(ModelCall { ticket: @last_ticket, needs, is_urgent, arrived: @now })
  @last_ticket
}

pub fn Model.sign_in(edit self, profile: Profile) -> Int {
  @last_id += 1
  @agents.push(ModelAgent { id: @last_id, profile, last_turn: @now })
  @last_id
}

pub fn Model.end_call(edit self, ticket: Int, is_by_agent: Bool = false) -> ModelCall? {
  call = @calls.remove(try @calls.find_where(other => other.ticket == ticket))
  for agent in @agents {
    if call.agent == agent.id and (is_by_agent or @spoken_in.has((ticket, agent.id))) {
      @last_chat_ended[agent.profile.name] = @now
      @chat_lengths.push((call.needs.topic, @now - call.connected))
    }
  }

  call
}

// The agent ends the chat, and the call comes back to its old place under a new topic.
pub fn Model.transfer(edit self, ticket: Int, topic: Str) {
  call = @end_call(ticket, is_by_agent: true) else panic("there's no such call")
  @spoken_in.retain(((spoken_to, _)) => spoken_to != ticket)
  @calls.push(ModelCall { ..call, needs: Needs { ..call.needs, topic }, agent: none })
  @calls.sort_by(other => other.ticket)
}

// Returns the tickets of the customers who were dropped.
pub fn Model.sign_out(edit self, id: Int) -> List<Int> {
  @agents.retain(agent => agent.id != id)
  var dropped = List<Int>()
  for edit call in @calls {
    if call.agent == id {
      call.agent = none
      dropped.push(call.ticket)
    }
  }

  dropped
}

pub fn Model.set_paused(edit self, id: Int, is_paused: Bool) {
  for edit agent in @agents {
    if agent.id == id { agent.is_paused = is_paused }
  }
}

// Nobody may have more chats than their limit, so this returns false if they would.
pub fn Model.set_limit(edit self, id: Int, limit: ChatLimit) -> Bool {
  if @chat_count(id) > limit { return false }
  for edit agent in @agents {
    if agent.id == id { agent.profile.limit = limit }
  }

  true
}

pub fn Model.is_resting(self, agent: ModelAgent) -> Bool {
  @last_chat_ended.get(agent.profile.name) is some(ended) and @now - ended < @policy.breather
}

pub fn Model.typical_length(self, topic: Str) -> Duration? {
  own = @chat_lengths.filter(chat => chat.0 == topic)
  latest = if own.is_empty() { @chat_lengths.last_items(20) } else { own.last_items(20) }
  if latest.is_empty() { none } else { latest.map(chat => chat.1).sum() / latest.size }
}

pub fn Model.chat_count(self, id: Int) -> Int { @calls.count(call => call.agent == id) }

// The waiting calls, in the order that they're offered to agents.
pub fn Model.line(self) -> List<ModelCall> {
  @calls.filter(call => call.agent is none).sorted_by(call => not call.is_urgent)
}

pub fn Model.bar(self, call: ModelCall) -> Int {
  if @policy.step == 0s { 1 } else { max(5 - (@now - call.arrived) / @policy.step, 1) }
}

// Whether a long enough wait would make this agent good enough.
pub fn Model.suits(self, agent: ModelAgent, needs: Needs) -> Bool {
  skills = agent.profile.skills
  skills.topics.has(needs.topic)
    and (skills.languages.get(needs.language) else 0) >= @policy.language_level
}

// The best of the agents who could take this call now. There can be several, in an exact tie.
fn Model.best_agents(self, call: ModelCall, chat_counts: Map<Int, Int>) -> List<Int> {
  var merits = Map<Int, (Int, Int, Int, Duration)>()
  for agent in @agents {
    chats = chat_counts[agent.id]
    if agent.is_paused or @is_resting(agent) or chats == agent.profile.limit { continue }
    if @behind.has(agent.id) or not @suits(agent, call.needs) { continue }
    level = agent.profile.skills.topics[call.needs.topic]
    fluency = agent.profile.skills.languages[call.needs.language]
    if level >= @bar(call) {
      merits[agent.id] = (level, fluency, -chats, @now - agent.last_turn)
    }
  }

  merits.keys().filter(id => merits.all((_, merit) => merit <= merits[id]))
}

// Gives each call in turn to its best agent, if any, and returns those calls. The rules leave an
// exact tie open, so `chosen` has the agent that the real desk gave each ticket.
pub fn Model.hold_round(edit self, chosen: Map<Int, Int>) -> List<ModelCall> {
  var connected = List<ModelCall>()
  var chat_counts = Map.of(@agents, agent => (agent.id, @chat_count(agent.id)))
  for call in @line() {
    best = @best_agents(call, chat_counts)
    id = best.first_where(each_id => chosen.get(call.ticket) == each_id)
      else best.first()
      else continue
    chat_counts[id] += 1
    connected.push(ModelCall { ..call, agent: id })
    for edit other in @calls {
      if other.ticket == call.ticket { other = ModelCall { ..call, agent: id, connected: @now } }
    }

    for edit agent in @agents {
      if agent.id == id { agent.last_turn = @now }
    }
  }

  connected
}

// The calls and the agents at the desk, and who is connected to whom.
import ./policy { Needs, Policy, Skills }

pub const max_chat_limit = 20

pub type Ticket = distinct Int   // A call's number. Tickets count up from 1 in order of arrival.
pub type AgentId = distinct Int  // Each sign-in gets a new one, even under the same name.
pub type ChatLimit = Int where 1 <= it <= max_chat_limit
pub type Priority = high | normal  // These are in the order that they're served.

// Stands for where a call came from, which is one IPv4 address or one IPv6 /48.
pub type Address = distinct u64

// A chat is attended once its agent speaks in it or ends it. Only then, or if it's transferred,
// does it earn a breather or count toward the estimates.
pub data Chat { agent: AgentId, started: MonotonicTime, is_attended: Bool = false }

pub data Call {
  ticket: Ticket,
  needs: Needs,
  priority: Priority,
  arrived: MonotonicTime,
  address: Address,
  chat: Chat? = none,
  was_answered_before: Bool = false,  // Whether an earlier chat of it was cut off or transferred.
}

pub fn Call.is_waiting(self) -> Bool { @chat is none }

pub fn Call.is_with(self, id: AgentId) -> Bool { @chat is some(chat) and chat.agent == id }

pub fn Call.is_attended(self) -> Bool { @chat is some(chat) and chat.is_attended }

// This call's chat is among those of `calls`, though it may not be attended in both.
pub spec fn Call.has_same_chat_in(self, calls: [Call]) -> Bool {
  any other in calls {
    other.ticket == @ticket
      and other.chat?.agent == @chat?.agent
      and other.chat?.started == @chat?.started
  }
}

// What an agent signs in with. They can change the limit later.
pub data Profile { name: Text, limit: ChatLimit, skills: Skills }

pub data Agent {
  profile: Frozen<Profile>,
  last_turn: MonotonicTime,  // When they were last given a chat, or else when they signed in.
  rests_until: MonotonicTime,
  is_paused: Bool = false,
  is_behind: Bool = false,  // Whether they were behind in reading when this round began.
  chat_count: Int = 0,
}

pub fn Agent.is_free(self, now: MonotonicTime) -> Bool {
  @chat_count < @profile.limit and now >= @rests_until and not @is_paused and not @is_behind
}

// A call keeps its place in `calls` during its chat, so it's still there if its agent drops.
pub type Desk {
  pub readonly policy: Policy,
  pub readonly calls: List<Call> = [],
  pub readonly agents: Map<AgentId, Agent> = Map(),
  breather_ends: Map<Text, MonotonicTime> = Map(),  // By name, so it outlasts a sign-in.
  tickets_issued: Int = 0,
  sign_ins: Int = 0,
}
  // No agent has more chats than their limit.
  claim every id, agent in @agents {
    agent.chat_count == @calls.count(call => call.is_with(id))
      and agent.chat_count <= agent.profile.limit
  }
  // No agent has two sign-ins, which would give them two limits.
  claim every id, agent in @agents {
    every other_id, other in @agents { other_id == id or other.profile.name != agent.profile.name }
  }
  // Every chat is with an agent who is signed in and speaks the customer's language.
  claim every call in @calls {
    if call.chat is some(chat) {
      @agents.get(chat.agent) is some(agent) and @policy.speaks(agent.profile.skills, call.needs)
    }
  }
  // Calls are in order of arrival, and no two have the same ticket.
  claim every j in 0..@calls.size {
    every i in 0..j {
      @calls[i].ticket < @calls[j].ticket and @calls[i].arrived <= @calls[j].arrived
    }
  }
  // Whichever method starts a chat, it leaves no earlier customer like that one waiting.
  claim every method {
    every later in @calls {
      later.is_waiting() or later.has_same_chat_in(old @calls) or every call in @calls {
        if call.is_waiting() and call.needs == later.needs and call.priority == later.priority {
          call.arrived >= later.arrived and call.ticket > later.ticket
        }
      }
    }
  }
  // High priority goes first, and then the earlier call, across all topics and languages.
  claim every method { goes_in_turn(old @calls, self) }
  // Whichever method starts a chat, its agent was free, which rules out a breather, and was good
  // enough for that customer's wait.
  claim every method {
    every call in @calls {
      call.has_same_chat_in(old @calls)
        or if call.chat is some(chat) {
          (old @agents).get(chat.agent) is some(agent)
            and can_take(@policy, agent, call, chat.started)
        }
    }
  }
  // No method changes a call's arrival time, language, priority or address.
  claim every method {
    every call in @calls {
      every was in old @calls {
        if was.ticket == call.ticket {
          (was.arrived, was.priority, was.address) == (call.arrived, call.priority, call.address)
            and was.needs.language == call.needs.language
        }
      }
    }
  }
  // Only a transfer changes its topic.
  claim every method except [transfer] {
    every call in @calls {
      every was in old @calls {
        if was.ticket == call.ticket { was.needs == call.needs }
      }
    }
  }
  // No method cuts a breather short, or changes the policy or an agent's name or skills.
  claim every method {
    @policy == old @policy and every id, agent in @agents {
      if (old @agents).get(id) is some(earlier) {
        agent.rests_until >= earlier.rests_until
          and agent.profile.name == earlier.profile.name
          and identical(agent.profile.skills, earlier.profile.skills)
      }
    }
  }
  // Only set_limit changes anything that an agent signed in with.
  claim every method except [set_limit] {
    every id, agent in @agents {
      if (old @agents).get(id) is some(earlier) { identical(agent.profile, earlier.profile) }
    }
  }
  // A person's breather holds for every sign-in of theirs, and no method forgets or shortens it.
  claim every _, agent in @agents {
    if @breather_ends.get(agent.profile.name) is some(end) { agent.rests_until >= end }
  }
  claim every method {
    every name, was in old @breather_ends { @breather_ends.get(name) is some(end) and end >= was }
  }
  // Only set_paused starts or ends a pause.
  claim every method except [set_paused] {
    every id, agent in @agents {
      if (old @agents).get(id) is some(earlier) { agent.is_paused == earlier.is_paused }
    }
  }
  // Every chat starts unattended, even a dropped customer's next one. Only `attend` changes that.
  claim every method except [attend] {
    every call in @calls {
      if call.has_same_chat_in(old @calls) {
        call.is_waiting() or (old @calls).has(call)
      } else {
        not call.is_attended()
      }
    }
  }
  // No ticket or agent's id is given out twice.
  claim every call in @calls { Int(call.ticket) <= @tickets_issued }
  claim every id, _ in @agents { Int(id) <= @sign_ins }

spec fn Desk.is_talking_to(self, call: Call, name: Text) -> Bool {
  call.chat is some(chat) and @agents.get(chat.agent)?.profile.name == name
}

// However often a person signs in, they have no more customers than they last said they could take.
pub proof fn nobody_is_overloaded(desk: Desk, id: AgentId) {
  claim if desk.agents.get(id) is some(agent) {
    desk.calls.count(call => desk.is_talking_to(call, agent.profile.name)) <= agent.profile.limit
  }
}

pub fn Desk.new(policy: Policy) -> Desk { Desk { policy } }

pub fn Desk.arrive(
  edit self,
  needs: Needs,
  priority: Priority,
  now: MonotonicTime,
  address: Address,
) -> Ticket {
  require if @calls.last() is some(latest) { latest.arrived <= now }

  // A new call waits behind all the others.
  claim @calls == old @calls + [Call { ticket: result, needs, priority, arrived: now, address }]

  @tickets_issued += 1
  ticket = Ticket(@tickets_issued)
  @calls.push(Call { ticket, needs, priority, arrived: now, address })
  ticket
}

pub spec fn Desk.has_chat(self, ticket: Ticket, id: AgentId) -> Bool {
  @calls.any(call => call.ticket == ticket and call.is_with(id))
}

// The agent that this customer is chatting with, if any.
pub fn Desk.agent_of(self, ticket: Ticket) -> AgentId? {
  claim every id: AgentId { (result == id) == @has_chat(ticket, id) }

  @calls.first_where(call => call.ticket == ticket)?.chat?.agent
}

pub spec fn Desk.is_attended(self, ticket: Ticket) -> Bool {
  @calls.any(call => call.ticket == ticket and call.is_attended())
}

pub fn Desk.attend(edit self, ticket: Ticket) {
  // This customer's chat is now attended, and nothing else changes.
  claim identical(self, Desk { ..old self, calls: @calls })
  claim @calls.size == old @calls.size and every i, was in old @calls {
    @calls[i]
      == if was.ticket == ticket and was.chat is some(chat) {
        Call { ..was, chat: Chat { ..chat, is_attended: true } }
      } else {
        was
      }
  }

  at = @calls.find_where(call => call.ticket == ticket) else panic("there's no such call")
  edit chat = @calls[at].chat else panic("only a chat can be attended")
  chat.is_attended = true
}

// This agent rests for a whole breather from now, even if they sign in again. They rest for longer
// only if they already had to.
spec fn gives_breather(was: Desk, desk: Desk, id: AgentId, now: MonotonicTime) -> Bool {
  was.agents.get(id) is some(earlier)
    and desk.agents.get(id)?.rests_until == max(now + desk.policy.breather, earlier.rests_until)
    and desk.breather_ends.get(earlier.profile.name) is some(end)
    and end >= now + desk.policy.breather
}

// Removes a call and returns it, or returns none if it has already ended.
pub fn Desk.end_call(edit self, ticket: Ticket, now: MonotonicTime) -> Call? {
  // The other calls stay as they were.
  claim @calls == (old @calls).filter(call => call.ticket != ticket)
  claim result == (old @calls).first_where(call => call.ticket == ticket)

  // If it was an attended chat, its agent gets a whole breather.
  claim every call in old @calls {
    if call.ticket == ticket and call.chat is some(chat) and chat.is_attended {
      gives_breather(old self, self, chat.agent, now)
    }
  }

  // Otherwise nobody's breather starts or changes.
  claim if not (old self).is_attended(ticket) {
    @breather_ends == old @breather_ends
      and every id, was in old @agents { @agents.get(id)?.rests_until == was.rests_until }
  }

  at = try @calls.find_where(call => call.ticket == ticket)
  call = @calls.remove(at)
  if call.chat is some(chat) {
    @agents[chat.agent].chat_count -= 1
    if chat.is_attended { @start_breather(chat.agent, now) }
  }

  call
}

// Ends a call's chat, and has it wait for another topic.
pub fn Desk.transfer(edit self, ticket: Ticket, topic: Text, now: MonotonicTime) {
  // It keeps its place and all else but its topic. No other call changes.
  claim @calls.size == old @calls.size and every i, was in old @calls {
    @calls[i]
      == if was.ticket == ticket {
        Call { ..was, needs: Needs { ..was.needs, topic }, chat: none, was_answered_before: true }
      } else {
        was
      }
  }

  // Its agent gets a whole breather, whether or not they spoke.
  claim every call in old @calls {
    if call.ticket == ticket and call.chat is some(chat) {
      gives_breather(old self, self, chat.agent, now)
    }
  }

  at = @calls.find_where(call => call.ticket == ticket) else panic("there's no such call")
  edit call = @calls[at]
  chat = call.chat.take() else panic("only a chat can be transferred")
  call.needs.topic = topic
  call.was_answered_before = true
  @agents[chat.agent].chat_count -= 1
  @start_breather(chat.agent, now)
}

fn Desk.start_breather(edit self, id: AgentId, now: MonotonicTime) {
  edit agent = @agents[id]
  agent.rests_until = max(agent.rests_until, now + @policy.breather)
  @breather_ends[agent.profile.name] = agent.rests_until
}

pub fn Desk.sign_in(edit self, profile: Profile, now: MonotonicTime) -> AgentId {
  proved require every _, agent in @agents { agent.profile.name != profile.name }

  claim @calls == old @calls
  claim @agents.get(result) is some(agent) and identical(agent.profile.value, profile)

  @sign_ins += 1
  id = AgentId(@sign_ins)
  rests_until = max(@breather_ends.get(profile.name) else now, now)
  @agents[id] = Agent { profile: Frozen.of(profile), last_turn: now, rests_until }
  id
}

// A paused agent gets no new chats, so they can finish a shift without dropping anyone.
pub fn Desk.set_paused(edit self, id: AgentId, is_paused: Bool) {
  require @agents.has(id)
  claim @calls == old @calls
  claim every other, was in old @agents {
    @agents.get(other)?.is_paused == if other == id { is_paused } else { was.is_paused }
  }

  @agents[id].is_paused = is_paused
}

// These agents, and no others, get no new chats until they've caught up with their reading.
pub fn Desk.set_behind(edit self, behind: Set<AgentId>) {
  claim @calls == old @calls
  claim every id, agent in @agents { agent.is_behind == behind.has(id) }

  for id, edit agent in @agents { agent.is_behind = behind.has(id) }
}

// Returns false if the agent has more chats than that, since none may be cut off to make it fit.
pub fn Desk.set_limit(edit self, id: AgentId, limit: ChatLimit) -> Bool {
  require @agents.has(id)
  claim result == (@calls.count(call => call.is_with(id)) <= limit)
  claim if result { only_set_limit(old self, self, id, limit) } else { identical(self, old self) }

  if @agents[id].chat_count > limit { return false }
  @agents[id].profile.edit_value(profile => profile.limit = limit)
  true
}

// This agent now has this limit. No call, breather, pause or turn has changed, nor any other agent.
pub spec fn only_set_limit(was: Desk, desk: Desk, id: AgentId, limit: ChatLimit) -> Bool {
  identical(desk, Desk { ..was, agents: desk.agents })
    and was.agents.get(id) is some(earlier)
    and desk.agents.get(id) is some(agent)
    and identical(agent, Agent { ..earlier, profile: agent.profile })
    and identical(agent.profile.value, Profile { ..earlier.profile.value, limit })
    and every other: AgentId {
      other == id or identical(desk.agents.get(other), was.agents.get(other))
    }
}

pub fn Desk.agent_named(self, name: Str) -> AgentId? {
  claim every id: AgentId {
    (result == id) == (@agents.get(id) is some(agent) and agent.profile.name == name)
  }

  try @agents.keys().first_where(id => @agents[id].profile.name == name)
}

// Removes an agent, if they're still signed in, and returns the tickets of the chats that they had.
pub fn Desk.sign_out(edit self, id: AgentId) -> List<Ticket> {
  claim not @agents.has(id)
  claim every other: AgentId {
    other == id or identical(@agents.get(other), (old @agents).get(other))
  }

  // It returns the ticket of each of their customers once, and no others.
  claim result == (old @calls).filter(call => call.is_with(id)).map(call => call.ticket)

  // Their customers wait again, with the same place and arrival time. No other call changes.
  claim @calls.size == old @calls.size and every i, was in old @calls {
    @calls[i]
      == if was.is_with(id) { Call { ..was, chat: none, was_answered_before: true } } else { was }
  }

  tickets = @calls.filter(call => call.is_with(id)).map(call => call.ticket)
  for edit call in @calls {
    if call.is_with(id) {
      call.chat = none
      call.was_answered_before = true
    }
  }

  @agents.swap_remove(id)
  tickets
}

// Whether this agent could start a chat with this customer now.
fn can_take(policy: Policy, agent: Agent, call: Call, now: MonotonicTime) -> Bool {
  claim result
    == (agent.chat_count < agent.profile.limit
      and agent.rests_until <= now
      and not agent.is_paused
      and not agent.is_behind
      and policy.speaks(agent.profile.skills, call.needs)
      and agent.profile.skills.topics.get(call.needs.topic) is some(level)
      and now - call.arrived >= policy.step * (5 - level))

  agent.is_free(now) and policy.accepts(agent.profile.skills, call.needs, now - call.arrived)
}

pub spec fn Desk.nobody_can_take(self, call: Call, now: MonotonicTime) -> Bool {
  every _, agent in @agents { not can_take(@policy, agent, call, now) }
}

// Of the agents who could take a call, the one with the lowest rank gets it.
fn Agent.rank(self, needs: Needs) -> (Int, Int, Int, MonotonicTime) {
  skills = @profile.skills
  (-skills.topics[needs.topic], -skills.languages[needs.language], @chat_count, @last_turn)
}

fn Desk.best_agent(self, call: Call, now: MonotonicTime) -> AgentId? {
  claim if result is some(id) {
    @agents.get(id) is some(agent) and can_take(@policy, agent, call, now)
  } else {
    @nobody_can_take(call, now)
  }

  candidates = @agents.keys().filter(id => can_take(@policy, @agents[id], call, now))
  try candidates.min_by(id => @agents[id].rank(call.needs))
}

// Nothing has changed, except that waiting calls were given to agents who could take them.
spec fn only_connected(was: Desk, desk: Desk, now: MonotonicTime) -> Bool {
  desk.policy == was.policy
    and desk.calls.size == was.calls.size
    and every i, call in desk.calls {
      call == was.calls[i]
        or (was.calls[i] == Call { ..call, chat: none }
          and call.chat is some(chat)
          and chat.started == now
          and not chat.is_attended
          and was.agents.get(chat.agent) is some(agent)
          and can_take(was.policy, agent, call, now))
    }
    and every id, agent in desk.agents {
      was.agents.get(id) is some(earlier)
        and identical(agent.profile, earlier.profile)
        and agent.rests_until == earlier.rests_until
        and agent.is_paused == earlier.is_paused
        and agent.is_behind == earlier.is_behind
        and (earlier.is_free(now) or not agent.is_free(now))
    }
}

// No call that has just been connected has a waiting one like it ahead of it.
spec fn nobody_passed_over(was: [Call], calls: [Call]) -> Bool {
  was.size == calls.size and every j, later in calls {
    every i in 0..j {
      if was[j].is_waiting() and not later.is_waiting() and calls[i].is_waiting() {
        calls[i].needs != later.needs or calls[i].priority != later.priority
      }
    }
  }
}

spec fn Call.is_ahead_of(self, other: Call) -> Bool {
  if @priority == other.priority { @ticket < other.ticket } else { @priority is :high }
}

// No new chat has an agent who was good enough for a call that's ahead of it and still waiting.
spec fn goes_in_turn(was: [Call], desk: Desk) -> Bool {
  every served in desk.calls {
    served.has_same_chat_in(was)
      or if served.chat is some(chat) {
        desk.agents.get(chat.agent) is some(agent) and every call in desk.calls {
          if call.is_waiting() and call.is_ahead_of(served) {
            not desk.policy.accepts(agent.profile.skills, call.needs, chat.started - call.arrived)
          }
        }
      }
  }
}

// `listed` has each call that has changed, once, and no others.
spec fn lists_changes(listed: [Call], was: [Call], calls: [Call]) -> Bool {
  was.size == calls.size
    and every i, call in calls { listed.has(call) == (call != was[i]) }
    and every call in listed { calls.has(call) }
    and every j in 0..listed.size {
      every i in 0..j { listed[i].ticket != listed[j].ticket }
    }
}

// Starts a chat for the call at this position, and returns false if nobody can take it.
fn Desk.try_to_connect(edit self, at: Size, now: MonotonicTime) -> Bool {
  require at < @calls.size and @calls[at].is_waiting()
  proved require every call in @calls[..at] {
    not call.is_waiting() or call.needs != @calls[at].needs or call.priority != @calls[at].priority
  }

  proved require every call in @calls {
    if call.is_waiting() and call.is_ahead_of(@calls[at]) { @nobody_can_take(call, now) }
  }

  claim only_connected(old self, self, now)
  claim every i, call in @calls {
    if i != at or not result { call == (old @calls)[i] }
  }

  claim if result { not @calls[at].is_waiting() } else { @nobody_can_take(@calls[at], now) }

  id = @best_agent(@calls[at], now) else return false
  @calls[at].chat = Chat { agent: id, started: now }
  edit agent = @agents[id]
  agent.chat_count += 1
  agent.last_turn = now
  true
}

// Starts every chat that can start now for the calls that have this priority, and returns those.
fn Desk.connect_calls_with(edit self, priority: Priority, now: MonotonicTime) -> List<Call> {
  proved require priority is :high or every call in @calls {
    if call.priority is :high and call.is_waiting() { @nobody_can_take(call, now) }
  }

  claim only_connected(old self, self, now)
  claim nobody_passed_over(old @calls, @calls)
  claim lists_changes(result, old @calls, @calls)
  claim every i, call in @calls {
    if call.priority != priority { call == (old @calls)[i] }
  }

  claim every call in @calls {
    if call.priority == priority and call.is_waiting() { @nobody_can_take(call, now) }
  }

  // If nobody can take a call, nobody can take a later one with the same needs, whose bar is at
  // least as high. Skipping those saves a search of the agents for each customer in a long line.
  var unmet = Set<Needs>(), connected = List<Call>()
  for at in 0..@calls.size {
    invariant only_connected(old self, self, now)
    invariant every i, call in @calls {
      if i >= at or call.priority != priority { call == (old @calls)[i] }
    }

    invariant every i in 0..at {
      if @calls[i].priority == priority and @calls[i].is_waiting() {
        unmet.has(@calls[i].needs) and @nobody_can_take(@calls[i], now)
      }
    }

    invariant nobody_passed_over(old @calls, @calls)
    invariant goes_in_turn(old @calls, self)
    invariant lists_changes(connected, old @calls, @calls)
    invariant every i in at..@calls.size {
      if unmet.has(@calls[i].needs) { @nobody_can_take(@calls[i], now) }
    }

    call = @calls[at]
    if call.priority != priority or not call.is_waiting() or unmet.has(call.needs) { continue }
    if @try_to_connect(at, now) { connected.push(@calls[at]) } else { unmet.add(@calls[at].needs) }
  }

  connected
}

// Starts every chat that can start now, and returns those calls.
pub fn Desk.connect_waiting(edit self, now: MonotonicTime) -> List<Call> {
  // A chat starts only with an agent who is free and good enough for that customer's wait.
  claim only_connected(old self, self, now)

  // Nobody is left waiting while there's such an agent.
  claim every call in @calls {
    if call.is_waiting() { @nobody_can_take(call, now) }
  }

  // No agent gets a chat during their breather.
  claim every i, call in @calls {
    if (old @calls)[i].is_waiting() and call.chat is some(chat) {
      (old @agents).get(chat.agent) is some(agent) and agent.rests_until <= now
    }
  }

  // Nobody is passed over for a later call with the same needs and priority.
  claim nobody_passed_over(old @calls, @calls)

  // It returns each call that it connected once, and no others.
  claim lists_changes(result, old @calls, @calls)

  urgent = @connect_calls_with(:high, now)
  urgent + @connect_calls_with(:normal, now)
}

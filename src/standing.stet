// Where everyone stands: each waiting customer's place in line, and each agent's load.
import ./desk { Agent, AgentId, Call, Desk, Priority, Ticket }
import ./estimate { Helper, Outlook, RecentChats }
import ./policy { Level, Needs }

// Estimates are rounded up to this, so that one that's counting down isn't news in every round.
const estimate_step = 10s

// `position` counts from 1, among the customers with the same needs.
pub data Place { position: Int, bar: Level, estimate: Duration? }

pub type Availability = ready | full | resting | paused

// `waiting` counts the customers whom this agent suits, now or once their bar has dropped.
pub data Load { availability: Availability, chats: Int, limit: Int, waiting: Int }

pub data Standings { places: Map<Ticket, Place>, loads: Map<AgentId, Load> }

// The waiting calls that have the same needs, in the order that they're offered to agents, and the
// agents who suit them, each with their level in the topic.
data Line { needs: Needs, calls: List<Call>, team: List<(AgentId, Level)> }

fn lines_of(desk: Desk) -> List<Line> {
  var by_needs = Map<Needs, List<Call>>()
  for priority in Priority.all {
    for call in desk.calls {
      if call.priority == priority and call.is_waiting() {
        by_needs.get_or_insert(call.needs, []).push(call)
      }
    }
  }

  by_needs.map((needs, calls) => Line { needs, calls, team: team_for(desk, needs) })
}

fn team_for(desk: Desk, needs: Needs) -> List<(AgentId, Level)> {
  desk.agents.filter_map(
    (id, agent) => (id, try desk.policy.topic_level(agent.profile.skills, needs))
  )
}

fn availability(agent: Agent, now: MonotonicTime) -> Availability {
  claim (result == :ready) == agent.is_free(now)

  if agent.is_paused { return :paused }
  if now < agent.rests_until { return :resting }
  if agent.chat_count < agent.profile.limit { :ready } else { :full }
}

fn loads_of(desk: Desk, lines: [Line], now: MonotonicTime) -> Map<AgentId, Load> {
  var loads = Map<AgentId, Load>()
  for id, agent in desk.agents {
    loads[id] = Load {
      availability: availability(agent, now),
      chats: agent.chat_count,
      limit: agent.profile.limit,
      waiting: 0,
    }
  }

  for line in lines {
    for (id, _) in line.team { loads[id].waiting += line.calls.size }
  }

  loads
}

pub fn Standings.new(desk: Desk, recent: RecentChats, now: MonotonicTime) -> Standings {
  lines = lines_of(desk)
  loads = loads_of(desk, lines, now)
  var places = Map<Ticket, Place>()
  for line in lines {
    // An agent's time is split among their lines by how many are waiting in each.
    helpers = line.team.map(((id, level)) => Helper {
      agent: desk.agents[id],
      level,
      share: F64(line.calls.size) / F64(loads[id].waiting),
    })

    outlook = Outlook.new(desk.policy, helpers, recent.typical_length(line.needs.topic), now)
    for ahead, call in line.calls {
      waited = now - call.arrived
      estimate = outlook.estimate(ahead + 1, waited)?.round_up(estimate_step)
      places[call.ticket] = Place { position: ahead + 1, bar: desk.policy.bar(waited), estimate }
    }
  }

  Standings { places, loads }
}

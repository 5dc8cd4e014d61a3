// Where everyone stands: each waiting customer's place in line, and each agent's load.
import ./desk { Agent, AgentId, Desk, Priority, Ticket }
import ./estimate { BusySeat, Forecast, Helper, RecentChats, time_until_ready }
import ./policy { Level, Needs, Policy }

// Estimates are rounded up to this, so that one that's counting down isn't news in every round.
const estimate_step = 10s

// `position` counts from 1, among the customers with the same needs.
pub data Place { position: Int, bar: Level, estimate: Duration? }

pub type Availability = ready | full | resting | paused

// `waiting` counts the customers whom this agent suits, now or once their bar has dropped.
pub data Load { availability: Availability, chats: Int, limit: Int, waiting: Int }

pub data Standings { places: Map<Ticket, Place>, loads: Map<AgentId, Load> }

// How many calls with the same needs are waiting, and the agents who suit them.
data Line { team: List<Helper>, size: Int = 0 }

fn team_for(policy: Policy, agents: [Agent], needs: Needs) -> List<Helper> {
  var team = List<Helper>()
  for index, agent in agents {
    level = policy.topic_level(agent.profile.skills, needs) else continue
    team.push(Helper { agent: index, level })
  }

  team
}

// Until some chat has ended there's nothing to go by, and this is empty.
fn busy_seats(desk: Desk, recent: RecentChats) -> List<BusySeat> {
  var index_of = Map<AgentId, Size>()
  for index, id in desk.agents.keys() { index_of[id] = index }

  desk.calls
    .filter_map(call => (try call.chat, try recent.typical_length(call.needs.topic)))
    .sorted_by(((chat, _)) => chat.started)
    .map(((chat, chat_length)) => BusySeat { agent: index_of[chat.agent], chat_length })
}

fn availability(agent: Agent, now: MonotonicTime) -> Availability {
  claim (result == :ready) == agent.is_free(now)

  if agent.is_paused { return :paused }
  if now < agent.rests_until { return :resting }
  has_empty_seat = agent.chat_count < agent.profile.limit
  if has_empty_seat and time_until_ready(agent, now) == 0s { :ready } else { :full }
}

fn loads_of(desk: Desk, lines: Map<Needs, Line>, now: MonotonicTime) -> Map<AgentId, Load> {
  var loads = desk.agents.map(
    (id, agent) => (
      id,
      Load {
        availability: availability(agent, now),
        chats: agent.chat_count,
        limit: agent.profile.limit,
        waiting: 0,
      },
    )
  )

  for _, line in lines {
    for helper in line.team { loads[helper.agent].1.waiting += line.size }
  }

  Map.of_pairs(loads)
}

pub fn Standings.new(desk: Desk, recent: RecentChats, now: MonotonicTime) -> Standings {
  agents = desk.agents.values()
  var forecast = Forecast.new(desk.policy, agents, busy_seats(desk, recent), now)
  var lines = Map<Needs, Line>(), places = Map<Ticket, Place>()

  // This is the order in which calls are offered to agents.
  for priority in Priority.all {
    for call in desk.calls {
      if call.priority != priority or not call.is_waiting() { continue }
      edit line = lines.get_or_insert_by(call.needs, () => Line {
        team: team_for(desk.policy, agents, call.needs),
      })

      if line.size == 0 { forecast.open_line(line.team) }
      line.size += 1
      waited = now - call.arrived
      wait = forecast.book(line.team, waited, recent.typical_length(call.needs.topic))
      places[call.ticket] = Place {
        position: line.size,
        bar: desk.policy.bar(waited),
        estimate: wait?.round_up(estimate_step),
      }
    }
  }

  Standings { places, loads: loads_of(desk, lines, now) }
}

// Where everyone stands: each waiting customer's place in line, and each agent's load.
import ./desk { Agent, AgentId, Desk, Priority, Ticket }
import ./estimate { BusySeat, Forecast, RecentChats, time_until_ready }
import ./policy { Level }

// Estimates are rounded up to this, so that one that's counting down isn't news in every round.
const estimate_step = 10s

// `position` counts from 1, among the customers with the same needs.
pub data Place { position: Int, bar: Level, estimate: Duration? }

pub type Availability = ready | full | resting | paused

// `waiting` counts the customers whom this agent suits, now or once their bar has dropped.
pub data Load { availability: Availability, chats: Int, limit: Int, waiting: Int }

pub data Standings { places: Map<Ticket, Place>, loads: Map<AgentId, Load> }

// Until some chat has ended there's nothing to go by, and this is empty.
fn busy_seats(desk: Desk, recent: RecentChats) -> List<BusySeat> {
  var index_of = Map<AgentId, Size>()
  for index, id in desk.agents.keys() { index_of[id] = index }

  var chats =
    desk.calls.filter_map(call => (try call.chat, try recent.typical_length(call.needs.topic)))
  chats.sort_by(((chat, _)) => chat.started)
  List.filled_by(chats.size, older_chats => {
    (chat, chat_length) = chats[older_chats]
    BusySeat { agent: index_of[chat.agent], chat_length, older_chats }
  })
}

fn availability(agent: Agent, now: MonotonicTime) -> Availability {
  claim (result == :ready) == agent.is_free(now)

  if agent.is_paused { return :paused }
  if now < agent.rests_until { return :resting }
  has_empty_seat = agent.chat_count < agent.profile.limit
  if has_empty_seat and time_until_ready(agent, now) == 0s { :ready } else { :full }
}

fn loads_of(desk: Desk, forecast: Forecast, now: MonotonicTime) -> Map<AgentId, Load> {
  calls_suited = forecast.calls_suited()
  var loads = Map<AgentId, Load>()
  for index, id in desk.agents.keys() {
    agent = desk.agents[id]
    loads[id] = Load {
      availability: availability(agent, now),
      chats: agent.chat_count,
      limit: agent.profile.limit,
      waiting: calls_suited[index],
    }
  }

  loads
}

pub fn Standings.new(desk: Desk, recent: RecentChats, now: MonotonicTime) -> Standings {
  busy = busy_seats(desk, recent)
  var forecast = Forecast.new(desk.policy, recent, desk.agents.values(), busy, now)
  var places = Map<Ticket, Place>()

  // This is the order in which calls are offered to agents.
  for priority in Priority.all {
    for call in desk.calls {
      if call.priority != priority or not call.is_waiting() { continue }
      waited = now - call.arrived
      booking = forecast.book(call.needs, waited)
      places[call.ticket] = Place {
        position: booking.position,
        bar: desk.policy.bar(waited),
        estimate: booking.wait?.round_up(estimate_step),
      }
    }
  }

  Standings { places, loads: loads_of(desk, forecast, now) }
}

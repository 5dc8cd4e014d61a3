import ./desk { ChatLimit }
import ./samples { at, billing, new_desk, profile }

fn busy_agent(limit: ChatLimit = 1) -> Agent {
  Agent {
    profile: Frozen.of(profile(5, limit)),
    last_turn: at(0s),
    rests_until: at(0s),
    chat_count: limit,
  }
}

// A forecast for billing calls, which have these agents to themselves.
fn outlook(team: [(Agent, Level)], chat_length: Duration?) -> Forecast {
  var agents = List<Agent>(), busy = List<BusySeat>()
  for index, (agent, level) in team {
    agents.push(Agent { ..agent, profile: Frozen.of(profile(level, agent.profile.limit)) })
    length = chat_length else continue
    for _ in 0..agent.chat_count {
      busy.push(BusySeat { agent: index, chat_length: length, older_chats: busy.size })
    }
  }

  var recent = RecentChats.new()
  if chat_length is some(length) { recent.add("billing", length) }
  Forecast.new(new_desk().policy, recent, agents, busy, at(0s))
}

fn Forecast.estimate(self, position: Int, waited: Duration) -> Duration? {
  var forecast = copy self
  for _ in 1..position { _ = forecast.book(billing, waited) }
  forecast.book(billing, waited).wait
}

test "a topic goes by its own last twenty chats, or else by everyone's" {
  var recent = RecentChats.new()
  expect recent.typical_length("billing") is none
  recent.add("billing", 21m)
  for _ in 0..19 { recent.add("billing", 1m) }
  expect recent.typical_length("billing") == 2m
  expect recent.typical_length("tech") == 2m

  recent.add("billing", 1m)
  recent.add("tech", 1h)
  expect recent.typical_length("billing") == 1m
  expect recent.typical_length("tech") == 1h
}

test "busy seats share the line, and each takes a chat and a breather to come free" {
  two_seats = outlook([(busy_agent(limit: 2), 5)], 105s)
  expect [1, 2, 3].map(position => two_seats.estimate(position, 0s)) == [1m, 2m, 3m]
}

test "an estimate is the sooner of a busy expert and the bar dropping to a free agent" {
  team: List<(Agent, Level)> = [(busy_agent(), 5), (Agent { ..busy_agent(), chat_count: 0 }, 2)]
  expect outlook(team, each(10m, none)).estimate(1, waited: 20s) == 70s
  expect outlook(team, 25s).estimate(1, waited: 20s) == 40s
}

test "an empty seat comes free when its agent's breather is over" {
  resting = Agent { ..busy_agent(), chat_count: 0, rests_until: at(11s) }
  expect outlook([(resting, 5)], 1m).estimate(1, 0s) == 11s
}

test "an agent who is behind is taken to catch up in 5 seconds, or during a longer breather" {
  (rest, wait) = each((0s, 5s), (4s, 5s), (11s, 11s))
  behind = Agent { ..busy_agent(), chat_count: 0, rests_until: at(rest), is_behind: true }
  expect outlook([(behind, 5)], 1m).estimate(1, 0s) == wait
}

test "there's no estimate without an agent at work, or a chat to go by" {
  paused = Agent { ..busy_agent(), chat_count: 0, is_paused: true }
  expect outlook([], 1m).estimate(1, 1h) is none
  expect outlook([(paused, 5)], 1m).estimate(1, 1h) is none
  expect outlook([(busy_agent(), 5)], none).estimate(1, 1h) is none
}

type Chats = Int where 0 <= it <= 3

test "an estimate is never negative, or shorter for someone further back" (
  agents: List<(Level, Chats, u8)>,
  chat_seconds: u8,
  waited_seconds: u8,
) {
  var team: List<(Agent, Level)> = [(busy_agent(), 1)]
  for (level, chat_count, rest) in agents {
    team.push(
      (Agent { ..busy_agent(limit: 3), chat_count, rests_until: at(1s * Int(rest)) }, level)
    )
  }

  line = outlook(team, 1s * Int(chat_seconds))
  var previous = 0s
  for position in 1..=20 {
    estimate = line.estimate(position, 1s * Int(waited_seconds)) else panic("there's no estimate")
    expect estimate >= previous
    previous = estimate
  }
}

// Estimates a wait from the length of recent chats, and from the agents who are at work.
import ./desk { Agent }
import ./policy { Level, Policy }

const sample_size = 20

// An agent who is behind in reading has caught up once her present write is done. That holds about
// as much as her outbox, which is 256 to 750 KB, and so takes 2 to 6 seconds at 125 KB a second.
// Her real speed isn't known, but with no time at all, a customer would be told `estimate=0`.
const catch_up_time = 5s

// How long it is until an agent who is at work could use an empty seat.
pub fn time_until_ready(agent: Agent, now: MonotonicTime) -> Duration {
  max(agent.rests_until - now, if agent.is_behind { catch_up_time } else { 0s })
}

// The lengths of the latest chats, oldest first.
type Sample { lengths: List<Duration> = [] }

fn Sample.add(edit self, length: Duration) {
  @lengths.push(length)
  if @lengths.size > sample_size { _ = @lengths.remove(0) }
}

fn Sample.mean(self) -> Duration? {
  if @lengths.is_empty() { none } else { @lengths.sum() / @lengths.size }
}

pub type RecentChats { by_topic: Map<Text, Sample> = Map(), overall: Sample = Sample {} }

pub fn RecentChats.new() -> RecentChats { RecentChats {} }

pub fn RecentChats.add(edit self, topic: Str, length: Duration) {
  @by_topic.get_or_insert(topic, Sample {}).add(length)
  @overall.add(length)
}

// A topic that has had no chat yet goes by the other topics' chats.
pub fn RecentChats.typical_length(self, topic: Str) -> Duration? {
  if @by_topic.get(topic) is some(sample) { sample.mean() } else { @overall.mean() }
}

// An agent who suits a line of customers. `agent` is their index among the forecast's agents.
pub data Helper { agent: Size, level: Level }

// A chat that's going on, and how long one on its topic usually takes.
pub data BusySeat { agent: Size, chat_length: Duration }

// Plays out the rest of the wait, by booking a seat for each call in turn. A seat is room for one
// chat. All lines book from the same seats, since an agent may suit several.
pub type Forecast {
  policy: Policy,
  free_in: List<List<Duration>>,  // For each agent, when their seats come free, soonest first.
  busy: List<BusySeat>,           // The chats of the agents who are at work, oldest first.
  is_paced: List<Bool>,           // For each agent, whether `free_in` has their busy seats yet.
}

// `busy` has the oldest chat first.
pub fn Forecast.new(
  policy: Policy,
  agents: [Agent],
  busy: [BusySeat],
  now: MonotonicTime,
) -> Forecast {
  free_in = agents.map(agent => {
    empty_seats = if agent.is_paused { 0 } else { agent.profile.limit - agent.chat_count }
    List.filled(empty_seats, time_until_ready(agent, now))
  })

  at_work = busy.filter(seat => not agents[seat.agent].is_paused)
  Forecast { policy, free_in, busy: at_work, is_paced: List.filled(agents.size, false) }
}

// Call this before booking a line's first call. Nobody knows when one chat will end, so the team's
// busy seats are taken to come free at an even pace. An agent keeps the times that their first line
// gave them, so no estimate depends on an agent who suits only the calls behind it, or none.
pub fn Forecast.open_line(edit self, team: [Helper]) {
  if team.all(helper => @is_paced[helper.agent]) { return }
  var is_in_team = List.filled(@free_in.size, false)
  for helper in team { is_in_team[helper.agent] = true }

  seats = @busy.filter(seat => is_in_team[seat.agent])
  for older, seat in seats {
    if @is_paced[seat.agent] { continue }
    wait = (seat.chat_length + @policy.breather) * (older + 1) / seats.size
    @free_in[seat.agent].push(max(wait, @policy.breather))
  }

  for helper in team {
    @free_in[helper.agent].sort()
    @is_paced[helper.agent] = true
  }
}

// Gives a call the first seat that it would accept, and returns the rest of its wait. That's none
// if no agent at work suits it, or if it needs a chat to end and none ever has.
pub fn Forecast.book(
  edit self,
  team: [Helper],
  waited: Duration,
  chat_length: Duration?,
) -> Duration? {
  (helper, wait) = try @first_seat(team, waited)
  edit seats = @free_in[helper.agent]
  _ = seats.remove(0)
  if chat_length is some(length) {
    seats.push(wait + length + @policy.breather)
    seats.sort()
  }

  wait
}

// Who could take a call soonest, and when. In a tie it's the more expert.
fn Forecast.first_seat(self, team: [Helper], waited: Duration) -> (Helper, Duration)? {
  var best: (Helper, Duration)? = none
  for helper in team {
    free_in = @free_in[helper.agent].first() else continue
    wait = max(free_in, @policy.hold_time(helper.level) - waited)
    if best is some((other, soonest)) and (soonest, -other.level) <= (wait, -helper.level) {
      continue
    }

    best = (helper, wait)
  }

  best
}

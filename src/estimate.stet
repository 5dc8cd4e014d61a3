// Estimates a wait from the length of recent chats, and from the agents who are at work.
import ./desk { Agent, Profile }
import ./policy { Level, Needs, Policy }

const sample_size = 20

// An agent who is behind in reading has caught up once her present write is done. That holds about
// as much as her outbox, which is 256 to 750 KB, and so takes 2 to 6 seconds at 125 KB a second.
// Her real speed isn't known, but with no time at all, a customer would be told `estimate=0`.
const catch_up_time = 5s

// How long it is until an agent who is at work could use an empty seat.
pub fn time_until_ready(agent: Agent, now: MonotonicTime) -> Duration {
  max(agent.rests_until - now, if agent.is_behind { catch_up_time } else { 0s })
}

// The lengths of the latest chats, oldest first.
type Sample { lengths: List<Duration> = [] }

fn Sample.add(edit self, length: Duration) {
  @lengths.push(length)
  if @lengths.size > sample_size { _ = @lengths.remove(0) }
}

fn Sample.mean(self) -> Duration? {
  if @lengths.is_empty() { none } else { @lengths.sum() / @lengths.size }
}

pub type RecentChats { by_topic: Map<Text, Sample> = Map(), overall: Sample = Sample {} }

pub fn RecentChats.new() -> RecentChats { RecentChats {} }

pub fn RecentChats.add(edit self, topic: Str, length: Duration) {
  @by_topic.get_or_insert(topic, Sample {}).add(length)
  @overall.add(length)
}

// A topic that has had no chat yet goes by the other topics' chats.
pub fn RecentChats.typical_length(self, topic: Str) -> Duration? {
  if @by_topic.get(topic) is some(sample) { sample.mean() } else { @overall.mean() }
}

// A chat that's going on.
pub data BusySeat {
  agent: Size,            // Its agent's index among the forecast's agents.
  chat_length: Duration,  // How long a chat on its topic usually takes.
  older_chats: Size,      // How many at the desk are older.
}

// A call's place among those with the same needs, and the rest of its wait. That's none if no agent
// at work suits it, or if it needs a chat to end and none ever has.
pub data Booking { position: Int, wait: Duration? }

// One agent's seats. A seat is room for one chat.
data Schedule {
  profile: Frozen<Profile>,
  free_in: List<Duration>,  // When their seats come free, soonest first.
  busy: List<BusySeat> = [],
  is_paced: Bool = false,  // Whether `free_in` has their busy seats yet.
}

// An agent who suits a line, and their level in its topic.
data Helper { agent: Size, level: Level }

// The calls with the same needs: who suits them, how long one takes, and how many are booked.
data Line { team: List<Helper>, chat_length: Duration?, size: Int = 0 }

// Plays out the rest of the wait, by booking a seat for each call in turn. All lines book from the
// same seats, since an agent may suit several.
pub type Forecast {
  policy: Policy,
  recent: RecentChats,
  schedules: List<Schedule>,
  lines: Map<Needs, Line> = Map(),
}

pub fn Forecast.new(
  policy: Policy,
  recent: RecentChats,
  agents: [Agent],
  busy: [BusySeat],
  now: MonotonicTime,
) -> Forecast {
  var schedules = agents.map(agent => {
    empty_seats = if agent.is_paused { 0 } else { agent.profile.limit - agent.chat_count }
    free_in = List.filled(empty_seats, time_until_ready(agent, now))
    Schedule { profile: agent.profile, free_in }
  })

  for seat in busy {
    if not agents[seat.agent].is_paused { schedules[seat.agent].busy.push(seat) }
  }

  Forecast { policy, recent, schedules }
}

// Gives a call the first seat that it would accept, of those that earlier bookings have left.
pub fn Forecast.book(edit self, needs: Needs, waited: Duration) -> Booking {
  // A line opens only at its first call, so no estimate depends on an agent who suits only later
  // calls, or none.
  edit line = @lines.get_or_insert_by(needs, () => {
    team = team_for(@schedules, @policy, needs)
    pace_busy_seats(edit @schedules, team, @policy.breather)
    Line { team, chat_length: @recent.typical_length(needs.topic) }
  })

  line.size += 1
  (helper, wait) = first_seat(@schedules, @policy, line.team, waited)
    else return Booking { position: line.size, wait: none }

  edit seats = @schedules[helper.agent].free_in
  _ = seats.remove(0)
  if line.chat_length is some(length) {
    seats.push(wait + length + @policy.breather)
    seats.sort()
  }

  Booking { position: line.size, wait }
}

// For each agent, how many of the booked calls they suit.
pub fn Forecast.calls_suited(self) -> List<Int> {
  var counts = List<Int>.filled(@schedules.size, 0)
  for _, line in @lines {
    for helper in line.team { counts[helper.agent] += line.size }
  }

  counts
}

fn team_for(schedules: [Schedule], policy: Policy, needs: Needs) -> List<Helper> {
  var team = List<Helper>()
  for agent, schedule in schedules {
    level = policy.topic_level(schedule.profile.skills, needs) else continue
    team.push(Helper { agent, level })
  }

  team
}

// Nobody knows when one chat will end, so the team's busy seats are taken to come free at an even
// pace, oldest first. An agent keeps the times that their first line gave them.
fn pace_busy_seats(edit schedules: [Schedule], team: [Helper], breather: Duration) {
  if team.all(helper => schedules[helper.agent].is_paced) { return }
  var seats = List<BusySeat>()
  for helper in team { seats.extend(schedules[helper.agent].busy) }
  seats.sort_by_int(seat => seat.older_chats)

  for turn, seat in seats {
    edit schedule = schedules[seat.agent]
    if schedule.is_paced { continue }
    wait = (seat.chat_length + breather) * (turn + 1) / seats.size
    schedule.free_in.push(max(wait, breather))
  }

  for helper in team {
    schedules[helper.agent].free_in.sort()
    schedules[helper.agent].is_paced = true
  }
}

// Who could take a call soonest, and when. In a tie it's the more expert.
fn first_seat(
  schedules: [Schedule],
  policy: Policy,
  team: [Helper],
  waited: Duration,
) -> (Helper, Duration)? {
  var best: (Helper, Duration)? = none
  for helper in team {
    free_in = schedules[helper.agent].free_in.first() else continue
    if best is some((_, soonest)) and soonest < free_in { continue }
    wait = max(free_in, policy.hold_time(helper.level) - waited)
    if best is some((other, soonest)) and (soonest, -other.level) <= (wait, -helper.level) {
      continue
    }

    best = (helper, wait)
  }

  best
}

// Estimates a wait from the length of recent chats, and from the agents who are at work.
import ./desk { Agent }
import ./policy { Level, Policy, expert, novice }

const sample_size = 20

// The lengths of the latest chats, oldest first.
type Sample { lengths: List<Duration> = [] }

fn Sample.add(edit self, length: Duration) {
  @lengths.push(length)
  if @lengths.size > sample_size { _ = @lengths.remove(0) }
}

fn Sample.mean(self) -> Duration? {
  if @lengths.is_empty() { none } else { @lengths.sum() / @lengths.size }
}

pub type RecentChats { by_topic: Map<Text, Sample> = Map(), overall: Sample = Sample {} }

pub fn RecentChats.new() -> RecentChats { RecentChats {} }

pub fn RecentChats.add(edit self, topic: Str, length: Duration) {
  @by_topic.get_or_insert(topic, Sample {}).add(length)
  @overall.add(length)
}

// A topic that has had no chat yet goes by the other topics' chats.
pub fn RecentChats.typical_length(self, topic: Str) -> Duration? {
  if @by_topic.get(topic) is some(sample) { sample.mean() } else { @overall.mean() }
}

// An agent who suits a line of customers. They may suit other lines too, and `share` is the
// fraction of their chats that this one can expect.
pub data Helper { agent: read Agent, level: Level, share: F64 }

// A seat is room for one chat.
data Seats {
  ready: Int = 0,                // These are empty, and could take a chat now.
  resting: List<Duration> = [],  // How long each other empty one has yet to rest, in order.
  share: F64 = 0.0,              // How many this line has to itself in the long run, empty or not.
}

fn Seats.add(edit self, helper: Helper, now: MonotonicTime) {
  agent = helper.agent
  if agent.is_paused { return }
  empty = agent.profile.limit - agent.chat_count
  if now >= agent.rests_until {
    @ready += empty
  } else {
    @resting.grow_by(empty, agent.rests_until - now)
  }

  @share += F64(agent.profile.limit) * helper.share
}

// How long it takes for `count` seats to come free, if a chat and its breather take `turnaround`.
fn Seats.wait(self, count: Int, turnaround: Duration?) -> Duration? {
  if count <= @ready { return 0s }
  if @resting.get(count - @ready - 1) is some(rest) { return rest }
  if @share == 0.0 { return none }
  turns = F64(count - @ready - @resting.size) / @share
  busy = Duration.from_float_seconds((try turnaround).float_seconds() * turns)
  max(try busy, @resting.last() else 0s)
}

// The seats of the agents at some level or above, and how long a customer holds out for better.
data Tier { hold_time: Duration, seats: Seats }

// What the customers in one line can expect.
pub type Outlook { tiers: List<Tier>, turnaround: Duration? }

pub fn Outlook.new(
  policy: Policy,
  helpers: [Helper],
  chat_length: Duration?,
  now: MonotonicTime,
) -> Outlook {
  var seats = Seats {}, tiers = List<Tier>()
  for level in reverse novice..=expert {
    for helper in helpers {
      if helper.level == level { seats.add(helper, now) }
    }

    seats.resting.sort()
    tiers.push(Tier { hold_time: policy.hold_time(level), seats })
  }

  Outlook { tiers, turnaround: chat_length.map(length => length + policy.breather) }
}

// The rest of a customer's wait, where the first in line has position 1. It's none if no agent
// suits them, or if they need a chat to end and none ever has.
pub fn Outlook.estimate(self, position: Int, waited: Duration) -> Duration? {
  @tiers
    .filter_map(tier => max(try tier.seats.wait(position, @turnaround), tier.hold_time - waited))
    .min()
}

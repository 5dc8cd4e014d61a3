// What a supervisor sees of each topic.
import ./desk { Call }

pub data Waits { count: Int = 0, total: Duration = 0s }

fn Waits.add(edit self, wait: Duration) {
  @count += 1
  @total += wait
}

pub fn Waits.average(self) -> Duration? {
  if @count == 0 { none } else { @total / @count }
}

// What has become of a topic's calls since the server started.
pub data Outcomes { answered: Waits = Waits {}, abandoned: Waits = Waits {}, transferred: Int = 0 }

pub data TopicReport {
  outcomes: Outcomes,
  waiting: Int = 0,
  longest_wait: Duration? = none,
  chatting: Int = 0,
}

pub type Tally { by_topic: Map<Text, Outcomes> }

pub fn Tally.new(topics: [Text]) -> Tally {
  Tally { by_topic: Map.of(topics, topic => (topic, Outcomes {})) }
}

// A call counts as answered only once, however many of its agents drop or transfer it.
pub fn Tally.add_answered(edit self, call: Call, now: MonotonicTime) {
  if not call.was_answered_before { @by_topic[call.needs.topic].answered.add(now - call.arrived) }
}

pub fn Tally.add_abandoned(edit self, call: Call, now: MonotonicTime) {
  @by_topic[call.needs.topic].abandoned.add(now - call.arrived)
}

pub fn Tally.add_transferred(edit self, old_topic: Str) { @by_topic[old_topic].transferred += 1 }

pub fn Tally.report(self, calls: [Call], now: MonotonicTime) -> Map<Text, TopicReport> {
  var reports = Map<Text, TopicReport>()
  for topic, outcomes in @by_topic { reports[topic] = TopicReport { outcomes } }
  for call in calls {
    edit report = reports[call.needs.topic]
    if call.is_waiting() {
      report.waiting += 1
      report.longest_wait = max(report.longest_wait else 0s, now - call.arrived)
    } else {
      report.chatting += 1
    }
  }

  reports
}

// Which agents are good enough for a customer, and how that changes as the customer waits.

pub const novice = 1
pub const expert = 5

pub type Level = Int where novice <= it <= expert

pub data Needs { topic: Text, language: Text }

// An agent has no skill at all in a topic or a language that isn't listed.
pub data Skills { topics: Map<Text, Level>, languages: Map<Text, Level> }

pub type Delay = Duration where it >= 0s

pub data Policy {
  step: Delay,            // The bar for a topic drops by one level each time that this passes.
  language_level: Level,  // The bar for a language, which never drops.
  breather: Delay,        // The rest after a chat that an agent spoke in, ended or transferred.
}

// How long a customer holds out before accepting an agent with this level in their topic.
pub fn Policy.hold_time(self, level: Level) -> Duration {
  claim if level == expert { result == 0s } else { result >= @step }

  @step * (expert - level)
}

// The lowest level in their topic that a customer accepts after this wait.
pub fn Policy.bar(self, waited: Delay) -> Level {
  claim every level: Level { (level >= result) == (waited >= @hold_time(level)) }

  for level in novice..expert {
    if waited >= @hold_time(level) { return level }
  }

  expert
}

// The agent's level in the topic, or none if no wait would make them good enough.
pub fn Policy.topic_level(self, skills: Skills, needs: Needs) -> Level? {
  if (try skills.languages.get(needs.language)) < @language_level { return none }
  skills.topics.get(needs.topic)
}

pub spec fn Policy.speaks(self, skills: Skills, needs: Needs) -> Bool {
  skills.languages.get(needs.language) is some(level) and level >= @language_level
}

pub fn Policy.accepts(self, skills: Skills, needs: Needs, waited: Duration) -> Bool {
  claim result
    == (@speaks(skills, needs)
      and skills.topics.get(needs.topic) is some(level)
      and waited >= @step * (5 - level))

  @topic_level(skills, needs) is some(level) and waited >= @hold_time(level)
}

// Values and types that several modules' tests share.
import ./desk { Address, ChatLimit, Desk, Profile }
import ./menu { Menu }
import ./policy { Level, Needs, Policy, Skills }

pub const usual_menu = Menu.parse("billing,tech", "en,es") else panic("that's a menu")
pub const billing = Needs { topic: "billing", language: "en" }
pub const tech = Needs { topic: "tech", language: "en" }

// Where a call comes from, when that doesn't matter.
pub const home = Address(0)

pub fn new_desk() -> Desk {
  Desk.new(Policy { step: 30s, language_level: 3, breather: 15s })
}

// The time that is this long after a test's start.
pub fn at(elapsed: Duration) -> MonotonicTime { MonotonicTime.distant_past() + 1h + elapsed }

// An agent with the same level in both topics.
pub fn profile(
  level: Level,
  limit: ChatLimit = 1,
  english: Level = 3,
  name: Str = "ann",
) -> Profile {
  topics: Map<Text, Level> = Map.of_pairs([("billing", level), ("tech", level)])
  Profile { name, limit, skills: Skills { topics, languages: Map.of_pairs([("en", english)]) } }
}

pub type Few = Int where 0 <= it <= 4

// An agent's levels in two topics, or in two languages. They list at least one.
pub type Levels = first(Level) | second(Level) | both(Level, Level)

pub fn Levels.named(self, first: Text, second: Text) -> Map<Text, Level> {
  match self {
    :first(level) => Map.of_pairs([(first, level)])
    :second(level) => Map.of_pairs([(second, level)])
    :both(one, other) => Map.of_pairs([(first, one), (second, other)])
  }
}

const policy = Policy { step: 30s, language_level: 3, breather: 15s }
const needs = Needs { topic: "billing", language: "es" }

fn skills(billing: Level, es: Level) -> Skills {
  Skills { topics: Map.of_pairs([("billing", billing)]), languages: Map.of_pairs([("es", es)]) }
}

expect policy.accepts(skills(billing: 5, es: 3), needs, 0s)

test "each lower level is accepted exactly one step later" {
  (level, waited) = each((4, 30s), (3, 60s), (2, 90s), (1, 120s))
  expect not policy.accepts(skills(billing: level, es: 5), needs, waited - 1us)
  expect policy.accepts(skills(billing: level, es: 5), needs, waited)
}

test "no wait makes up for a weak language or a missing skill" (waited: Duration) {
  expect not policy.accepts(skills(billing: 5, es: 2), needs, waited)
  expect not policy.accepts(skills(billing: 5, es: 5), Needs { ..needs, language: "en" }, waited)
  expect not policy.accepts(skills(billing: 5, es: 5), Needs { ..needs, topic: "tech" }, waited)
}

test "with a step of zero, nobody holds out" {
  expect Policy { ..policy, step: 0s }.accepts(skills(billing: 1, es: 3), needs, 0s)
}

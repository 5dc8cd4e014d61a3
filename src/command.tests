fn opening(line: [u8]) -> Opening {
  Opening.parse(line, Menu.parse("billing,tech", "en,es") else panic("that's a menu"))
}

test "an agent signs in with a limit and a level for each skill" {
  skills = Skills {
    topics: Map.of_pairs([("billing", 5), ("tech", 1)]),
    languages: Map.of_pairs([("es", 3)]),
  }

  expect opening("agent secret 20 tech=1 es=3 billing=5") == :agent("secret", 20, skills)
}

test "a limit is from 1 to 20" {
  limit = each("0", "21", "-1", "two", "99999999999999999999")
  expect opening("agent secret {limit} tech=5 en=5") fails :bad_limit
}

test "skills need a topic and a language, each once, with levels from 1 to 5" {
  skills = each("", "tech=5", "en=5", "tech=0 en=5", "tech=5 en=6", "tech en=5", "tech=5 en=5 en=4")
  expect opening("agent secret 1 {skills}") fails :bad_skills
}

expect opening("agent secret 1 tech=5 en=5 fr=5") fails :unknown_skill
expect opening([0xff]) fails :bad_command

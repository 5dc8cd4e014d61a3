fn opening(line: [u8]) -> Opening {
  Opening.parse(line, Menu.parse("billing,tech", "en,es") else panic("that's a menu"))
}

test "an agent signs in with a limit and a level for each skill" {
  skills = Skills {
    topics: Map.of_pairs([("billing", 5), ("tech", 1)]),
    languages: Map.of_pairs([("es", 3)]),
  }

  expect opening("agent secret 20 tech=1 es=3 billing=5") == :agent("secret", 20, skills)
}

test "a limit is from 1 to 20" {
  limit = each("0", "21", "-1", "two", "99999999999999999999")
  expect opening("agent secret {limit} tech=5 en=5") fails :bad_limit
}

test "skills need a topic and a language, each once, with levels from 1 to 5" {
  skills = each("", "tech=5", "en=5", "tech=0 en=5", "tech=5 en=6", "tech en=5", "tech=5 en=5 en=4")
  expect opening("agent secret 1 {skills}") fails :bad_skills
}

expect opening("agent secret 1 tech=5 en=5 fr=5") fails :unknown_skill
expect opening([0xff]) fails :bad_command

expect CustomerCommand.parse("say ¿Qué  tal? ") == :say("¿Qué  tal?")
expect AgentCommand.parse("say 12 3 days") == :say(Ticket(12), "3 days")

test "a message can't be empty, or hold what could forge a line" {
  text = each("", "hi\rended 2", "\x1b[2J", "hi\u{2028}ended 2")
  expect CustomerCommand.parse("say {text}") fails :bad_message
  expect AgentCommand.parse("say 1 {text}") fails :bad_message
}

test "an agent has to name one ticket" {
  line = each("end", "end 1 2", "end 99999999999999999999", "say hello")
  expect AgentCommand.parse(line) fails :bad_command
}

test "no line makes a parser panic" (rest: List<u8>) {
  line = concat([each("", "call ", "agent secret 1 ", "say ", "end "), rest])
  _ = opening(line) catch _ {}
  _ = CustomerCommand.parse(line) catch _ {}
  _ = AgentCommand.parse(line) catch _ {}
}

import ./samples { usual_menu }

fn opening(line: [u8]) -> Opening { Opening.parse(line, usual_menu) }

fn from_agent(line: [u8]) -> AgentCommand { AgentCommand.parse(line, usual_menu) }

test "an agent signs in with a limit and a level for each skill" {
  skills = Skills {
    topics: Map.of_pairs([("billing", 5), ("tech", 1)]),
    languages: Map.of_pairs([("es", 3)]),
  }

  expect opening("agent secret 20 tech=1 es=3 billing=5") == :agent("secret", 20, skills)
}

test "a limit is from 1 to 20" {
  limit = each("0", "21", "-1", "two", "99999999999999999999")
  expect opening("agent secret {limit} tech=5 en=5") fails :bad_limit
  expect from_agent("limit {limit}") fails :bad_limit
}

expect from_agent(" limit  20 ") == :limit(20)

test "`limit` takes just one word, which is checked before its number" {
  expect from_agent(
    each("limit", "limit  ", "limit 2 3", "limit 2\t3", "limit 0 two")
  ) fails :bad_command
}

test "skills need a topic and a language, each once, with levels from 1 to 5" {
  skills = each("", "tech=5", "en=5", "tech=0 en=5", "tech=5 en=6", "tech en=5", "tech=5 en=5 en=4")
  expect opening("agent secret 1 {skills}") fails :bad_skills
}

expect opening("agent secret 1 tech=5 en=5 fr=5") fails :unknown_skill
expect opening([0xff]) fails :bad_command

expect CustomerCommand.parse("say ¿Qué  tal? ") == :say("¿Qué  tal?")
expect from_agent("say 12 3 days") == :say(Ticket(12), "3 days")

test "a message can't be empty, or hold what could forge a line" {
  text = each("", "hi\rended 2", "\x1b[2J", "hi\u{2028}ended 2")
  expect CustomerCommand.parse("say {text}") fails :bad_message
  expect from_agent("say 1 {text}") fails :bad_message
}

test "an agent has to name one ticket" {
  line = each("end", "end 1 2", "end 99999999999999999999", "say hello")
  expect from_agent(line) fails :bad_command
}

expect from_agent("transfer  7  tech  card  is fine ")
  == :transfer(Ticket(7), "tech", "card  is fine")

expect from_agent("transfer 7 tech  ") == :transfer(Ticket(7), "tech", none)

test "a transfer's form is checked first, then its topic, and then its note" {
  expect from_agent(
    each("transfer", "transfer 1 ", "transfer tech", "transfer x sales \x1b")
  ) fails :bad_command
  expect from_agent("transfer 1 {each("sales", "en")} \x1b") fails :unknown_topic
  expect from_agent("transfer 1 tech hi\rended 2") fails :bad_message
}

test "no line makes a parser panic" (rest: List<u8>) {
  line = concat([
    each("", "call ", "agent secret 1 ", "say ", "end ", "transfer ", "transfer 1 tech ", "limit "),
    rest,
  ])
  _ = opening(line) catch _ {}
  _ = CustomerCommand.parse(line) catch _ {}
  _ = from_agent(line) catch _ {}
}

import ./samples { usual_menu }

fn opening(line: [u8]) -> Opening { Opening.parse(line, usual_menu) }

fn from_agent(line: [u8]) -> AgentCommand { AgentCommand.parse(line, usual_menu) }

test "an agent signs in with a limit and a level for each skill" {
  skills = Skills {
    topics: Map.of_pairs([("billing", 5), ("tech", 1)]),
    languages: Map.of_pairs([("es", 3)]),
  }

  expect opening("agent secret 20 tech=1 es=3 billing=5") == :agent("secret", 20, skills)
}

test "a limit is from 1 to 20" {
  limit = each("0", "21", "-1", "two", "99999999999999999999")
  expect opening("agent secret {limit} tech=5 en=5") fails :bad_limit
  expect from_agent("limit {limit}") fails :bad_limit
}

expect from_agent(" limit  20 ") == :limit(20)

test "`limit` takes just one word, which is checked before its number" {
  expect from_agent(
    each("limit", "limit  ", "limit 2 3", "limit 2\t3", "limit 0 two")
  ) fails :bad_command
}

test "skills need a topic and a language, each once, with levels from 1 to 5" {
  skills = each("", "tech=5", "en=5", "tech=0 en=5", "tech=5 en=6", "tech en=5", "tech=5 en=5 en=4")
  expect opening("agent secret 1 {skills}") fails :bad_skills
}

expect opening("agent secret 1 tech=5 en=5 fr=5") fails :unknown_skill
expect opening([0xff]) fails :bad_command

expect CustomerCommand.parse("say ¿Qué  tal? ") == :say("¿Qué  tal?")
expect from_agent("say 12 3 days") == :say(Ticket(12), "3 days")

test "a message can't be empty, or hold what could forge a line" {
  text = each("", "hi\rended 2", "\x1b[2J", "hi\u{2028}ended 2")
  expect CustomerCommand.parse("say {text}") fails :bad_message
  expect from_agent("say 1 {text}") fails :bad_message
}

table is_refused(code_point: Int) -> Bool {
  0x09                  => false  // A tab.
  0x00..=0x1f           => true   // The other control characters.
  0x7f..=0x9f           => true
  0x2028..=0x2029       => true  // The line and paragraph separators.
  0x202a..=0x202e       => true  // These change the direction of all the text that follows.
  0x2066..=0x2069       => true
  0x10_fe80..=0x10_feff => true  // These stand for bytes that aren't UTF-8.
  else                  => false
}

test "every character inside a message or a note is kept as it is, unless it could do harm" {
  set_time_limit(120s)
  for code_point in 0..=0x10_ffff {
    text = "a{Char.of(u32(code_point)) else continue}b"
    if is_refused(code_point) {
      expect CustomerCommand.parse("say {text}") fails :bad_message
      expect from_agent("say 1 {text}") fails :bad_message
      expect from_agent("transfer 1 tech {text}") fails :bad_message
    } else {
      expect CustomerCommand.parse("say {text}") == :say(text)
      expect from_agent("say 1 {text}") == :say(Ticket(1), text)
      expect from_agent("transfer 1 tech {text}") == :transfer(Ticket(1), "tech", text)
    }
  }
}

test "tabs around a message are dropped, and one can't be all of it or end a command's word" {
  expect CustomerCommand.parse("say \thi\t") == :say("hi")
  expect CustomerCommand.parse("say \t") fails :bad_message
  expect CustomerCommand.parse("say\thi") fails :bad_command
}

test "an agent has to name one ticket" {
  line = each("end", "end 1 2", "end 99999999999999999999", "say hello")
  expect from_agent(line) fails :bad_command
}

expect from_agent("transfer  7  tech  card  is fine ")
  == :transfer(Ticket(7), "tech", "card  is fine")

expect from_agent("transfer 7 tech  ") == :transfer(Ticket(7), "tech", none)

test "a transfer's form is checked first, then its topic, and then its note" {
  expect from_agent(
    each("transfer", "transfer 1 ", "transfer tech", "transfer x sales \x1b")
  ) fails :bad_command
  expect from_agent("transfer 1 {each("sales", "en")} \x1b") fails :unknown_topic
  expect from_agent("transfer 1 tech hi\rended 2") fails :bad_message
}

test "no line makes a parser panic" (rest: List<u8>) {
  line = concat([
    each("", "call ", "agent secret 1 ", "say ", "end ", "transfer ", "transfer 1 tech ", "limit "),
    rest,
  ])
  _ = opening(line) catch _ {}
  _ = CustomerCommand.parse(line) catch _ {}
  _ = from_agent(line) catch _ {}
}

// The lines that clients send.
import ./desk { ChatLimit, Ticket }
import ./menu { Menu }
import ./notice { Message, Refusal, is_message }
import ./policy { Level, Needs, Skills }

// A connection's first line, which says who is on it.
pub type Opening =
  | call(needs: Needs, priority_code: Text?)
  | agent(token: Text, limit: ChatLimit, skills: Skills)
  | supervisor(token: Text)

pub type CustomerCommand = say(Message) | quit

pub type AgentCommand =
  | say(ticket: Ticket, message: Message)
  | end(Ticket)
  | transfer(ticket: Ticket, topic: Text, note: Message?)
  | limit(ChatLimit)
  | pause
  | resume
  | quit

pub type SupervisorCommand = report | quit

pub fn Opening.parse(line: [u8], menu: Menu) -> Opening fails Refusal {
  text = line.utf8() else fail Refusal.bad_command
  words = text.words().list()
  match words {
    ["call", topic, language] => :call(parse_needs(topic, language, menu), none)
    ["call", topic, language, code] => :call(parse_needs(topic, language, menu), code)
    ["agent", token, limit, ..] => :agent(token, parse_limit(limit), parse_skills(words[3..], menu))
    ["supervisor", token] => :supervisor(token)
    else => fail Refusal.bad_command
  }
}

fn parse_needs(topic: Str, language: Str, menu: Menu) -> Needs fails Refusal {
  if not menu.topics.has(topic) { fail Refusal.unknown_topic }
  if not menu.languages.has(language) { fail Refusal.unknown_language }
  Needs { topic, language }
}

fn parse_limit(word: Str) -> ChatLimit fails Refusal {
  number = word.parse_digits(10) else fail Refusal.bad_limit
  ChatLimit.of(number) else fail Refusal.bad_limit
}

fn parse_skills(words: [Str], menu: Menu) -> Skills fails Refusal {
  var topics = Map<Text, Level>(), languages = Map<Text, Level>()
  for word in words {
    (name, level) = parse_skill(word) else fail Refusal.bad_skills
    if topics.has(name) or languages.has(name) { fail Refusal.bad_skills }
    if menu.topics.has(name) {
      topics[name] = level
    } else if menu.languages.has(name) {
      languages[name] = level
    } else {
      fail Refusal.unknown_skill
    }
  }

  if topics.is_empty() or languages.is_empty() { fail Refusal.bad_skills }
  Skills { topics, languages }
}

// Reads a word such as "billing=5".
fn parse_skill(word: Str) -> (Str, Level)? {
  (name, digits) = word.cut('=')
  (name, try Level.of(try (try digits).parse_digits(10)))
}

pub fn CustomerCommand.parse(line: [u8]) -> CustomerCommand fails Refusal {
  match first_word(line.utf8() else fail Refusal.bad_command) {
    ("say", text) => :say(parse_message(text))
    ("quit", "") => :quit
    else => fail Refusal.bad_command
  }
}

pub fn AgentCommand.parse(line: [u8], menu: Menu) -> AgentCommand fails Refusal {
  match first_word(line.utf8() else fail Refusal.bad_command) {
    ("say", rest) => {
      (ticket, text) = first_word(rest)
      :say(parse_ticket(ticket), parse_message(text))
    }
    ("end", ticket) => :end(parse_ticket(ticket))
    ("transfer", rest) => parse_transfer(rest, menu)
    ("limit", rest) => {
      [word] = rest.words().list() else fail Refusal.bad_command
      :limit(parse_limit(word))
    }
    ("pause", "") => :pause
    ("resume", "") => :resume
    ("quit", "") => :quit
    else => fail Refusal.bad_command
  }
}

fn parse_transfer(text: Str, menu: Menu) -> AgentCommand fails Refusal {
  (number, rest) = first_word(text)
  (topic, note) = first_word(rest)
  ticket = parse_ticket(number)
  if topic.is_empty() { fail Refusal.bad_command }
  if not menu.topics.has(topic) { fail Refusal.unknown_topic }
  :transfer(ticket, topic, if note.is_empty() { none } else { parse_message(note) })
}

pub fn SupervisorCommand.parse(line: [u8]) -> SupervisorCommand? {
  SupervisorCommand.from_name(try line.trim().utf8())
}

fn parse_ticket(word: Str) -> Ticket fails Refusal {
  Ticket(word.parse_digits(10) else fail Refusal.bad_command)
}

fn parse_message(text: Str) -> Message fails Refusal {
  if not is_message(text) { fail Refusal.bad_message }
  text
}

// Returns the first word and the rest, without the spaces around either.
fn first_word(text: Str) -> (Str, Str) {
  (word, rest) = text.trim().cut(' ')
  (word, (rest else "").trim())
}

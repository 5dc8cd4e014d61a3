// The lines that the server sends.
import ./desk { Call, Ticket }
import ./history { Entry, Kept }
import ./menu { Menu }
import ./report { TopicReport }
import ./standing { Load, Place }

// With a control character, such as CR, a message could pass for another line or take over the
// reader's terminal.
pub type Message = Text where is_message(it)

pub fn is_message(text: Str) -> Bool {
  not text.is_empty() and text.chars.all(char => is_allowed(char))
}

// Pasted text often has tabs. Hebrew and Arabic often have these three marks, each of which only
// acts as an invisible letter of one direction.
fn is_allowed(char: Char) -> Bool {
  not char.is_unsafe_to_print() or char is '\t' | '\u{200e}' | '\u{200f}' | '\u{61c}'
}

// Why a line from a client had no effect.
pub type Refusal =
  | bad_command
  | unknown_topic
  | unknown_language
  | unknown_skill
  | bad_skills
  | bad_limit
  | bad_token
  | try_later
  | line_full
  | too_many_calls
  | bad_message
  | no_such_chat
  | same_topic
  | too_many_chats
  | too_fast
  | line_too_long

// Why the server is closing a connection.
pub type Farewell =
  | quit
  | chat_ended
  | replaced
  | too_slow
  | idle
  | line_too_long
  | server_full
  | shutdown

pub type Notice =
  | hello(Menu)
  | ticket(Ticket)
  | welcome(name: Text)
  | waiting(Place)
  | status(Load)
  | connected(agent_name: Text)
  | chat(call: Call, waited: Duration, history: Kept)
  | from_agent(Message)
  | from_customer(ticket: Ticket, message: Message)
  | requeued
  | transferred(topic: Text)
  | ended(Ticket)
  | topic(name: Text, report: TopicReport)
  | ok
  | error(Refusal)
  | bye(Farewell)

// For a `chat`, this is all that comes before its history's entries.
pub fn Notice.line(self) -> Text {
  match self {
    :hello(menu) => "hello topics={menu.topics.join(",")} languages={menu.languages.join(",")}\n"
    :ticket(ticket) => "ticket {Int(ticket)}\n"
    :welcome(name) => "welcome {name}\n"
    :waiting(place) =>
      "waiting position={place.position} level={place.bar} estimate={seconds(place.estimate)}\n"
    :status(load) =>
      "status {load.availability.name} chats={load.chats}/{load.limit} waiting={load.waiting}\n"
    :connected(agent_name) => "connected {agent_name}\n"
    :chat(call, waited, history) =>
      "chat {Int(call.ticket)} topic={call.needs.topic} language={call.needs.language}"
        + " priority={call.priority.name} waited={waited.seconds()}\n"
        + skipped_line(call.ticket, history.skipped)
    :from_agent(message) => "message {message}\n"
    :from_customer(ticket, message) => "message {Int(ticket)} {message}\n"
    :requeued => "requeued\n"
    :transferred(topic) => "transferred {topic}\n"
    :ended(ticket) => "ended {Int(ticket)}\n"
    :topic(name, report) => topic_line(name, report)
    :ok => "ok\n"
    :error(refusal) => "error {refusal.name}\n"
    :bye(farewell) => "bye {farewell.name}\n"
  }
}

fn skipped_line(ticket: Ticket, skipped: Int) -> Text {
  if skipped > 0 { "history {Int(ticket)} skipped {skipped}\n" } else { "" }
}

pub fn history_line(ticket: Ticket, entry: Entry) -> Text {
  "history {Int(ticket)} {describe(entry)}\n"
}

table describe(entry: Entry) -> Text {
  :customer(message)                     => "customer {message}"
  :agent(name, message)                  => "agent {name} {message}"
  :transfer(name, old_topic, some(note)) => "transfer {name} {old_topic} {note}"
  :transfer(name, old_topic, none)       => "transfer {name} {old_topic}"
}

fn topic_line(name: Str, report: TopicReport) -> Text {
  answered = report.outcomes.answered
  abandoned = report.outcomes.abandoned
  "topic {name} waiting={report.waiting} longest_wait={seconds(report.longest_wait)}"
    + " chatting={report.chatting}"
    + " answered={answered.count} answered_after={seconds(answered.average())}"
    + " abandoned={abandoned.count} abandoned_after={seconds(abandoned.average())}"
    + " transferred={report.outcomes.transferred}\n"
}

fn seconds(duration: Duration?) -> Text {
  if duration is some(known) { "{known.seconds()}" } else { "none" }
}

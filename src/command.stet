// The lines that clients send.
import ./policy { Needs }
import ./menu { Menu }
import ./notice { Refusal }

// A connection's first line, which says who is on it.
pub type Opening = | call(needs: Needs)

pub fn parse_opening(line: [u8], menu: Menu) -> Opening fails Refusal {
  text = line.utf8() else fail Refusal.bad_command
  match text.words().list() {
    ["call", topic, language] => :call(parse_needs(topic, language, menu))
    else => fail Refusal.bad_command
  }
}

fn parse_needs(topic: Str, language: Str, menu: Menu) -> Needs fails Refusal {
  if not menu.topics.has(topic) { fail Refusal.unknown_topic }
  if not menu.languages.has(language) { fail Refusal.unknown_language }
  Needs { topic, language }
}

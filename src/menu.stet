// The topics and languages that the desk offers. Callers can name only these, so a typo is refused
// at once and doesn't wait for an agent who will never come.

const max_name_size = 32

pub type Menu { pub readonly topics: List<Text>, pub readonly languages: List<Text> }

// Reads two comma-separated lists of names. No name may appear twice, even in different lists,
// since an agent signs in with both kinds on one line.
pub fn Menu.parse(topics: Str, languages: Str) -> Menu? {
  menu = Menu { topics: split_names(topics), languages: split_names(languages) }
  names = menu.topics + menu.languages
  if names.all(name => is_name(name)) and Set.of(names).size == names.size { menu } else { none }
}

fn split_names(list: Str) -> List<Text> { list.split(',').map(name => "{name}") }

fn is_name(text: Str) -> Bool {
  1 <= text.size <= max_name_size and text.bytes.all(byte => byte is 'a'..='z' | '0'..='9' | '-')
}

expect Menu.parse("billing,tech", "pt-br")
  == Menu { topics: ["billing", "tech"], languages: ["pt-br"] }

test "a name that's empty, repeated, too long or oddly spelled is refused" {
  expect Menu.parse(each("", "tech,", "tech,tech", "en", "Tech", "a b", "a=1"), "en") is none
  expect Menu.parse("a".repeat(32), "en") is not none
  expect Menu.parse("a".repeat(33), "en") is none
}

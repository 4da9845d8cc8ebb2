// Everyone sees a player's name, so it's kept too plain to pass for another or for a message.
pub type Name = Text where is_name(it)

fn is_name(text: Str) -> Bool {
  2 <= text.size <= 20 and text.bytes.all(byte => byte is 'a'..='z' | '0'..='9' | '_')
}

pub fn parse_name(typed: Str) -> Name? { Name.of(typed.lower_ascii()) }

expect parse_name("Ada_9") == "ada_9"

test "a name is short and plain" {
  expect parse_name(each("", "a", "ad a", "аda", "ada:", "a".repeat(21))) is none
}

// Turns the lines that a player types into commands.
import ./names { Name, parse_name }
import ./refusal { Refusal }

pub data Login { name: Name, password: Text }

pub type Command = help | quit | join(Login) | login(Login)

// What one player types reaches other players' terminals, so it can't hold control characters.
pub fn read_text(line: [u8]) -> Text {
  text = (line.utf8() else fail Refusal.unreadable).replace("\t", " ")
  if text.char_list().any(char => char.is_unsafe_to_print()) { fail Refusal.unreadable }
  text
}

pub fn parse(line: Str) -> Command {
  (verb, rest) = split_first_word(line)
  match verb.lower_ascii() {
    "help" => :help
    "quit" => :quit
    "join" => :join(parse_login(rest, "join NAME PASSWORD"))
    "login" => :login(parse_login(rest, "login NAME PASSWORD"))
    else => fail Refusal.not_a_command
  }
}

fn split_first_word(text: Str) -> (Str, Str) {
  (word, rest) = text.trim().cut(' ')
  (word, (rest else "").trim())
}

fn parse_login(text: Str, form: Str) -> Login {
  (name, password) = split_first_word(text)
  if password.is_empty() { fail Refusal.usage(form) }
  Login { name: parse_name(name) else fail Refusal.bad_name, password }
}

// A heading is a line that looks like `write` and at most some numbers, however it's mistyped. A
// letter may be pasted under it, so the lines that follow mustn't run as commands.
import unicode
import ./commands { is_only_numbers }

pub fn is_heading(line: [u8]) -> Bool {
  look = look_of(line).lower_ascii()
  (verb, rest) = unicode.split_prefix_where(look.trim(), char => unicode.is_letter(char))
  looks_like_write(verb.char_list()) and is_only_numbers(rest)
}

// A heading that has one is refused, since its writer can't see what's wrong with it.
pub fn has_odd_character(line: [u8]) -> Bool { line.any(byte => not is_plain(Char(byte))) }

// A letter of another alphabet among the others, such as a Cyrillic е, may be a look-alike.
fn looks_like_write(verb: [Char]) -> Bool {
  write = "write".char_list()
  verb.size == write.size
    and verb.any(char => is_plain(char))
    and every i in 0..write.size { verb[i] == write[i] or not is_plain(verb[i]) }
}

// Returns the plain text that a line could be taken for. One that isn't UTF-8 is read as Latin-1.
fn look_of(line: [u8]) -> Text {
  chars = line.utf8()?.char_list() else line.map(byte => Char(byte))
  var look = ""
  for char in chars {
    if is_plain(char) {
      look.push_char(char)
    } else if unicode.is_digit(char) {
      look.push('0')
    } else if not is_easily_missed(char) {
      look.add(unicode.nfkc("{char}"))
    }
  }

  look
}

fn is_plain(char: Char) -> Bool { char is ' '..='~' | '\t' }

fn is_easily_missed(char: Char) -> Bool {
  char.is_space()
    or char.is_unsafe_to_print()
    or unicode.is_default_ignorable(char)
    or unicode.category(char) is :format | :nonspacing_mark | :enclosing_mark
    or char == '\u{2800}'  // the blank in Braille
}

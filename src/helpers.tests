// What the tests of several modules share.
import unicode
import ./exchanges { Letter }
import ./letters { Post, Reply }
import ./names { Name }
import ./requirements { Forbidden, Phrase }
import ./words { words_in }

pub fn at_minute(minute: Int) -> Moment { Moment.epoch() + 1m * minute }

pub fn post(author: Str, text: Str, minute: Int = 0) -> Post {
  Post { author: Name.of(author) else panic("a bad name"), text, posted: at_minute(minute) }
}

pub fn reply(author: Str, text: Str, minute: Int = 0) -> Reply { Reply(post(author, text, minute)) }

pub fn letter(author: Str, text: Str, minute: Int = 0) -> Letter {
  Letter(post(author, text, minute))
}

pub fn forbidden(word: Str) -> Forbidden { Forbidden { written: word, word } }

// Its words are those that are read today, unless an older build saved others.
pub fn phrase(written: Str, words: List<Text>? = none) -> Phrase {
  Phrase { written, words: words else words_in(written) }
}

pub fn every_character() -> List<Char> {
  List.filled_by(0x11_0000, code => Char.of(u32(code))).filter_map(char => char)
}

// Those that a player could type in a reply or a letter.
pub fn typable_characters() -> List<Char> {
  every_character().filter(char => {
    unicode.category(char) is not :unassigned | :private_use and not char.is_unsafe_to_print()
  })
}

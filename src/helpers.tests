import ./exchanges { Letter }
import ./letters { Post, Reply }
import ./names { Name }
import ./requirements { Forbidden }

pub fn at_minute(minute: Int) -> Moment { Moment.epoch() + 1m * minute }

pub fn post(author: Str, text: Str, minute: Int = 0) -> Post {
  Post { author: Name.of(author) else panic("a bad name"), text, posted: at_minute(minute) }
}

pub fn reply(author: Str, text: Str, minute: Int = 0) -> Reply { Reply(post(author, text, minute)) }

pub fn letter(author: Str, text: Str, minute: Int = 0) -> Letter {
  Letter(post(author, text, minute))
}

pub fn forbidden(word: Str) -> Forbidden { Forbidden { written: word, word } }

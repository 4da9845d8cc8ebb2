// What players who are signed in are told as it happens.
import ./layout { letters_numbered }
import ./names { Name }

pub type News =
  | first_reply(author: Name, number: Int)
  | further_reply(author: Name, number: Int)
  | written(author: Name, numbers: List<Int>)
  | paradox(Int)

// A player isn't told what they did themselves.
pub fn bulletin(news: [News], reader: Name) -> Text {
  news.filter(item => item.author() != reader).map(item => "* {item.headline()}").join("\n")
}

fn News.author(self) -> Name? {
  match self {
    :first_reply(author, _) | :further_reply(author, _) | :written(author, _) => author
    :paradox(_) => none
  }
}

fn News.headline(self) -> Text {
  match self {
    :first_reply(author, number) => "Letter {number} is missing: {author} has replied to it."
    :further_reply(author, number) => "Letter {number} has another reply, from {author}."
    :written(author, numbers) => "{letters_numbered(numbers)} turned up, written by {author}."
    :paradox(number) => "Letter {number} never came. It's a paradox now."
  }
}

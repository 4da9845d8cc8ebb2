// The pieces that pages are made of.
import time
import unicode
import unicode/wrapping

const page_width = 76

// Wraps the text to the page. `first` begins its first row, and `rest` each of the others.
pub fn wrap(text: Str, first: Str, rest: Str) -> Text {
  width = F64(page_width - first.size)
  var rows = List<Text>()
  for index, row in wrapping.at_spaces(text, width, word => F64(unicode.display_width(word))) {
    rows.push("{if index == 0 { first } else { rest }}{row}".trim_end())
  }

  rows.join("\n")
}

// Every line of a player's text has a margin, so a client can't take it for the post office's own.
// A word that's wider than the page isn't broken, so a terminal may still wrap it past the margin.
pub fn in_margin(text: Str) -> Text { wrap(text, "  | ", "  | ") }

// The same margin, with each line's number in it.
pub fn numbered(lines: [Text]) -> Text {
  var rows = List<Text>()
  for index, line in lines {
    rows.push(wrap(line, "{index + 1} | ".pad_start(6), "    | "))
  }

  rows.join("\n")
}

pub fn bullets(items: [Text]) -> Text { items.map(item => wrap(item, "  - ", "    ")).join("\n") }

// Gives "Letter 3", or "Letters 3, 4 and 7".
pub fn letters_numbered(numbers: [Int]) -> Text {
  last = numbers.last() else panic("an exchange has a number")
  if numbers.size == 1 { return "Letter {last}" }
  "Letters {numbers[..numbers.size - 1].map(number => "{number}").join(", ")} and {last}"
}

pub fn date_and_time(moment: Moment) -> Text {
  clock = time.time_of_day(moment)
  "{time.date(moment)} {clock.hour.zero_pad(2)}:{clock.minute.zero_pad(2)} UTC"
}

// Rounds down, so that nobody is told that they have longer than they do.
pub fn time_left(left: Duration) -> Text {
  seconds = left.seconds()
  (days, hours, minutes) = (seconds / 86_400, seconds / 3_600 % 24, seconds / 60 % 60)
  if days > 0 { return "{days}d{unless_zero(hours, "h")}" }
  if hours > 0 { return "{hours}h{unless_zero(minutes, "m")}" }
  if minutes > 0 { return "{minutes}m{unless_zero(seconds % 60, "s")}" }
  "{seconds}s"
}

fn unless_zero(count: Int, unit: Str) -> Text {
  if count == 0 { "" } else { " {count}{unit}" }
}

expect in_margin("Dear Ada,\n\nRefused: no.") == "  | Dear Ada,\n  |\n  | Refused: no."
expect wrap("ab ".repeat(25), "- ", "  ") == "- {"ab ".repeat(24)}ab"
expect wrap("ab ".repeat(26), "- ", "  ") == "- {"ab ".repeat(24)}ab\n  ab"

expect numbered(["ab ".repeat(24), "", "No."])
  == "  1 | {"ab ".repeat(22)}ab\n    | ab\n  2 |\n  3 | No."

expect letters_numbered([3, 4, 7]) == "Letters 3, 4 and 7"

test time_left {
  59_999ms => "59s"
  24h      => "1d"
  90m      => "1h 30m"
  49h      => "2d 1h"
}

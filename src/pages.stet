// The text that players read. Each page is whole lines, without the last one's line ending.
import ./exchanges { Exchange }
import ./layout { bullets, date_and_time, in_margin, letters_numbered, time_left }
import ./letters { Missing, Post }
import ./refusal { Refusal }
import ./requirements { Requirement }
import ./state { State }

const exchanges_per_page = 5

pub const greeting = """
  REPLIES ARRIVE FIRST
  A post office where the answers come before their letters.
  Type help to learn how it works.
  """

pub const help = """
  join NAME PASSWORD    become a correspondent
  login NAME PASSWORD   come back as one
  reply TEXT            answer a new letter, which falls due in a day
  reply 30m TEXT        the same, but due in 30m, 2h, 7d or the like
  reply 3 TEXT          add your answer to those that letter 3 has
  write 3 TEXT          write letter 3
  write 3,5 TEXT        write one letter that is both 3 and 5
  read 3                read letter 3's replies, and what they require
  wall [PAGE]           read the completed exchanges
  quit                  leave
  """

pub fn letter(state: State, number: Int, now: Moment) -> Text {
  if state.exchange_of(number) is some(written) { return exchange(written) }
  missing = state.traveling_letter(number)
  [
    "Letter {number} is missing. Its postmark is {date_and_time(missing.due)}, {due(missing, now)}.",
    replies(missing.replies),
    "The letter must:",
    checklist(missing.requirements),
  ].join("\n")
}

// This is reading order: the letter comes first, though it was written last.
pub fn exchange(written: Exchange) -> Text {
  [
    "=== {letters_numbered(written.numbers)}, {date_and_time(written.letter.posted)} ===",
    "{written.letter.author} writes:",
    in_margin(written.letter.text),
    replies(written.replies),
  ].join("\n")
}

pub fn wall(state: State, asked: Int?) -> Text {
  if state.wall.size() == 0 { return "The wall is bare. No letter has been written yet." }
  page = choose_page(state.wall.size(), exchanges_per_page, asked)
  shown = state.wall.all().after(page.skipped).limit(exchanges_per_page).values()
  "{shown.map(written => exchange(written)).join("\n")}{page.footer("wall")}"
}

data Page { number: Int, last: Int, skipped: Int }

// Page 1 has the oldest items, so an item stays on its page. The newest page is the usual one.
fn choose_page(count: Int, per_page: Int, asked: Int?) -> Page {
  last = count.ceil_div(per_page)
  number = asked else last
  if not 1 <= number <= last { fail Refusal.no_such_page(last) }
  Page { number, last, skipped: (number - 1) * per_page }
}

fn Page.footer(self, command: Str) -> Text {
  if @last == 1 { return "" }
  other = if @number == 1 { 2 } else { @number - 1 }
  "\nThis is page {@number} of {@last}. For another, type: {command} {other}"
}

fn due(missing: Missing, now: Moment) -> Text {
  if missing.is_overdue(now) { "now due" } else { "due in {time_left(missing.due - now)}" }
}

fn replies(posts: [Post]) -> Text {
  posts.map(post => "{post.author} replies:\n{in_margin(post.text)}").join("\n")
}

fn checklist(requirements: [Requirement]) -> Text { bullets(requirements.map(it => it.describe())) }

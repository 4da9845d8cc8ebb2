// The text that players read. Each page is whole lines, without the last one's line ending.
import ./layout { bullets, date_and_time, in_margin, time_left }
import ./letters { Missing, Post }
import ./requirements { Requirement }
import ./state { State }

pub const greeting = """
  REPLIES ARRIVE FIRST
  A post office where the answers come before their letters.
  Type help to learn how it works.
  """

pub const help = """
  join NAME PASSWORD    become a correspondent
  login NAME PASSWORD   come back as one
  reply TEXT            answer a new letter, which falls due in a day
  reply 30m TEXT        the same, but due in 30m, 2h, 7d or the like
  reply 3 TEXT          add your answer to those that letter 3 has
  read 3                read letter 3's replies, and what they require
  quit                  leave
  """

pub fn letter(state: State, number: Int, now: Moment) -> Text {
  missing = state.traveling_letter(number)
  [
    "Letter {number} is missing. Its postmark is {date_and_time(missing.due)}, {due(missing, now)}.",
    replies(missing.replies),
    "The letter must:",
    checklist(missing.requirements),
  ].join("\n")
}

fn due(missing: Missing, now: Moment) -> Text {
  if missing.is_overdue(now) { "now due" } else { "due in {time_left(missing.due - now)}" }
}

fn replies(posts: [Post]) -> Text {
  posts.map(post => "{post.author} replies:\n{in_margin(post.text)}").join("\n")
}

fn checklist(requirements: [Requirement]) -> Text { bullets(requirements.map(it => it.describe())) }

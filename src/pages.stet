// The text that players read. Each page is whole lines, without the last one's line ending.
import ./desks { Draft, Label }
import ./exchanges { Exchange, Numbered }
import ./layout { bullets, date_and_time, in_margin, letters_numbered, numbered, time_left, wrap }
import ./letters { Missing, Post }
import ./names { Name }
import ./refusal { Refusal }
import ./requirements { Requirement, describe_without_repeats }
import ./state { State }

const letters_per_page = 10
const own_replies_shown = 30
const exchanges_per_page = 5
const paradoxes_per_page = 5

pub const greeting = """
  REPLIES ARRIVE FIRST
  A post office where the answers come before their letters.
  Type help to learn how it works.
  """

pub const help = """
  First someone replies to a letter that nobody has written. The reply marks
  its claims about that letter in three ways:
    "the tide was late"   the letter says this, word for word
    [brass key]           the letter encloses this object
    ~mother~              the letter never mentions this word
  Adding 's still mentions a word, so ~mother~ also forbids "mother's".
  Then another player writes a letter that fits, before its postmark falls
  due. If nobody does, it becomes a paradox. For example:
    reply Thanks for the [brass key]. "The tide was late"? No word of ~mother~!
    write 1 The tide was late, so I'm sending the [brass key] ahead of me.
  The commands are:
    join NAME PASSWORD    become a correspondent
    login NAME PASSWORD   come back as one
    letters [PAGE]        list the missing letters, the soonest due first
    read 3                read all that there is of letter 3
    reply TEXT            reply to a new letter, which falls due in a day
    reply 30m TEXT        the same, but due in 30m, 2h, 7d or the like
    reply 3 TEXT          add your reply to those that letter 3 has
    write 3 TEXT          write letter 3
    write 3,5 TEXT        write one letter that is both 3 and 5
    write 3               write it over several lines
    mine                  see what became of the letters you replied to
    wall [PAGE]           read the completed exchanges
    paradoxes [PAGE]      read the replies whose letters never came
    quit                  leave
  Your desk holds five unfinished letters, drafts A to E, that only you see.
  A letter of several lines is kept there if it's refused, or if you end it
  with a line of just /keep.
    desk                  list your drafts, and whether each fits
    desk A                read draft A, and why it would be refused
    amend A 3 TEXT        replace its line 3, or with no text remove it
    insert A 3 TEXT       add a line before line 3, or after a last line 2
    address A 2,5         make it a letter for 2 and 5 instead
    send A                send it as a letter
    burn A                throw it away
  """

pub const skipping =
  "Anything you send now is skipped, until a line of just a full stop (.) or /cancel."

pub fn invitation(state: State) -> Text {
  match state.traveling.size() {
    0 => "No letter is missing. Post a reply, and one will be."
    1 => "One letter is missing. Type letters to see it."
    else => "{state.traveling.size()} letters are missing. Type letters to see them."
  }
}

pub fn letter(state: State, number: Int, now: Moment) -> Text {
  if state.exchange_of(number) is some(written) { return exchange(written) }
  if state.paradox_of(number) is some(lapsed) { return paradox(lapsed) }
  missing = state.traveling_letter(number)
  [
    "Letter {number} is missing. Its postmark is {date_and_time(missing.due)}, {due(missing, now)}.",
    replies(missing.replies),
    "The letter must:",
    checklist(missing.requirements),
  ].join("\n")
}

pub fn blank_sheet(awaited: [Numbered], is_desk_full: Bool) -> Text {
  warning = if is_desk_full { "Your desk is full, so this letter can't be kept.\n" } else { "" }
  [
    "Your letter must:",
    checklist(awaited.flat_map(one => one.missing.requirements)),
    "{warning}Write away. End with a line of just a full stop (.) to send it, /keep to put",
    "it on your desk, or /cancel.",
  ].join("\n")
}

pub fn accepted(written: Exchange) -> Text {
  "Your letter fits, and goes up on the wall.\n{exchange(written)}"
}

pub fn refused(refusal: Refusal) -> Text { "Refused: {refusal.explanation()}" }

pub const not_kept = "It wasn't kept."

pub fn on_desk(label: Label) -> Text { "It's on your desk as draft {label}." }

pub fn desk(state: State, owner: Name, now: Moment) -> Text {
  labels = state.desks.labels_in_use(owner)
  if labels.is_empty() { return "Your desk is empty." }
  labels
    .map(label => {
      kept = state.desks.draft(owner, label)
      draft_heading(label, kept, fits: state.objection_to(kept, owner, now) is none)
    })
    .join("\n")
}

pub fn draft(state: State, owner: Name, label: Label, now: Moment) -> Text {
  kept = state.desks.draft(owner, label)
  objection = state.objection_to(kept, owner, now)
  reason = if objection is some(it) { "\nIt would be refused: {it.explanation()}" } else { "" }
  "{draft_heading(label, kept, fits: objection is none)}\n{numbered(kept.lines())}{reason}"
}

fn draft_heading(label: Label, kept: Draft, fits: Bool) -> Text {
  numbers = kept.numbers.map(number => "{number}").join(",")
  "Draft {label}, for {numbers}: {if fits { "fits" } else { "doesn't fit" }}."
}

pub fn missing_letters(state: State, asked: Int?, now: Moment) -> Text {
  if state.traveling.size() == 0 { return invitation(state) }
  page = choose_page(state.traveling.size(), letters_per_page, asked else 1)
  numbers = state.soonest_due(page.skipped + letters_per_page)
  shown =
    numbers[page.skipped..].map(number => summary(number, state.traveling_letter(number), now))
  "{shown.join("\n")}{page.footer("letters")}"
}

fn summary(number: Int, missing: Missing, now: Moment) -> Text {
  repliers = Set.of(missing.replies.map(reply => Text(reply.author))).keys().join(", ")
  heading = "Letter {number}, {due(missing, now)}, answered by {repliers}, must:"
  "{wrap(heading, "", "  ")}\n{checklist(missing.requirements)}"
}

pub fn own_replies(state: State, player: Name, now: Moment) -> Text {
  numbers = state.answered_by(player, own_replies_shown)
  if numbers.is_empty() { return "You haven't replied to anything yet." }
  numbers.map(number => "Letter {number} {fate(state, number, now)}.").join("\n")
}

fn fate(state: State, number: Int, now: Moment) -> Text {
  if state.exchange_of(number) is some(written) { return "was written by {written.letter.author}" }
  if state.paradox_of(number) is not none { return "never came, and is a paradox" }
  "is missing, and {due(state.traveling_letter(number), now)}"
}

// This is reading order: the letter comes first, though it was written last.
pub fn exchange(written: Exchange) -> Text {
  [
    "=== {letters_numbered(written.numbers)}, {date_and_time(written.letter.posted)} ===",
    "{written.letter.author} writes:",
    in_margin(written.letter.text),
    replies(written.replies),
  ].join("\n")
}

pub fn wall(state: State, asked: Int?) -> Text {
  if state.wall.size() == 0 { return "The wall is bare. No letter has been written yet." }
  page = choose_page(state.wall.size(), exchanges_per_page, asked)
  shown = state.wall.all().after(page.skipped).limit(exchanges_per_page).values()
  "{shown.map(written => exchange(written)).join("\n")}{page.footer("wall")}"
}

fn paradox(lapsed: Numbered) -> Text {
  [
    "=== Paradox: letter {lapsed.number}, {date_and_time(lapsed.missing.due)} ===",
    "Nobody ever wrote it, and yet:",
    replies(lapsed.missing.replies),
  ].join("\n")
}

pub fn paradoxes(state: State, asked: Int?) -> Text {
  if state.paradoxes.size() == 0 {
    return "There are no paradoxes. Cause and effect are holding up."
  }

  page = choose_page(state.paradoxes.size(), paradoxes_per_page, asked)
  shown = state.paradoxes.all().after(page.skipped).limit(paradoxes_per_page).values()
  "{shown.map(lapsed => paradox(lapsed)).join("\n")}{page.footer("paradoxes")}"
}

data Page { number: Int, last: Int, skipped: Int }

// Gives the last page unless another is asked for. On the wall and among the paradoxes that's the
// newest, and an item stays on its page for good.
fn choose_page(count: Int, per_page: Int, asked: Int?) -> Page {
  last = count.ceil_div(per_page)
  number = asked else last
  if not 1 <= number <= last { fail Refusal.no_such_page(last) }
  Page { number, last, skipped: (number - 1) * per_page }
}

fn Page.footer(self, command: Str) -> Text {
  if @last == 1 { return "" }
  "\nThis is page {@number} of {@last}. For another, type {command} and its number."
}

fn due(missing: Missing, now: Moment) -> Text {
  if missing.is_overdue(now) { "now due" } else { "due in {time_left(missing.due - now)}" }
}

fn replies(posts: [Post]) -> Text {
  posts.map(post => "{post.author} replies:\n{in_margin(post.text)}").join("\n")
}

// An upgrade can leave a letter with no requirement, and a page can't have a blank line.
fn checklist(requirements: [Requirement]) -> Text {
  if requirements.is_empty() {
    bullets(["have some words"])
  } else {
    bullets(describe_without_repeats(requirements))
  }
}

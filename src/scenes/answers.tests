// The answers that many scenes expect. They're spelled out, so that they check the program's own.

pub const signed_out = "Refused: that's for correspondents. Use join or login first."
pub const empty_desk = "Your desk is empty."
pub const not_kept = "It wasn't kept."

pub const skipping =
  "Anything you send now is skipped, until a line of just a full stop (.) or /cancel."

pub fn on_desk(label: Str) -> Text { "It's on your desk as draft {label}." }

// Returns the two answers to a `write` line that's refused, and to the letter that's under it.
pub fn skipped_after(refusal: Str) -> Text { "Refused: {refusal}\n{skipping}\n\nNothing was sent." }

pub fn refused_for(number: Int, requirement: Str) -> Text {
  "Refused: your letter doesn't fit its replies.\n  - letter {number} must {requirement}"
}

pub fn promised(object: Str, number: Int) -> Text {
  "Refused: [{object}] is promised to letter {number}, which is still traveling."
}

pub fn checklist_in(page: Str) -> List<Text> { lines_after("  - ", page) }

// Returns the lines of a page that players wrote.
pub fn texts_in(page: Str) -> List<Text> { lines_after("  | ", page) }

// Returns the rest of each line that begins so.
pub fn lines_after(start: Str, page: Str) -> List<Text> {
  page.lines().filter_map(line => line.strip_prefix(start).map(it => Text(it)))
}

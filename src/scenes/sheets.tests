// Letters of several lines, and the lines that are skipped when their `write` is refused.
import unicode
import server/scenarios { wait, write_bytes }
import ../helpers { every_character }
import ./answers { empty_desk, not_kept, on_desk, refused_for, skipped_after, skipping, texts_in }
import ./client { answer_in, expect_written, join, keep, listen, send, type_letter, with_server }

with scenarios

test "the prompt for a letter of several lines gives each way to end it" {
  with_server(() => {
    join(["ada", "bob"])
    _ = send("ada", "reply No ~cat~?")
    expect send("bob", "write 1") == """
      Your letter must:
        - never mention ~cat~
      Write away. End with a line of just a full stop (.) to send it, /keep to put
      it on your desk, or /cancel.
      """
  })
}

test "a letter can be written over several lines, and the news waits for it" {
  with_server(() => {
    join(["ada", "bob"])
    _ = send("ada", `reply "quit while the tide is low"`)
    expect send("ada", "write 1")
      == "Refused: you replied to letter 1, so someone else has to write it.\n{skipping}"
    expect send("ada", "/cancel") == "Nothing was sent."
    expect send("bob", "write 1").starts_with("Your letter must:\n  - say \"quit while")
    _ = send("ada", "reply ~rain~")
    expect listen("bob") == ""

    answer = write_bytes("bob", "Dear Ada,\n\nquit\nwhile the tide is low.\n.\n", 10s).bytes()
    expect answer.contains(
      "bob writes:\n  | Dear Ada,\n  |\n  | quit\n  | while the tide is low.\n"
    )
    expect answer.ends_with("* Letter 2 is missing: ada has replied to it.\n\n")
  })
}

test "a typed letter that's canceled, unreadable or overtaken by a reply isn't posted" {
  with_server(() => {
    join(["ada", "bob"])
    _ = send("ada", "reply ~rain~")
    _ = send("bob", "write 1")
    expect send("bob", "Sun.\n/cancel") == "You tear the letter up."
    _ = send("bob", "write 1")
    expect send("bob", "Sun.\u{7}\nquit\n.")
      == "Refused: a line has to be UTF-8 text with no control characters.\n{not_kept}"
    _ = send("bob", "write 1")
    _ = send("ada", "reply 1 ~sun~")
    expect send("bob", "Sun.\n.") == "{refused_for(1, "never mention ~sun~")}\n{on_desk("A")}"
    expect send("bob", "wall").starts_with("The wall is bare.")
  })
}

test "an ending is in lower case, and may be indented, but a letter's indents aren't kept" {
  with_server(() => {
    join(["ada", "bob"])
    _ = send("ada", "reply No ~rain~.")
    expect type_letter("bob", "1", "  Sun.\n/CANCEL\n/Keep", "  .").starts_with("Your letter fits")
    expect texts_in(send("bob", "wall")) == ["Sun.", "/CANCEL", "/Keep", "No ~rain~."]
    expect send("bob", "desk") == empty_desk
  })
}

// ## Skipped lines

test "a letter that's pasted just after someone else wrote it is skipped" {
  with_server(() => {
    join(["ada", "bob", "cy"])
    _ = send("ada", "reply Thanks for the [brass key].")
    _ = send("cy", "write 1 Here's the [brass key].")
    _ = listen("bob")
    expect send("bob", "write 1\nDear Ada,\nReply soon, and keep the [key].\nQuit worrying.\n.")
      == skipped_after("letter 1 has been written. It's on the wall.")
    expect send("bob", "letters").starts_with("No letter is missing.")
  })
}

test "a letter that a guest pastes is skipped" {
  with_server(() => {
    expect send("guest", "write 1\nJoin us for dinner on Sunday.\n/cancel")
      == skipped_after("that's for correspondents. Use join or login first.")
    join(["us"])
  })
}

test "any lines are skipped under mistyped numbers, but none under a letter of one line" {
  with_server(() => {
    join(["ada", "bob"])
    _ = send("ada", `reply "hello"`)
    _ = listen("bob")
    pasted = concat(["write 1, 2\n", "reply \"x\"\n".repeat(300), [u8(0xff)], "\n.\n"])
    expect answer_in(write_bytes("bob", pasted, 10s).bytes())
      == skipped_after("the form is: write NUMBER[,NUMBER...] [TEXT]")
    expect send("bob", "mine") == "You haven't replied to anything yet."

    expect send("bob", "write 1 Goodbye.") == refused_for(1, `say "hello"`)
    expect_written("1", "Hello.")
  })
}

test "a write with anything else after its number skips nothing" {
  with_server(() => {
    join(["ada", "bob"])
    _ = send("ada", "reply No ~rain~.")
    expect send("bob", "write 1:") == "Refused: the form is: write NUMBER[,NUMBER...] [TEXT]"
    expect send("bob", "desk") == empty_desk
    expect_written("1", "and 2")
    expect texts_in(send("bob", "wall")) == ["and 2", "No ~rain~."]
  })
}

test "skipped lines get no answer, and the news waits for them" {
  with_server(() => {
    join(["ada", "bob"])
    expect send("bob", "write 9") == "Refused: there's no letter 9.\n{skipping}"
    _ = send("ada", "reply ~rain~")
    expect send("bob", "help") == "" and listen("bob") == ""
    expect write_bytes("bob", " . \r\n", 10s).bytes().utf8_lossy()
      == "Nothing was sent.\n\n* Letter 1 is missing: ada has replied to it.\n\n"
  })
}

test "an overlong line or a long silence closes a connection that's skipping" {
  with_server(() => {
    for name in ["long", "quiet"] { expect send(name, "write").ends_with(skipping) }
    expect send("long", "a".repeat(9_001)) == "That line is too long, so the counter closes."
    wait(6m)
    expect listen("quiet") == "You've been quiet for a while, so the counter closes."
  })
}

test "/keep ends the skipping under a refused write, and keeps nothing" {
  with_server(() => {
    join(["ada", "bob"])
    _ = send("ada", "reply No ~cat~?")
    keep("bob", "1", "Woof.")
    expect send("bob", "write 1 2\nBurn a\n/keep")
      == skipped_after("the form is: write NUMBER[,NUMBER...] [TEXT]")
    expect send("bob", "read 1").starts_with("Letter 1 is missing.")
    expect send("bob", "desk") == "Draft A, for 1: fits."
  })
}

// Letter 1 takes almost any text, bob replied to 2, 3 is written, 4 is a paradox, and 9 is unknown.
fn post_letters_of_every_kind() {
  join(["ada", "bob"])
  for line in ["reply ~rain~", "reply ~snow~", "reply ~hail~", "reply 1m ~fog~"] {
    _ = send("ada", line)
  }

  for line in ["reply 2 ~sleet~", "write 3 Sun."] { _ = send("bob", line) }
  wait(1m)
  _ = listen("bob")
}

table AfterWrite | typed: Str {
  open           | " 1"
  own            | " 2"
  written        | " 3"
  lapsed         | " #4"
  unknown        | " 9"
  digit          | "1"
  comma          | ","
  hash           | "#"
  space          | " "
  tab            | "\t"
  no_break_space | "\u{a0}"
  too_many       | " 1,2,3,4,5,6,7,8,9,10,11"
}

table Pasted | line: Str {
  prose      | "Dear Ada,"
  blank      | ""
  full_stops | ".."
  unreadable | "\u{7}"
  reply      | "Reply soon, and keep the [key]."
  join       | "Join us for dinner on Sunday."
  write      | "write 1"
  letter     | "Write 1 more time."
  help       | "Help me."
  wall       | "wall"
  quit       | "Quit worrying."
}

// Whatever becomes of the `write` line, only it and the letter's end are answered.
fn expect_no_line_runs(connection: Str, heading: Str, lines: [Pasted]) {
  pasted = lines.map(it => "{it.line}\n").join("")
  answers = send(connection, "{heading}\n{pasted}/cancel").split_text("\n\n")
  expect answers.size == 2
  expect answers[1]
    == if answers[0].ends_with(skipping) { "Nothing was sent." } else { "You tear the letter up." }
  expect send(connection, "read 5") == "Refused: there's no letter 5."
}

test "no line that's pasted under a write and its numbers runs as a command" (
  is_guest: Bool,
  after: List<AfterWrite>,
  lines: List<Pasted>,
) {
  with_server(() => {
    post_letters_of_every_kind()
    heading = " Write{after.first_items(100).map(it => it.typed).join("")}"
    _ = send("guest", "letters")
    expect_no_line_runs(if is_guest { "guest" } else { "bob" }, heading, lines)
  })
}

// As the text of a letter, the second of these numbers would fit.
test "numbers that lack their comma are refused, and no line under them runs as a command" {
  with_server(() => {
    post_letters_of_every_kind()
    heading = each("write 1 2", "write 1 ,2")
    expect_no_line_runs("bob", heading, Pasted.all)
    expect send("bob", "{heading}\n.")
      == skipped_after("the form is: write NUMBER[,NUMBER...] [TEXT]")
    expect send("bob", "write 1\n2\n.").contains("Your letter fits")
  })
}

// ## A `write` with an odd character

const odd_heading = "that line has an odd or invisible character. Type it again by hand."

test "a letter that's pasted under a write with an odd or invisible character is skipped" {
  with_server(() => {
    join(["ada", "bob"])
    _ = send("ada", "reply No ~mother~.")
    _ = listen("bob")
    letter = "Dear Ada,\nReply soon, and bring the [ladder].\n."
    for heading in [
      "\u{a0}write 1",
      "\u{feff}write 1",
      "\u{3000}write 1",
      "write 1\u{200b}",
      "write 1\u{200e}",
      "wri\u{ad}te 1",
      "write \u{ff11}",
    ] {
      expect send("bob", "{heading}\n{letter}") == skipped_after(odd_heading)
      expect send("bob", "letters").count("Letter ") == 1
      expect send("bob", "desk") == empty_desk
    }

    expect send("bob", "  write 1\n{letter}").contains("Your letter fits")
  })
}

// Returns each way that one odd character can be in a line that still looks like `write #1,2`.
fn disguises_with(char: Char) -> List<Text> {
  heading = "write #1,2"
  if char is ' '..='~' | '\t' | '\n' | '\r' or unicode.category(char) is :unassigned { return [] }
  if char.is_space() or char.is_unsafe_to_print() or unicode.is_default_ignorable(char) {
    return [0, 3, 5, 8, 10].map(at => "{heading[..at]}{char}{heading[at..]}")
  }

  plain = if unicode.is_digit(char) { "1" } else { unicode.nfkc("{char}").lower_ascii() }
  if plain.size == 1 and heading.contains(plain) { [heading.replace(plain, "{char}")] } else { [] }
}

test "no line runs under what looks like a write and its numbers, whichever character is odd" {
  var headings = every_character().flat_map(char => disguises_with(char))

  // Each of these is a blank in Braille, a keycap, or has a Cyrillic or a Turkish letter.
  headings.extend(["\u{2800}write 1", "write 1\u{fe0f}\u{20e3}", "writ\u{435} 1", "WRİTE 1"])
  with_server(() => {
    post_letters_of_every_kind()
    connection = each("guest", "bob")
    for some_headings in headings.chunks(100) {
      pasted = some_headings.map(it => "{it}\nReply soon, and keep the [key].\n.").join("\n")
      expect send(connection, pasted)
        == some_headings.map(_ => skipped_after(odd_heading)).join("\n\n")
    }
  })
}

test "a no-break space is also noticed from a client that sends Latin-1" {
  with_server(() => {
    pasted = concat([[u8(0xa0)], "write 1\nJoin us for dinner on Sunday.\n.\n"])
    expect answer_in(write_bytes("guest", pasted, 10s).bytes()) == skipped_after(odd_heading)
  })
}

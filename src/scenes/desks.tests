// Keeping, editing, sending and burning drafts.
import tasks
import server/scenarios { close, kill, set_disk_fault, start, wait }
import ../refusal { Refusal }
import ./answers { empty_desk, not_kept, on_desk, refused_for, signed_out }
import ./client { join, keep, listen, log_in, send, type_letter, wait_for_saves, with_server }

with scenarios

const no_draft_a = "Refused: there's no draft A on your desk."

test "a refused letter is kept, amended and sent" {
  with_server(() => {
    join(["ada", "bob"])
    _ = send("ada", "reply Thanks for the [brass key]. No word of ~mother~!")
    refusal = refused_for(1, "never mention ~mother~")
    expect type_letter("bob", "1", "Dear Ada,\n\nMother sends the [brass key].", ".")
      == "{refusal}\n{on_desk("A")}"
    expect send("bob", "desk") == "Draft A, for 1: doesn't fit."
    expect send("bob", "desk a") == """
      Draft A, for 1: doesn't fit.
        1 | Dear Ada,
        2 |
        3 | Mother sends the [brass key].
      It would be refused: {refusal.trim_prefix("Refused: ")}
      """

    amended = send("bob", "amend A 3 Father sends the [brass key].")
    expect amended.starts_with("Draft A, for 1: fits.") and amended == send("bob", "desk A")
    expect send("bob", "send A").starts_with("Your letter fits")
    expect send("guest", "wall")
      .contains("bob writes:\n  | Dear Ada,\n  |\n  | Father sends the [brass key].\nada replies:")
    expect send("bob", "desk") == empty_desk
    expect send("bob", "send A") == no_draft_a
  })
}

test "a kept draft is private, survives a crash, and is judged afresh" {
  with_server(() => {
    join(["ada", "bob", "cy"])
    _ = send("ada", `reply "the tide was late"`)
    keep("bob", "1", "The tide was late.")
    expect listen("ada") == ""
    expect send("cy", "desk") == empty_desk
    expect send("guest", "desk") == signed_out
    for line in ["desk A", "send A", "burn A", "amend A 1 x", "insert A 1 x", "address A 1"] {
      expect send("cy", line) == no_draft_a
      expect send("guest", line) == signed_out
    }

    kill()
    start([])
    for name in ["bob", "cy"] { log_in("{name} again", name) }
    expect send("bob again", "desk A") == "Draft A, for 1: fits.\n  1 | The tide was late."
    _ = send("cy again", "reply 1 And the [owl]?")
    expect send("bob again", "send A") == refused_for(1, "enclose [owl]")
    expect send("bob again", "desk") == "Draft A, for 1: doesn't fit."
    expect send("bob again", "insert A 2 Here's an [owl].")
      == "Draft A, for 1: fits.\n  1 | The tide was late.\n  2 | Here's an [owl]."
  })
}

test "a desk lists its drafts in order, and shows each with its lines and its faults" {
  with_server(() => {
    join(["ada", "bob"])
    for line in ["reply ~rain~", "reply ~snow~", "reply [cup]"] { _ = send("ada", line) }
    keep("bob", "2,1", "Sun.")
    keep("bob", "3", "\n Dear Ada,\n\nA [cup.\n", "B")
    expect send("bob", "desk") == "Draft A, for 1,2: fits.\nDraft B, for 3: doesn't fit."
    expect send("bob", "desk b") == """
      Draft B, for 3: doesn't fit.
        1 | Dear Ada,
        2 |
        3 | A [cup.
      It would be refused: a mark is opened and never closed.
      """
  })
}

test "a letter that another player overtakes is kept, and can be addressed anew" {
  with_server(() => {
    join(["ada", "bob", "cy"])
    for line in [`reply "red"`, `reply "blue"`] { _ = send("ada", line) }
    _ = send("bob", "write 1,2\nRed and blue.")
    _ = send("cy", "write 1 Red.")
    expect send("bob", ".")
      == "Refused: letter 1 has been written. It's on the wall.\n{on_desk("A")}"
    expect send("bob", "address A 1") == "Refused: letter 1 has been written. It's on the wall."
    expect send("bob", "address A 9") == "Refused: there's no letter 9."
    expect send("bob", "desk") == "Draft A, for 1,2: doesn't fit."
    expect send("bob", "address A 2") == "Draft A, for 2: fits.\n  1 | Red and blue."
    expect send("bob", "send A").contains("goes up on the wall.\n=== Letter 2,")
  })
}

test "a draft reserves no object or time, and outlasts its letter" {
  with_server(() => {
    join(["ada", "bob", "cy"])
    _ = send("ada", `reply 1m "hello"`)
    keep("bob", "1", "Hello, and have an [owl].")
    expect send("bob", "desk") == "Draft A, for 1: fits."
    expect send("cy", "reply Thanks for the [owl].").contains("Letter 2 is missing.")
    expect send("bob", "desk") == "Draft A, for 1: doesn't fit."
    expect send("bob", "desk A")
      .ends_with("[owl] is promised to letter 2, which is still traveling.")

    wait(1m)
    _ = listen("bob")
    expect send("bob", "read 1").starts_with("=== Paradox")
    for line in ["desk A", "address A 1"] {
      expect send("bob", line).ends_with("it's a paradox now.")
    }

    expect send("bob", "address A 2").starts_with("Draft A, for 2: fits.")

    _ = send("bob", "reply 2 No ~cat~?")
    expect send("bob", "desk") == "Draft A, for 2: doesn't fit."
    for line in ["send A", "address A 2"] {
      expect send("bob", line)
        == "Refused: you replied to letter 2, so someone else has to write it."
    }
  })
}

test "an edit is refused if there's no such line, or it would leave a draft blank or too long" {
  with_server(() => {
    join(["ada", "bob"])
    _ = send("ada", `reply "hello"`)
    keep("bob", "1", List.filled(200, Text("x")).join("\n"))
    before = send("bob", "desk A")
    expect before.contains("\n200 | x\n")
    expect send("bob", "insert A 1 x").starts_with("Refused: a letter can have up to")
    for line in ["amend A 0 x", "amend A 201 x"] {
      expect send("bob", line) == "Refused: there's no such line. The last is 200."
    }

    expect send("bob", "amend F 1 x") == "Refused: there's no draft F on your desk."
    expect send("bob", "desk A") == before

    keep("bob", "1", "one\n\ntwo", "B")
    amended = send("bob", "amend B 1")
    expect amended.starts_with("Draft B, for 1: doesn't fit.\n  1 | two\nIt would be refused")
    expect send("bob", "amend B 1") == "Refused: a letter needs some words."
    expect send("bob", "desk B") == amended
  })
}

test "a draft's lines go on the wall as they are, even those that would end a typed letter" {
  with_server(() => {
    join(["ada", "bob"])
    _ = send("ada", `reply "42"`)
    keep("bob", "1", "42")
    for line in ["/keep", "/cancel", "."] { _ = send("bob", "insert A 1 {line}") }
    expect send("bob", "send A").contains("bob writes:\n  | .\n  | /cancel\n  | /keep\n  | 42\n")
  })
}

test "a full desk warns the writer and keeps no more, but a letter that fits still goes up" {
  with_server(() => {
    join(["ada", "bob"])
    _ = send("ada", `reply "hello"`)
    labels: List<Str> = ["A", "B", "C", "D", "E"]
    for label in labels {
      expect not send("bob", "write 1").contains("full,")
      expect send("bob", "Hello.\n/keep") == on_desk(label)
    }

    expect send("bob", "write 1").contains("\nYour desk is full, so this letter can't be kept.\n")
    expect send("bob", "Goodbye.\n.") == "{refused_for(1, `say "hello"`)}\n{not_kept}"
    expect type_letter("bob", "1", "Hello.", "/keep") == "Refused: your desk is full.\n{not_kept}"
    expect send("bob", "burn C") == "Draft C is burned."
    expect send("bob", "burn C") == "Refused: there's no draft C on your desk."
    keep("bob", "1", "Hello again.", "C")

    expect type_letter("bob", "1", "Hello.", ".").starts_with("Your letter fits")
    expect send("bob", "desk") == labels.map(it => "Draft {it}, for 1: doesn't fit.").join("\n")
  })
}

test "a letter that's blank, too long or unreadable isn't kept, however it ends" {
  with_server(() => {
    join(["ada", "bob"])
    _ = send("ada", `reply "hello"`)
    for ending in [".", "/keep"] {
      for (text, refusal) in [
        ("", Refusal.blank_letter),
        ("?!", :blank_letter),
        ("x\n".repeat(200) + "x", Refusal.letter_too_long),
        ("x".repeat(8_001), Refusal.letter_too_long),
        ("x\n\u{7}", :unreadable),
      ] {
        expect type_letter("bob", "1", text, ending)
          == "Refused: {refusal.explanation()}\n{not_kept}"
      }
    }

    expect send("bob", "desk") == empty_desk
  })
}

test "a letter of one line, /cancel and a dropped connection keep nothing" {
  with_server(() => {
    join(["ada", "bob"])
    _ = send("ada", `reply "hello"`)
    expect send("bob", "write 1 Goodbye.") == refused_for(1, `say "hello"`)
    expect type_letter("bob", "1", "Goodbye.", "/cancel") == "You tear the letter up."
    _ = send("bob", "write 1\nGoodbye.")
    close("bob")
    log_in("later", "bob")
    expect send("later", "desk") == empty_desk
  })
}

// ## Failures and races

test "whatever fails, a letter is on the desk if its writer was told so, and not if told otherwise" {
  with_server(() => {
    join(["ada", "bob"])
    _ = send("ada", `reply "hello"`)
    _ = send("bob", "write 1\nGoodbye.")
    ending = each(".", "/keep")
    answer = simulate(() => send("bob", ending))
    wait_for_saves()

    log_in("later", "bob")
    page = send("later", "desk A")
    was_kept = page.starts_with("Draft A, for 1: doesn't fit.\n  1 | Goodbye.\n")
    expect if was_kept { not answer.ends_with(not_kept) } else { page == no_draft_a }
    expect was_kept or not answer.ends_with(on_desk("A"))
  })
}

test "a letter that the disk has no room for isn't said to be kept" {
  with_server(() => {
    join(["ada", "bob"])
    _ = send("ada", `reply "hello"`)
    set_disk_fault(:full)
    expect type_letter("bob", "1", "Goodbye.", each(".", "/keep"))
      == "Refused: the post office can't see to that now. Try again later.\n{not_kept}"
    expect send("bob", "desk") == empty_desk
  })
}

test "two letters that are kept at once never share the last place on a desk" {
  with_server(() => {
    join(["ada", "bob"])
    _ = send("ada", `reply "hello"`)
    for label in ["A", "B", "C", "D"] { keep("bob", "1", "Hello.", label) }
    log_in("twin", "bob")
    names: List<Str> = ["bob", "twin"]
    for name in names { _ = send(name, "write 1\nFrom {name}.") }
    answers = simulate(only: [], () => tasks.map(names, name => send(name, ".")))
    winner = answers.find_where(it => it.ends_with(on_desk("E"))) else panic("neither was kept")
    expect answers[1 - winner].ends_with(not_kept)
    expect send("bob", "desk E").contains("1 | From {names[winner]}.")
  })
}

test "a draft that's sent on two connections at once goes on the wall once, and leaves the desk" {
  with_server(() => {
    join(["ada", "bob"])
    _ = send("ada", `reply "hello"`)
    keep("bob", "1", "Hello.")
    log_in("twin", "bob")
    answers = simulate(only: [], () => tasks.map(["bob", "twin"], name => send(name, "send A")))
    wall = send("guest", "wall")
    expect answers.sorted() == [no_draft_a, "Your letter fits, and goes up on the wall.\n{wall}"]
    expect send("bob", "desk") == empty_desk
    expect listen("ada") == "* Letter 1 turned up, written by bob."
  })
}

test "a draft that's burned as it's sent is either burned or on the wall" {
  with_server(() => {
    join(["ada", "bob"])
    _ = send("ada", `reply "hello"`)
    keep("bob", "1", "Hello.")
    log_in("twin", "bob")
    (sent, burned) =
      simulate(only: [], () => tasks.all(() => send("bob", "send A"), () => send("twin", "burn A")))
    was_sent = send("guest", "wall").contains("| Hello.")
    expect sent.starts_with(if was_sent { "Your letter fits" } else { no_draft_a })
    expect burned == if was_sent { no_draft_a } else { "Draft A is burned." }
  })
}

test "a draft that's amended as it's sent goes up as it was judged, and doesn't come back" {
  with_server(() => {
    join(["ada", "bob"])
    _ = send("ada", `reply "hello"`)
    keep("bob", "1", "Hello.")
    log_in("twin", "bob")
    (sent, amended) = simulate(
      only: [],
      () => tasks.all(() => send("bob", "send A"), () => send("twin", "amend A 1 Goodbye.")),
    )
    if amended == no_draft_a {
      expect sent.contains("| Hello.") and send("bob", "desk") == empty_desk
    } else {
      expect sent.starts_with("Refused: your letter") and send("bob", "desk A") == amended
    }
  })
}

test "whatever fails as a draft is sent, it's on the desk or on the wall, and never both" {
  with_server(() => {
    join(["ada", "bob"])
    _ = send("ada", `reply "hello"`)
    keep("bob", "1", "Hello.")
    answer = simulate(() => send("bob", "send A"))
    wait_for_saves()

    log_in("later", "bob")
    (desk, page) = (send("later", "desk"), send("later", "read 1"))
    was_sent = desk == empty_desk and page.contains("bob writes:\n  | Hello.\n")
    was_left = desk == "Draft A, for 1: fits." and page.starts_with("Letter 1 is missing.")
    expect was_sent or (was_left and not answer.starts_with("Your letter fits"))
  })
}

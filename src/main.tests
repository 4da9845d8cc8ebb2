// These tests run the real main on a simulated network, disk and clock.
import tasks
import server/scenarios { close, kill, move_clock, power_loss, set_disk_fault, start, wait }
import ./refusal { Refusal }
import ./scenes/answers {
  checklist_in, empty_desk, not_kept, on_desk, promised, refused_for, signed_out, texts_in,
}
import ./scenes/client {
  expect_written, join, keep, listen, log_in, send, type_letter, wait_for_saves, with_server,
}

with scenarios

// ## Replies

test "replies gather on a missing letter, and anyone can read what they require" {
  with_server(() => {
    join(["ada", "bob"])
    expect send("ada", `reply 2h Thanks for the [brass key]. So "the tide was late"?`)
      .starts_with("Your reply has arrived first.\nLetter 1 is missing.")
    expect send("bob", "reply 1 I saw the [brass key]. Nothing about ~Mother~!")
      .starts_with("Your reply joins the others.")
    expect send("guest", "read 1") == """
      Letter 1 is missing. Its postmark is 2027-03-01 11:00 UTC, due in 1h 59m.
      ada replies:
        | Thanks for the [brass key]. So "the tide was late"?
      bob replies:
        | I saw the [brass key]. Nothing about ~Mother~!
      The letter must:
        - enclose [brass key]
        - say "the tide was late"
        - never mention ~Mother~
      """
  })
}

test "a refused reply says why, and takes no number" {
  with_server(() => {
    expect send("guest", "reply ~tide~") == signed_out
    join(["ada"])
    expect send("ada", `reply "low tide" ~tide~`)
      == `Refused: no letter could say "low tide" and never mention ~tide~.`
    expect send("ada", "reply 1 ~tide~") == "Refused: there's no letter 1."
    expect send("ada", "reply ~tide~").contains("Letter 1 is missing.")
  })
}

test "a quotation inside a quotation is refused" {
  with_server(() => {
    join(["ada"])
    for (reply, mark) in [
      ("You wrote “he called me “darling” twice”!", '“'),
      (`You wrote "he called me “darling” twice"!`, '“'),
      (`You wrote “he called me "darling" twice”!`, '"'),
    ] {
      expect send("ada", "reply {reply}")
        == "Refused: the mark {mark} is out of place. Marks come in pairs, one pair at a time."
    }

    expect send("ada", "letters").starts_with("No letter is missing.")
  })
}

test "quotations in different marks can follow each other, and can hold single marks" {
  with_server(() => {
    join(["ada", "bob"])
    for reply in [
      `“so soon” and "too late"`,
      "„so soon“ and „too late”",
      "”so soon” and “too late”",
    ] {
      expect send("ada", "reply {reply}")
        .ends_with("must:\n  - say \"so soon\"\n  - say \"too late\"")
    }

    quotation = `say "he called me ‘darling’ twice"`
    expect send("ada", "reply You wrote “he called me ‘darling’ twice”!")
      .ends_with("must:\n  - {quotation}")
    expect send("bob", "write 4 He called me a fool, twice.") == refused_for(4, quotation)
  })
}

test "of two contradictory replies posted at once, only one is accepted" {
  with_server(() => {
    join(["ada", "bob"])
    _ = send("ada", "reply ~snow~")
    answers = simulate(
      only: [],
      () => tasks.map(
        [("ada", `reply 1 "rain"`), ("bob", "reply 1 ~rain~")],
        ((name, line)) => send(name, line),
      ),
    )
    expect answers.count(answer => answer.starts_with("Your reply joins")) == 1
    expect answers.has(`Refused: no letter could say "rain" and never mention ~rain~.`)
  })
}

test "when two new letters are promised one object at once, only one gets it" {
  with_server(() => {
    join(["ada", "bob"])
    answers = simulate(only: [], () => tasks.map(["ada", "bob"], name => send(name, "reply [cup]")))
    expect answers.count(answer => answer.starts_with("Your reply has arrived")) == 1
    expect answers.has(promised("cup", 1))
  })
}

test "two replies to one letter can give thanks for the same object" {
  with_server(() => {
    join(["ada", "bob"])
    _ = send("ada", "reply [cup] [a cup]")
    expect send("bob", "reply 1 [the cup]").starts_with("Your reply joins")
  })
}

test "an object with the longest name is promised like any other" {
  with_server(() => {
    join(["ada", "bob"])
    name = "\u{fdfa}".repeat(332)  // Each of these is read as 33 bytes.
    expect send("ada", "reply [{name}a]").starts_with("Your reply has arrived")
    expect send("ada", "reply [{name}b]").starts_with("Your reply has arrived")
    expect send("ada", "reply [{name}a]")
      .ends_with("a] is promised to letter 1, which is still traveling.")
    expect_written("1", "[{name}a]")
  })
}

test "whatever fails, a confirmed reply is kept, with its requirement and its object" {
  with_server(() => {
    join(["ada"])
    _ = send("ada", "reply ~rain~")
    answer = simulate(() => send("ada", "reply 1 Thanks for the [cup]."))
    wait_for_saves()

    page = send("guest", "read 1")
    was_saved = page.contains("| Thanks for the [cup].")
    expect was_saved or not answer.starts_with("Your reply joins")
    expect page.contains("- never mention ~rain~") and page.contains("- enclose [cup]") == was_saved
    log_in("later", "ada")
    expect send("later", "reply [cup]").starts_with(
      if was_saved { "Refused: [cup] is promised to letter 1" } else { "Your reply has arrived" }
    )
  })
}

test "missing letters are listed in pages, the soonest due first" {
  with_server(() => {
    join(["ada", "bob"])
    expect send("guest", "letters").starts_with("No letter is missing.")
    _ = send("ada", "reply 7d [cup]")
    _ = send("bob", `reply 1 [cup] "tea"`)
    for hours in reverse 1..=10 { _ = send("ada", "reply {hours}h ~rain~") }

    expect send("guest", "letters").starts_with("Letter 11, due in 59m 59s, answered by ada, must:")
    expect send("guest", "letters 2") == """
      Letter 1, due in 6d 23h, answered by ada, bob, must:
        - enclose [cup]
        - say "tea"
      This is page 2 of 2. For another, type letters and its number.
      """
  })
}

// ## Letters and the wall

test "a letter that fits its replies goes on the wall, ahead of them" {
  with_server(() => {
    join(["ada", "bob", "cy"])
    _ = send("ada", `reply So "the tide was late"? And no word of ~mother~.`)
    _ = send("bob", "reply Thanks for the [brass key].")
    expect send("guest", "wall").starts_with("The wall is bare.")
    expect send("cy", "write 1,2 The tide was very late, Mother.") == """
      Refused: your letter doesn't fit its replies.
        - letter 1 must say "the tide was late"
        - letter 1 must never mention ~mother~
        - letter 2 must enclose [brass key]
      """

    exchange = """
      === Letters 1 and 2, 2027-03-01 09:00 UTC ===
      cy writes:
        | The tide was late, so here's [a brass key].
      ada replies:
        | So "the tide was late"? And no word of ~mother~.
      bob replies:
        | Thanks for the [brass key].
      """
    expect send("cy", "write 1,2 The tide was late, so here's [a brass key].")
      == "Your letter fits, and goes up on the wall.\n{exchange}"
    for line in ["wall", "read 1", "read 2"] { expect send("guest", line) == exchange }
    for line in ["write 2 [brass key]", "reply 2 ~key~"] {
      expect send("cy", line) == "Refused: letter 2 has been written. It's on the wall."
    }
  })
}

test "replies stay in order on the wall when the clock is set back during a restart" {
  with_server(() => {
    join(["ada", "bob"])
    for line in ["reply one ~x~", "reply two ~x~"] { _ = send("ada", line) }
    power_loss()
    move_clock(-2h)
    start([])
    log_in("later", "ada")
    _ = send("later", "reply 1 three ~x~")
    log_in("later", "bob")
    _ = send("later", "write 1,2 Sun.")
    expect texts_in(send("guest", "wall")) == ["Sun.", "one ~x~", "two ~x~", "three ~x~"]
  })
}

test "the example in the help works as it's written" {
  with_server(() => {
    join(["ada", "bob"])
    help = send("guest", "help").lines().map(line => Text(line.trim()))
    at = help.find_where(line => line.ends_with("For example:")) else panic("there's no example")
    expect send("ada", help[at + 1]).starts_with("Your reply has arrived")
    expect send("bob", help[at + 2]).starts_with("Your letter fits")
  })
}

test "the wall is in pages, in the order that its letters were written" {
  with_server(() => {
    join(["ada", "bob"])
    for _ in 0..6 { _ = send("ada", "reply ~rain~") }
    for number in reverse 1..=6 { _ = send("bob", "write {number} Sun.") }

    first_page =
      send("guest", "wall 1").lines().filter_map(line => line.strip_prefix("=== Letter "))
    expect first_page.map(line => line[..1]) == ["6", "5", "4", "3", "2"]
    newest = send("guest", "wall")
    expect newest.starts_with("=== Letter 1,")
    expect newest.ends_with("This is page 2 of 2. For another, type wall and its number.")
    for page in [0, 3] {
      expect send("guest", "wall {page}") == "Refused: there's no such page. The last is 2."
    }
  })
}

test "when two players write one letter at once, only one is accepted" {
  with_server(() => {
    join(["ada", "bob", "cy"])
    _ = send("ada", "reply ~rain~")
    answers = simulate(only: [], () => tasks.map(["bob", "cy"], name => send(name, "write 1 Sun.")))
    expect answers.count(answer => answer.starts_with("Your letter fits")) == 1
    expect answers.has("Refused: letter 1 has been written. It's on the wall.")
  })
}

test "a letter and a reply that it doesn't fit are never both accepted" {
  with_server(() => {
    join(["ada", "bob"])
    _ = send("ada", "reply ~rain~")
    (written, replied) = simulate(
      only: [],
      () => tasks.all(() => send("bob", "write 1 Sun."), () => send("ada", "reply 1 ~sun~")),
    )
    expect written.starts_with("Your letter fits") != replied.starts_with("Your reply joins")
  })
}

// This runs many times, each with a different crash, power loss or disk fault inside `simulate`.
test "whatever fails, a letter completes all of its replies or none, and a confirmed one is kept" {
  with_server(() => {
    join(["ada", "bob"])
    for line in ["reply [cup]", "reply [key]"] { _ = send("ada", line) }
    answer = simulate(() => send("bob", "write 1,2 [cup] [key]"))
    wait_for_saves()

    pages_read = [send("guest", "read 1"), send("guest", "read 2")]
    was_saved = pages_read.all(page => page.starts_with("=== Letters 1 and 2"))
    was_dropped = pages_read.all(page => page.contains(" is missing."))
    expect was_saved or (was_dropped and not answer.starts_with("Your letter fits"))
  })
}

// ## Desks

const no_draft_a = "Refused: there's no draft A on your desk."

test "a refused letter is kept, amended and sent" {
  with_server(() => {
    join(["ada", "bob"])
    _ = send("ada", "reply Thanks for the [brass key]. No word of ~mother~!")
    refusal = refused_for(1, "never mention ~mother~")
    expect type_letter("bob", "1", "Dear Ada,\n\nMother sends the [brass key].", ".")
      == "{refusal}\n{on_desk("A")}"
    expect send("bob", "desk") == "Draft A, for 1: doesn't fit."
    expect send("bob", "desk a") == """
      Draft A, for 1: doesn't fit.
        1 | Dear Ada,
        2 |
        3 | Mother sends the [brass key].
      It would be refused: {refusal.trim_prefix("Refused: ")}
      """

    amended = send("bob", "amend A 3 Father sends the [brass key].")
    expect amended.starts_with("Draft A, for 1: fits.") and amended == send("bob", "desk A")
    expect send("bob", "send A").starts_with("Your letter fits")
    expect send("guest", "wall")
      .contains("bob writes:\n  | Dear Ada,\n  |\n  | Father sends the [brass key].\nada replies:")
    expect send("bob", "desk") == empty_desk
    expect send("bob", "send A") == no_draft_a
  })
}

test "a kept draft is private, survives a crash, and is judged afresh" {
  with_server(() => {
    join(["ada", "bob", "cy"])
    _ = send("ada", `reply "the tide was late"`)
    keep("bob", "1", "The tide was late.")
    expect listen("ada") == ""
    expect send("cy", "desk") == empty_desk
    expect send("guest", "desk") == signed_out
    for line in ["desk A", "send A", "burn A", "amend A 1 x", "insert A 1 x", "address A 1"] {
      expect send("cy", line) == no_draft_a
      expect send("guest", line) == signed_out
    }

    kill()
    start([])
    for name in ["bob", "cy"] { log_in("{name} again", name) }
    expect send("bob again", "desk A") == "Draft A, for 1: fits.\n  1 | The tide was late."
    _ = send("cy again", "reply 1 And the [owl]?")
    expect send("bob again", "send A") == refused_for(1, "enclose [owl]")
    expect send("bob again", "desk") == "Draft A, for 1: doesn't fit."
    expect send("bob again", "insert A 2 Here's an [owl].")
      == "Draft A, for 1: fits.\n  1 | The tide was late.\n  2 | Here's an [owl]."
  })
}

test "a desk lists its drafts in order, and shows each with its lines and its faults" {
  with_server(() => {
    join(["ada", "bob"])
    for line in ["reply ~rain~", "reply ~snow~", "reply [cup]"] { _ = send("ada", line) }
    keep("bob", "2,1", "Sun.")
    keep("bob", "3", "\n Dear Ada,\n\nA [cup.\n", "B")
    expect send("bob", "desk") == "Draft A, for 1,2: fits.\nDraft B, for 3: doesn't fit."
    expect send("bob", "desk b") == """
      Draft B, for 3: doesn't fit.
        1 | Dear Ada,
        2 |
        3 | A [cup.
      It would be refused: a mark is opened and never closed.
      """
  })
}

test "a letter that another player overtakes is kept, and can be addressed anew" {
  with_server(() => {
    join(["ada", "bob", "cy"])
    for line in [`reply "red"`, `reply "blue"`] { _ = send("ada", line) }
    _ = send("bob", "write 1,2\nRed and blue.")
    _ = send("cy", "write 1 Red.")
    expect send("bob", ".")
      == "Refused: letter 1 has been written. It's on the wall.\n{on_desk("A")}"
    expect send("bob", "address A 1") == "Refused: letter 1 has been written. It's on the wall."
    expect send("bob", "address A 9") == "Refused: there's no letter 9."
    expect send("bob", "desk") == "Draft A, for 1,2: doesn't fit."
    expect send("bob", "address A 2") == "Draft A, for 2: fits.\n  1 | Red and blue."
    expect send("bob", "send A").contains("goes up on the wall.\n=== Letter 2,")
  })
}

test "a draft reserves no object or time, and outlasts its letter" {
  with_server(() => {
    join(["ada", "bob", "cy"])
    _ = send("ada", `reply 1m "hello"`)
    keep("bob", "1", "Hello, and have an [owl].")
    expect send("bob", "desk") == "Draft A, for 1: fits."
    expect send("cy", "reply Thanks for the [owl].").contains("Letter 2 is missing.")
    expect send("bob", "desk") == "Draft A, for 1: doesn't fit."
    expect send("bob", "desk A")
      .ends_with("[owl] is promised to letter 2, which is still traveling.")

    wait(1m)
    _ = listen("bob")
    expect send("bob", "read 1").starts_with("=== Paradox")
    for line in ["desk A", "address A 1"] {
      expect send("bob", line).ends_with("it's a paradox now.")
    }

    expect send("bob", "address A 2").starts_with("Draft A, for 2: fits.")

    _ = send("bob", "reply 2 No ~cat~?")
    expect send("bob", "desk") == "Draft A, for 2: doesn't fit."
    for line in ["send A", "address A 2"] {
      expect send("bob", line)
        == "Refused: you replied to letter 2, so someone else has to write it."
    }
  })
}

test "an edit is refused if there's no such line, or it would leave a draft blank or too long" {
  with_server(() => {
    join(["ada", "bob"])
    _ = send("ada", `reply "hello"`)
    keep("bob", "1", List.filled(200, Text("x")).join("\n"))
    before = send("bob", "desk A")
    expect before.contains("\n200 | x\n")
    expect send("bob", "insert A 1 x").starts_with("Refused: a letter can have up to")
    for line in ["amend A 0 x", "amend A 201 x"] {
      expect send("bob", line) == "Refused: there's no such line. The last is 200."
    }

    expect send("bob", "amend F 1 x") == "Refused: there's no draft F on your desk."
    expect send("bob", "desk A") == before

    keep("bob", "1", "one\n\ntwo", "B")
    amended = send("bob", "amend B 1")
    expect amended.starts_with("Draft B, for 1: doesn't fit.\n  1 | two\nIt would be refused")
    expect send("bob", "amend B 1") == "Refused: a letter needs some words."
    expect send("bob", "desk B") == amended
  })
}

test "a draft's lines go on the wall as they are, even those that would end a typed letter" {
  with_server(() => {
    join(["ada", "bob"])
    _ = send("ada", `reply "42"`)
    keep("bob", "1", "42")
    for line in ["/keep", "/cancel", "."] { _ = send("bob", "insert A 1 {line}") }
    expect send("bob", "send A").contains("bob writes:\n  | .\n  | /cancel\n  | /keep\n  | 42\n")
  })
}

test "a full desk warns the writer and keeps no more, but a letter that fits still goes up" {
  with_server(() => {
    join(["ada", "bob"])
    _ = send("ada", `reply "hello"`)
    labels: List<Str> = ["A", "B", "C", "D", "E"]
    for label in labels {
      expect not send("bob", "write 1").contains("full,")
      expect send("bob", "Hello.\n/keep") == on_desk(label)
    }

    expect send("bob", "write 1").contains("\nYour desk is full, so this letter can't be kept.\n")
    expect send("bob", "Goodbye.\n.") == "{refused_for(1, `say "hello"`)}\n{not_kept}"
    expect type_letter("bob", "1", "Hello.", "/keep") == "Refused: your desk is full.\n{not_kept}"
    expect send("bob", "burn C") == "Draft C is burned."
    expect send("bob", "burn C") == "Refused: there's no draft C on your desk."
    keep("bob", "1", "Hello again.", "C")

    expect type_letter("bob", "1", "Hello.", ".").starts_with("Your letter fits")
    expect send("bob", "desk") == labels.map(it => "Draft {it}, for 1: doesn't fit.").join("\n")
  })
}

test "a letter that's blank, too long or unreadable isn't kept, however it ends" {
  with_server(() => {
    join(["ada", "bob"])
    _ = send("ada", `reply "hello"`)
    for ending in [".", "/keep"] {
      for (text, refusal) in [
        ("", Refusal.blank_letter),
        ("?!", :blank_letter),
        ("x\n".repeat(200) + "x", Refusal.letter_too_long),
        ("x".repeat(8_001), Refusal.letter_too_long),
        ("x\n\u{7}", :unreadable),
      ] {
        expect type_letter("bob", "1", text, ending)
          == "Refused: {refusal.explanation()}\n{not_kept}"
      }
    }

    expect send("bob", "desk") == empty_desk
  })
}

test "a letter of one line, /cancel and a dropped connection keep nothing" {
  with_server(() => {
    join(["ada", "bob"])
    _ = send("ada", `reply "hello"`)
    expect send("bob", "write 1 Goodbye.") == refused_for(1, `say "hello"`)
    expect type_letter("bob", "1", "Goodbye.", "/cancel") == "You tear the letter up."
    _ = send("bob", "write 1\nGoodbye.")
    close("bob")
    log_in("later", "bob")
    expect send("later", "desk") == empty_desk
  })
}

test "whatever fails, a letter is on the desk if its writer was told so, and not if told otherwise" {
  with_server(() => {
    join(["ada", "bob"])
    _ = send("ada", `reply "hello"`)
    _ = send("bob", "write 1\nGoodbye.")
    ending = each(".", "/keep")
    answer = simulate(() => send("bob", ending))
    wait_for_saves()

    log_in("later", "bob")
    page = send("later", "desk A")
    was_kept = page.starts_with("Draft A, for 1: doesn't fit.\n  1 | Goodbye.\n")
    expect if was_kept { not answer.ends_with(not_kept) } else { page == no_draft_a }
    expect was_kept or not answer.ends_with(on_desk("A"))
  })
}

test "a letter that the disk has no room for isn't said to be kept" {
  with_server(() => {
    join(["ada", "bob"])
    _ = send("ada", `reply "hello"`)
    set_disk_fault(:full)
    expect type_letter("bob", "1", "Goodbye.", each(".", "/keep"))
      == "Refused: the post office can't see to that now. Try again later.\n{not_kept}"
    expect send("bob", "desk") == empty_desk
  })
}

test "two letters that are kept at once never share the last place on a desk" {
  with_server(() => {
    join(["ada", "bob"])
    _ = send("ada", `reply "hello"`)
    for label in ["A", "B", "C", "D"] { keep("bob", "1", "Hello.", label) }
    log_in("twin", "bob")
    names: List<Str> = ["bob", "twin"]
    for name in names { _ = send(name, "write 1\nFrom {name}.") }
    answers = simulate(only: [], () => tasks.map(names, name => send(name, ".")))
    winner = answers.find_where(it => it.ends_with(on_desk("E"))) else panic("neither was kept")
    expect answers[1 - winner].ends_with(not_kept)
    expect send("bob", "desk E").contains("1 | From {names[winner]}.")
  })
}

test "a draft that's sent on two connections at once goes on the wall once, and leaves the desk" {
  with_server(() => {
    join(["ada", "bob"])
    _ = send("ada", `reply "hello"`)
    keep("bob", "1", "Hello.")
    log_in("twin", "bob")
    answers = simulate(only: [], () => tasks.map(["bob", "twin"], name => send(name, "send A")))
    wall = send("guest", "wall")
    expect answers.sorted() == [no_draft_a, "Your letter fits, and goes up on the wall.\n{wall}"]
    expect send("bob", "desk") == empty_desk
    expect listen("ada") == "* Letter 1 turned up, written by bob."
  })
}

test "a draft that's burned as it's sent is either burned or on the wall" {
  with_server(() => {
    join(["ada", "bob"])
    _ = send("ada", `reply "hello"`)
    keep("bob", "1", "Hello.")
    log_in("twin", "bob")
    (sent, burned) =
      simulate(only: [], () => tasks.all(() => send("bob", "send A"), () => send("twin", "burn A")))
    was_sent = send("guest", "wall").contains("| Hello.")
    expect sent.starts_with(if was_sent { "Your letter fits" } else { no_draft_a })
    expect burned == if was_sent { no_draft_a } else { "Draft A is burned." }
  })
}

test "a draft that's amended as it's sent goes up as it was judged, and doesn't come back" {
  with_server(() => {
    join(["ada", "bob"])
    _ = send("ada", `reply "hello"`)
    keep("bob", "1", "Hello.")
    log_in("twin", "bob")
    (sent, amended) = simulate(
      only: [],
      () => tasks.all(() => send("bob", "send A"), () => send("twin", "amend A 1 Goodbye.")),
    )
    if amended == no_draft_a {
      expect sent.contains("| Hello.") and send("bob", "desk") == empty_desk
    } else {
      expect sent.starts_with("Refused: your letter") and send("bob", "desk A") == amended
    }
  })
}

test "whatever fails as a draft is sent, it's on the desk or on the wall, and never both" {
  with_server(() => {
    join(["ada", "bob"])
    _ = send("ada", `reply "hello"`)
    keep("bob", "1", "Hello.")
    answer = simulate(() => send("bob", "send A"))
    wait_for_saves()

    log_in("later", "bob")
    (desk, page) = (send("later", "desk"), send("later", "read 1"))
    was_sent = desk == empty_desk and page.contains("bob writes:\n  | Hello.\n")
    was_left = desk == "Draft A, for 1: fits." and page.starts_with("Letter 1 is missing.")
    expect was_sent or (was_left and not answer.starts_with("Your letter fits"))
  })
}

// ## Money

test "a letter has to quote a sum in its own currency" {
  with_server(() => {
    join(["ada", "bob"])
    expect send("ada", `reply So "you owe me £5"? And no word of ~€~.`)
      .starts_with("Your reply has arrived")
    for text in ["You owe me $5.", "You owe me 5."] {
      expect send("bob", "write 1 {text}") == refused_for(1, `say "you owe me £5"`)
    }

    expect send("bob", "write 1 You owe me £5, or 6€.") == refused_for(1, "never mention ~€~")
    expect_written("1", "You owe me £ 5!")
  })
}

test "a currency sign is a word in an object's name, and in a contradiction" {
  with_server(() => {
    join(["ada", "bob", "cy"])
    expect send("ada", "reply Thanks for the [£5 note].").starts_with("Your reply has arrived")
    expect send("bob", "reply Thanks for the [$5 note].").starts_with("Your reply has arrived")
    expect send("cy", `reply "a £5 fine" and no ~£~`)
      == `Refused: no letter could say "a £5 fine" and never mention ~£~.`
    expect send("cy", "reply No ~£5~") == "Refused: ~£5~ has to be a single word."
  })
}

// ## Words that end in 's

// Ada posts the reply. Each of bob's letters is refused for its one requirement, and then the
// fitting one goes on the wall.
fn expect_judged(reply: Str, refused: [(Str, Str)], fitting: Str) {
  with_server(() => {
    join(["ada", "bob"])
    expect send("ada", "reply {reply}").starts_with("Your reply has arrived")
    for (text, requirement) in refused {
      expect send("bob", "write 1 {text}") == refused_for(1, requirement)
    }

    expect_written("1", "{fitting}")
    expect send("guest", "wall").contains("bob writes:\n  | {fitting}\n")
  })
}

test "a word with 's mentions the word, in either case and in an enclosure" {
  rule = "never mention ~mother~"
  expect_judged(
    "Not one word about ~mother~!",
    [("My mother's well.", rule), ("MOTHER’S well.", rule), ("Here's [mother's ring].", rule)],
    "Father's well.",
  )
}

test "the help gives the rule about 's" {
  with_server(() => {
    expect send("guest", "help").contains(`so ~mother~ also forbids "mother's".`)
  })
}

test "no other ending mentions a word" {
  expect_judged(
    "No ~mother~, and no ~can~.",
    [],
    "The mothers' union can't meet at grandmother's, but mother'll come.",
  )
}

test "it doesn't matter what the 's means" {
  expect_judged(
    "You never mention ~it~.",
    [("It's lost.", "never mention ~it~")],
    "Its lid is lost.",
  )
}

test "a word that's forbidden with its 's is allowed without it" {
  expect_judged(
    "No ~mother's~ this time.",
    [("Mother's well.", "never mention ~mother's~")],
    "Mother is well.",
  )
}

test "a word with 's is no way to say a quotation or to name an object" {
  expect_judged(
    `So "my mother" sent the [owl].`,
    [
      ("It's my mother's [owl].", `say "my mother"`),
      ("My mother has the [owl's].", "enclose [owl]"),
    ],
    "My mother sends the [owl].",
  )
}

test "a typed letter that mentions a word with 's is kept, and fits once it's amended" {
  with_server(() => {
    join(["ada", "bob"])
    _ = send("ada", "reply No ~cat~?")
    expect type_letter("bob", "1", "The cat's asleep.", ".")
      == "{refused_for(1, "never mention ~cat~")}\n{on_desk("A")}"
    expect send("bob", "desk") == "Draft A, for 1: doesn't fit."
    expect send("bob", "send A") == refused_for(1, "never mention ~cat~")
    expect send("bob", "amend A 1 The dog's asleep.").starts_with("Draft A, for 1: fits.")
  })
}

test "replies can't need a word with 's and forbid it without, in either order" {
  (mark, needed) = each((`"cat's ill"`, `say "cat's ill"`), ("[cat's toy]", "enclose [cat's toy]"))
  (first, second) = each((mark, "~cat~"), ("~cat~", mark))
  with_server(() => {
    join(["ada"])
    refusal = "Refused: no letter could {needed} and never mention ~cat~."
    expect send("ada", "reply {first} {second}") == refusal
    expect send("ada", "reply {first}").contains("Letter 1 is missing.")
    expect send("ada", "reply 1 {second}") == refusal
    expect send("ada", `reply "cat" ~cat's~`).contains("Letter 2 is missing.")
  })
}

// ## How marks are shown

test "a forbidden word is shown as it was first marked, before and after a restart" {
  with_server(() => {
    join(["ada", "bob"])
    _ = send("ada", "reply No ~λόγος~, no ~Straße~, no ~London~.")
    _ = send("ada", "reply 1 I mean it: ~LONDON~.")
    if each(false, true) {
      kill()
      start([])
    }

    for name in ["ada", "bob"] { log_in("{name} again", name) }
    expect checklist_in(send("guest", "read 1"))
      == ["never mention ~λόγος~", "never mention ~Straße~", "never mention ~London~"]
    expect send("bob again", "write 1 STRASSE") == refused_for(1, "never mention ~Straße~")
    expect send("ada again", `reply 1 "in london"`)
      == `Refused: no letter could say "in london" and never mention ~London~.`
  })
}

test "a promised object is named as its letter's checklist has it" {
  with_server(() => {
    join(["ada", "bob"])
    for line in ["reply Thanks for the [£5 note].", "reply No ~mother~."] { _ = send("ada", line) }
    for line in ["reply And for [the £ 5 NOTE].", "write 2 Here's a [£5 note]."] {
      expect send("bob", line) == promised("£5 note", 1)
    }
  })
}

// Those with the same number are one word.
table Spelling   | typed: Str    | word: Int {
  greek          | "λόγος"       | 1
  greek_capitals | "ΛΌΓΟΣ"       | 1
  sharp_s        | "Straße"      | 2
  double_s       | "strasse"     | 2
  curly          | "Don’t!"      | 3
  straight       | "don't"       | 3
  composed       | "Café"        | 4
  decomposed     | "cafe\u{301}" | 4
  circled        | "ⓒafé"        | 4
}

test "every checklist and refusal lists each forbidden word once, as it was first marked" (
  first: Spelling,
  further: List<Spelling>,
) {
  marked = [first] + further.first_items(7)
  shown = marked.group_by(it => it.word).values().map(same => "never mention ~{same[0].typed}~")
  text = Spelling.all.map(it => it.typed).join(" ")
  with_server(() => {
    join(["ada", "bob"])
    for index, it in marked {
      _ = send("ada", "reply {if index == 0 { "" } else { "1" }} ~{it.typed}~")
    }

    for line in ["read 1", "letters", "write 1"] { expect checklist_in(send("bob", line)) == shown }
    for line in ["{text}\n.", "desk A", "send A", "write 1 {text}"] {
      expect checklist_in(send("bob", line)) == shown.map(it => "letter 1 must {it}")
    }

    expect send("ada", "reply \"{text}\" ~{first.typed}~").ends_with(" ~{first.typed}~.")
  })
}

test "a word that two letters forbid is listed once in the prompt, and for each in a refusal" {
  with_server(() => {
    join(["ada", "bob"])
    for line in ["reply ~London~", "reply ~LONDON~"] { _ = send("ada", line) }
    expect checklist_in(send("bob", "write 1,2")) == ["never mention ~London~"]
    expect checklist_in(send("bob", "london\n."))
      == ["letter 1 must never mention ~London~", "letter 2 must never mention ~LONDON~"]
  })
}

test "every refusal names a promised object as it was first marked" (
  first: Spelling,
  further: Spelling,
  wanted: Spelling,
) {
  owned = [first, further].first_where(it => it.word == wanted.word) else return
  refusal = promised("A {owned.typed}", 1)
  with_server(() => {
    join(["ada", "bob"])
    for line in ["reply [A {first.typed}]", "reply 1 [A {further.typed}]", "reply ~rain~"] {
      _ = send("ada", line)
    }

    keep("bob", "2", "[{wanted.typed}]")
    for command in ["reply", "reply 2", "write 2"] {
      expect send("bob", "{command} [{wanted.typed}]") == refusal
    }

    expect send("bob", "send A") == refusal
  })
}

// ## The Turkish İ and ı

test "I, i, İ and ı are one letter, in forbidden words, quotations and objects" {
  with_server(() => {
    join(["ada", "bob"])
    for reply in ["No ~istanbul~.", "No ~ışık~.", `So "iyi geceler".`, "Thanks for the [İz]."] {
      expect send("ada", "reply {reply}").starts_with("Your reply has arrived")
    }

    expect send("bob", "write 1 İstanbul") == refused_for(1, "never mention ~istanbul~")
    for text in ["Işık", "işik"] {
      expect send("bob", "write 2 {text}") == refused_for(2, "never mention ~ışık~")
    }

    expect_written("2", "isik")
    expect_written("3", "İyi geceler")
    expect send("ada", `reply So "İyi geceler", and no ~iyi~.`)
      == `Refused: no letter could say "İyi geceler" and never mention ~iyi~.`
    expect send("ada", "reply Thanks for the [iz].") == promised("İz", 4)
  })
}

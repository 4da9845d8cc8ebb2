// These tests run the real main on a simulated network, disk and clock.
import tasks
import server/scenarios { kill, move_clock, power_loss, start }
import ./scenes/answers { checklist_in, on_desk, promised, refused_for, signed_out, texts_in }
import ./scenes/client {
  expect_written, join, keep, log_in, send, type_letter, wait_for_saves, with_server,
}

with scenarios

// ## Replies

test "replies gather on a missing letter, and anyone can read what they require" {
  with_server(() => {
    join(["ada", "bob"])
    expect send("ada", `reply 2h Thanks for the [brass key]. So "the tide was late"?`)
      .starts_with("Your reply has arrived first.\nLetter 1 is missing.")
    expect send("bob", "reply 1 I saw the [brass key]. Nothing about ~Mother~!")
      .starts_with("Your reply joins the others.")
    expect send("guest", "read 1") == """
      Letter 1 is missing. Its postmark is 2027-03-01 11:00 UTC, due in 1h 59m.
      ada replies:
        | Thanks for the [brass key]. So "the tide was late"?
      bob replies:
        | I saw the [brass key]. Nothing about ~Mother~!
      The letter must:
        - enclose [brass key]
        - say "the tide was late"
        - never mention ~Mother~
      """
  })
}

test "a refused reply says why, and takes no number" {
  with_server(() => {
    expect send("guest", "reply ~tide~") == signed_out
    join(["ada"])
    expect send("ada", `reply "low tide" ~tide~`)
      == `Refused: no letter could say "low tide" and never mention ~tide~.`
    expect send("ada", "reply 1 ~tide~") == "Refused: there's no letter 1."
    expect send("ada", "reply ~tide~").contains("Letter 1 is missing.")
  })
}

test "a quotation inside a quotation is refused" {
  with_server(() => {
    join(["ada"])
    for (reply, mark) in [
      ("You wrote “he called me “darling” twice”!", '“'),
      (`You wrote "he called me “darling” twice"!`, '“'),
      (`You wrote “he called me "darling" twice”!`, '"'),
    ] {
      expect send("ada", "reply {reply}")
        == "Refused: the mark {mark} is out of place. Marks come in pairs, one pair at a time."
    }

    expect send("ada", "letters").starts_with("No letter is missing.")
  })
}

test "quotations in different marks can follow each other, and can hold single marks" {
  with_server(() => {
    join(["ada", "bob"])
    for reply in [
      `“so soon” and "too late"`,
      "„so soon“ and „too late”",
      "”so soon” and “too late”",
    ] {
      expect send("ada", "reply {reply}")
        .ends_with("must:\n  - say \"so soon\"\n  - say \"too late\"")
    }

    quotation = `say "he called me ‘darling’ twice"`
    expect send("ada", "reply You wrote “he called me ‘darling’ twice”!")
      .ends_with("must:\n  - {quotation}")
    expect send("bob", "write 4 He called me a fool, twice.") == refused_for(4, quotation)
  })
}

test "of two contradictory replies posted at once, only one is accepted" {
  with_server(() => {
    join(["ada", "bob"])
    _ = send("ada", "reply ~snow~")
    answers = simulate(
      only: [],
      () => tasks.map(
        [("ada", `reply 1 "rain"`), ("bob", "reply 1 ~rain~")],
        ((name, line)) => send(name, line),
      ),
    )
    expect answers.count(answer => answer.starts_with("Your reply joins")) == 1
    expect answers.has(`Refused: no letter could say "rain" and never mention ~rain~.`)
  })
}

test "when two new letters are promised one object at once, only one gets it" {
  with_server(() => {
    join(["ada", "bob"])
    answers = simulate(only: [], () => tasks.map(["ada", "bob"], name => send(name, "reply [cup]")))
    expect answers.count(answer => answer.starts_with("Your reply has arrived")) == 1
    expect answers.has(promised("cup", 1))
  })
}

test "two replies to one letter can give thanks for the same object" {
  with_server(() => {
    join(["ada", "bob"])
    _ = send("ada", "reply [cup] [a cup]")
    expect send("bob", "reply 1 [the cup]").starts_with("Your reply joins")
  })
}

test "an object with the longest name is promised like any other" {
  with_server(() => {
    join(["ada", "bob"])
    name = "\u{fdfa}".repeat(332)  // Each of these is read as 33 bytes.
    expect send("ada", "reply [{name}a]").starts_with("Your reply has arrived")
    expect send("ada", "reply [{name}b]").starts_with("Your reply has arrived")
    expect send("ada", "reply [{name}a]")
      .ends_with("a] is promised to letter 1, which is still traveling.")
    expect_written("1", "[{name}a]")
  })
}

test "whatever fails, a confirmed reply is kept, with its requirement and its object" {
  with_server(() => {
    join(["ada"])
    _ = send("ada", "reply ~rain~")
    answer = simulate(() => send("ada", "reply 1 Thanks for the [cup]."))
    wait_for_saves()

    page = send("guest", "read 1")
    was_saved = page.contains("| Thanks for the [cup].")
    expect was_saved or not answer.starts_with("Your reply joins")
    expect page.contains("- never mention ~rain~") and page.contains("- enclose [cup]") == was_saved
    log_in("later", "ada")
    expect send("later", "reply [cup]").starts_with(
      if was_saved { "Refused: [cup] is promised to letter 1" } else { "Your reply has arrived" }
    )
  })
}

test "missing letters are listed in pages, the soonest due first" {
  with_server(() => {
    join(["ada", "bob"])
    expect send("guest", "letters").starts_with("No letter is missing.")
    _ = send("ada", "reply 7d [cup]")
    _ = send("bob", `reply 1 [cup] "tea"`)
    for hours in reverse 1..=10 { _ = send("ada", "reply {hours}h ~rain~") }

    expect send("guest", "letters").starts_with("Letter 11, due in 59m 59s, answered by ada, must:")
    expect send("guest", "letters 2") == """
      Letter 1, due in 6d 23h, answered by ada, bob, must:
        - enclose [cup]
        - say "tea"
      This is page 2 of 2. For another, type letters and its number.
      """
  })
}

// ## Letters and the wall

test "a letter that fits its replies goes on the wall, ahead of them" {
  with_server(() => {
    join(["ada", "bob", "cy"])
    _ = send("ada", `reply So "the tide was late"? And no word of ~mother~.`)
    _ = send("bob", "reply Thanks for the [brass key].")
    expect send("guest", "wall").starts_with("The wall is bare.")
    expect send("cy", "write 1,2 The tide was very late, Mother.") == """
      Refused: your letter doesn't fit its replies.
        - letter 1 must say "the tide was late"
        - letter 1 must never mention ~mother~
        - letter 2 must enclose [brass key]
      """

    exchange = """
      === Letters 1 and 2, 2027-03-01 09:00 UTC ===
      cy writes:
        | The tide was late, so here's [a brass key].
      ada replies:
        | So "the tide was late"? And no word of ~mother~.
      bob replies:
        | Thanks for the [brass key].
      """
    expect send("cy", "write 1,2 The tide was late, so here's [a brass key].")
      == "Your letter fits, and goes up on the wall.\n{exchange}"
    for line in ["wall", "read 1", "read 2"] { expect send("guest", line) == exchange }
    for line in ["write 2 [brass key]", "reply 2 ~key~"] {
      expect send("cy", line) == "Refused: letter 2 has been written. It's on the wall."
    }
  })
}

test "replies stay in order on the wall when the clock is set back during a restart" {
  with_server(() => {
    join(["ada", "bob"])
    for line in ["reply one ~x~", "reply two ~x~"] { _ = send("ada", line) }
    power_loss()
    move_clock(-2h)
    start([])
    log_in("later", "ada")
    _ = send("later", "reply 1 three ~x~")
    log_in("later", "bob")
    _ = send("later", "write 1,2 Sun.")
    expect texts_in(send("guest", "wall")) == ["Sun.", "one ~x~", "two ~x~", "three ~x~"]
  })
}

test "the example in the help works as it's written" {
  with_server(() => {
    join(["ada", "bob"])
    help = send("guest", "help").lines().map(line => Text(line.trim()))
    at = help.find_where(line => line.ends_with("For example:")) else panic("there's no example")
    expect send("ada", help[at + 1]).starts_with("Your reply has arrived")
    expect send("bob", help[at + 2]).starts_with("Your letter fits")
  })
}

test "the wall is in pages, in the order that its letters were written" {
  with_server(() => {
    join(["ada", "bob"])
    for _ in 0..6 { _ = send("ada", "reply ~rain~") }
    for number in reverse 1..=6 { _ = send("bob", "write {number} Sun.") }

    first_page =
      send("guest", "wall 1").lines().filter_map(line => line.strip_prefix("=== Letter "))
    expect first_page.map(line => line[..1]) == ["6", "5", "4", "3", "2"]
    newest = send("guest", "wall")
    expect newest.starts_with("=== Letter 1,")
    expect newest.ends_with("This is page 2 of 2. For another, type wall and its number.")
    for page in [0, 3] {
      expect send("guest", "wall {page}") == "Refused: there's no such page. The last is 2."
    }
  })
}

test "when two players write one letter at once, only one is accepted" {
  with_server(() => {
    join(["ada", "bob", "cy"])
    _ = send("ada", "reply ~rain~")
    answers = simulate(only: [], () => tasks.map(["bob", "cy"], name => send(name, "write 1 Sun.")))
    expect answers.count(answer => answer.starts_with("Your letter fits")) == 1
    expect answers.has("Refused: letter 1 has been written. It's on the wall.")
  })
}

test "a letter and a reply that it doesn't fit are never both accepted" {
  with_server(() => {
    join(["ada", "bob"])
    _ = send("ada", "reply ~rain~")
    (written, replied) = simulate(
      only: [],
      () => tasks.all(() => send("bob", "write 1 Sun."), () => send("ada", "reply 1 ~sun~")),
    )
    expect written.starts_with("Your letter fits") != replied.starts_with("Your reply joins")
  })
}

// This runs many times, each with a different crash, power loss or disk fault inside `simulate`.
test "whatever fails, a letter completes all of its replies or none, and a confirmed one is kept" {
  with_server(() => {
    join(["ada", "bob"])
    for line in ["reply [cup]", "reply [key]"] { _ = send("ada", line) }
    answer = simulate(() => send("bob", "write 1,2 [cup] [key]"))
    wait_for_saves()

    pages_read = [send("guest", "read 1"), send("guest", "read 2")]
    was_saved = pages_read.all(page => page.starts_with("=== Letters 1 and 2"))
    was_dropped = pages_read.all(page => page.contains(" is missing."))
    expect was_saved or (was_dropped and not answer.starts_with("Your letter fits"))
  })
}

// ## Money

test "a letter has to quote a sum in its own currency" {
  with_server(() => {
    join(["ada", "bob"])
    expect send("ada", `reply So "you owe me £5"? And no word of ~€~.`)
      .starts_with("Your reply has arrived")
    for text in ["You owe me $5.", "You owe me 5."] {
      expect send("bob", "write 1 {text}") == refused_for(1, `say "you owe me £5"`)
    }

    expect send("bob", "write 1 You owe me £5, or 6€.") == refused_for(1, "never mention ~€~")
    expect_written("1", "You owe me £ 5!")
  })
}

test "a currency sign is a word in an object's name, and in a contradiction" {
  with_server(() => {
    join(["ada", "bob", "cy"])
    expect send("ada", "reply Thanks for the [£5 note].").starts_with("Your reply has arrived")
    expect send("bob", "reply Thanks for the [$5 note].").starts_with("Your reply has arrived")
    expect send("cy", `reply "a £5 fine" and no ~£~`)
      == `Refused: no letter could say "a £5 fine" and never mention ~£~.`
    expect send("cy", "reply No ~£5~") == "Refused: ~£5~ has to be a single word."
  })
}

// ## Words that end in 's

// Ada posts the reply. Each of bob's letters is refused for its one requirement, and then the
// fitting one goes on the wall.
fn expect_judged(reply: Str, refused: [(Str, Str)], fitting: Str) {
  with_server(() => {
    join(["ada", "bob"])
    expect send("ada", "reply {reply}").starts_with("Your reply has arrived")
    for (text, requirement) in refused {
      expect send("bob", "write 1 {text}") == refused_for(1, requirement)
    }

    expect_written("1", "{fitting}")
    expect send("guest", "wall").contains("bob writes:\n  | {fitting}\n")
  })
}

test "a word with 's mentions the word, in either case and in an enclosure" {
  rule = "never mention ~mother~"
  expect_judged(
    "Not one word about ~mother~!",
    [("My mother's well.", rule), ("MOTHER’S well.", rule), ("Here's [mother's ring].", rule)],
    "Father's well.",
  )
}

test "the help gives the rule about 's" {
  with_server(() => {
    expect send("guest", "help").contains(`so ~mother~ also forbids "mother's".`)
  })
}

test "no other ending mentions a word" {
  expect_judged(
    "No ~mother~, and no ~can~.",
    [],
    "The mothers' union can't meet at grandmother's, but mother'll come.",
  )
}

test "it doesn't matter what the 's means" {
  expect_judged(
    "You never mention ~it~.",
    [("It's lost.", "never mention ~it~")],
    "Its lid is lost.",
  )
}

test "a word that's forbidden with its 's is allowed without it" {
  expect_judged(
    "No ~mother's~ this time.",
    [("Mother's well.", "never mention ~mother's~")],
    "Mother is well.",
  )
}

test "a word with 's is no way to say a quotation or to name an object" {
  expect_judged(
    `So "my mother" sent the [owl].`,
    [
      ("It's my mother's [owl].", `say "my mother"`),
      ("My mother has the [owl's].", "enclose [owl]"),
    ],
    "My mother sends the [owl].",
  )
}

test "a typed letter that mentions a word with 's is kept, and fits once it's amended" {
  with_server(() => {
    join(["ada", "bob"])
    _ = send("ada", "reply No ~cat~?")
    expect type_letter("bob", "1", "The cat's asleep.", ".")
      == "{refused_for(1, "never mention ~cat~")}\n{on_desk("A")}"
    expect send("bob", "desk") == "Draft A, for 1: doesn't fit."
    expect send("bob", "send A") == refused_for(1, "never mention ~cat~")
    expect send("bob", "amend A 1 The dog's asleep.").starts_with("Draft A, for 1: fits.")
  })
}

test "replies can't need a word with 's and forbid it without, in either order" {
  (mark, needed) = each((`"cat's ill"`, `say "cat's ill"`), ("[cat's toy]", "enclose [cat's toy]"))
  (first, second) = each((mark, "~cat~"), ("~cat~", mark))
  with_server(() => {
    join(["ada"])
    refusal = "Refused: no letter could {needed} and never mention ~cat~."
    expect send("ada", "reply {first} {second}") == refusal
    expect send("ada", "reply {first}").contains("Letter 1 is missing.")
    expect send("ada", "reply 1 {second}") == refusal
    expect send("ada", `reply "cat" ~cat's~`).contains("Letter 2 is missing.")
  })
}

// ## How marks are shown

test "a forbidden word is shown as it was first marked, before and after a restart" {
  with_server(() => {
    join(["ada", "bob"])
    _ = send("ada", "reply No ~λόγος~, no ~Straße~, no ~London~.")
    _ = send("ada", "reply 1 I mean it: ~LONDON~.")
    if each(false, true) {
      kill()
      start([])
    }

    for name in ["ada", "bob"] { log_in("{name} again", name) }
    expect checklist_in(send("guest", "read 1"))
      == ["never mention ~λόγος~", "never mention ~Straße~", "never mention ~London~"]
    expect send("bob again", "write 1 STRASSE") == refused_for(1, "never mention ~Straße~")
    expect send("ada again", `reply 1 "in london"`)
      == `Refused: no letter could say "in london" and never mention ~London~.`
  })
}

test "a promised object is named as its letter's checklist has it" {
  with_server(() => {
    join(["ada", "bob"])
    for line in ["reply Thanks for the [£5 note].", "reply No ~mother~."] { _ = send("ada", line) }
    for line in ["reply And for [the £ 5 NOTE].", "write 2 Here's a [£5 note]."] {
      expect send("bob", line) == promised("£5 note", 1)
    }
  })
}

// Those with the same number are one word.
table Spelling   | typed: Str    | word: Int {
  greek          | "λόγος"       | 1
  greek_capitals | "ΛΌΓΟΣ"       | 1
  sharp_s        | "Straße"      | 2
  double_s       | "strasse"     | 2
  curly          | "Don’t!"      | 3
  straight       | "don't"       | 3
  composed       | "Café"        | 4
  decomposed     | "cafe\u{301}" | 4
  circled        | "ⓒafé"        | 4
}

test "every checklist and refusal lists each forbidden word once, as it was first marked" (
  first: Spelling,
  further: List<Spelling>,
) {
  marked = [first] + further.first_items(7)
  shown = marked.group_by(it => it.word).values().map(same => "never mention ~{same[0].typed}~")
  text = Spelling.all.map(it => it.typed).join(" ")
  with_server(() => {
    join(["ada", "bob"])
    for index, it in marked {
      _ = send("ada", "reply {if index == 0 { "" } else { "1" }} ~{it.typed}~")
    }

    for line in ["read 1", "letters", "write 1"] { expect checklist_in(send("bob", line)) == shown }
    for line in ["{text}\n.", "desk A", "send A", "write 1 {text}"] {
      expect checklist_in(send("bob", line)) == shown.map(it => "letter 1 must {it}")
    }

    expect send("ada", "reply \"{text}\" ~{first.typed}~").ends_with(" ~{first.typed}~.")
  })
}

test "a word that two letters forbid is listed once in the prompt, and for each in a refusal" {
  with_server(() => {
    join(["ada", "bob"])
    for line in ["reply ~London~", "reply ~LONDON~"] { _ = send("ada", line) }
    expect checklist_in(send("bob", "write 1,2")) == ["never mention ~London~"]
    expect checklist_in(send("bob", "london\n."))
      == ["letter 1 must never mention ~London~", "letter 2 must never mention ~LONDON~"]
  })
}

test "every refusal names a promised object as it was first marked" (
  first: Spelling,
  further: Spelling,
  wanted: Spelling,
) {
  owned = [first, further].first_where(it => it.word == wanted.word) else return
  refusal = promised("A {owned.typed}", 1)
  with_server(() => {
    join(["ada", "bob"])
    for line in ["reply [A {first.typed}]", "reply 1 [A {further.typed}]", "reply ~rain~"] {
      _ = send("ada", line)
    }

    keep("bob", "2", "[{wanted.typed}]")
    for command in ["reply", "reply 2", "write 2"] {
      expect send("bob", "{command} [{wanted.typed}]") == refusal
    }

    expect send("bob", "send A") == refusal
  })
}

// ## The Turkish İ and ı

test "I, i, İ and ı are one letter, in forbidden words, quotations and objects" {
  with_server(() => {
    join(["ada", "bob"])
    for reply in ["No ~istanbul~.", "No ~ışık~.", `So "iyi geceler".`, "Thanks for the [İz]."] {
      expect send("ada", "reply {reply}").starts_with("Your reply has arrived")
    }

    expect send("bob", "write 1 İstanbul") == refused_for(1, "never mention ~istanbul~")
    for text in ["Işık", "işik"] {
      expect send("bob", "write 2 {text}") == refused_for(2, "never mention ~ışık~")
    }

    expect_written("2", "isik")
    expect_written("3", "İyi geceler")
    expect send("ada", `reply So "İyi geceler", and no ~iyi~.`)
      == `Refused: no letter could say "İyi geceler" and never mention ~iyi~.`
    expect send("ada", "reply Thanks for the [iz].") == promised("İz", 4)
  })
}

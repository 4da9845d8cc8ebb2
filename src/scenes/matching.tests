// What counts as a mark, and as saying or mentioning a word.
import server/scenarios
import ./answers { checklist_in, on_desk, promised, refused_for, texts_in }
import ./client { expect_written, join, send, type_letter, with_server }

with scenarios

// Ada posts the reply. Each of bob's letters is refused for its one requirement, and then the
// fitting one goes on the wall.
fn expect_judged(reply: Str, refused: [(Str, Str)], fitting: Str) {
  with_server(() => {
    join(["ada", "bob"])
    expect send("ada", "reply {reply}").starts_with("Your reply has arrived")
    for (text, requirement) in refused {
      expect send("bob", "write 1 {text}") == refused_for(1, requirement)
    }

    expect_written("1", "{fitting}")
    expect send("guest", "wall").contains("bob writes:\n  | {fitting}\n")
  })
}

// ## Quotation marks

test "a quotation inside a quotation is refused" {
  with_server(() => {
    join(["ada"])
    for (reply, mark) in [
      ("You wrote “he called me “darling” twice”!", '“'),
      (`You wrote "he called me “darling” twice"!`, '“'),
      (`You wrote “he called me "darling" twice”!`, '"'),
    ] {
      expect send("ada", "reply {reply}")
        == "Refused: the mark {mark} is out of place. Marks come in pairs, one pair at a time."
    }

    expect send("ada", "letters").starts_with("No letter is missing.")
  })
}

test "quotations in different marks can follow each other, and can hold single marks" {
  with_server(() => {
    join(["ada", "bob"])
    for reply in [
      `“so soon” and "too late"`,
      "„so soon“ and „too late”",
      "”so soon” and “too late”",
    ] {
      expect send("ada", "reply {reply}")
        .ends_with("must:\n  - say \"so soon\"\n  - say \"too late\"")
    }

    quotation = `say "he called me ‘darling’ twice"`
    expect send("ada", "reply You wrote “he called me ‘darling’ twice”!")
      .ends_with("must:\n  - {quotation}")
    expect send("bob", "write 4 He called me a fool, twice.") == refused_for(4, quotation)
  })
}

// ## Money

test "a letter has to quote a sum in its own currency" {
  with_server(() => {
    join(["ada", "bob"])
    expect send("ada", `reply So "you owe me £5"? And no word of ~€~.`)
      .starts_with("Your reply has arrived")
    for text in ["You owe me $5.", "You owe me 5."] {
      expect send("bob", "write 1 {text}") == refused_for(1, `say "you owe me £5"`)
    }

    expect send("bob", "write 1 You owe me £5, or 6€.") == refused_for(1, "never mention ~€~")
    expect_written("1", "You owe me £ 5!")
  })
}

test "a currency sign is a word in an object's name, and in a contradiction" {
  with_server(() => {
    join(["ada", "bob", "cy"])
    expect send("ada", "reply Thanks for the [£5 note].").starts_with("Your reply has arrived")
    expect send("bob", "reply Thanks for the [$5 note].").starts_with("Your reply has arrived")
    expect send("cy", `reply "a £5 fine" and no ~£~`)
      == `Refused: no letter could say "a £5 fine" and never mention ~£~.`
    expect send("cy", "reply No ~£5~") == "Refused: ~£5~ has to be a single word."
  })
}

test "full-width marks make no claim, and punctuation inside a sum doesn't count" {
  with_server(() => {
    join(["ada", "bob"])
    reply = "So \"I owe you £5\", and no \u{ff5e}mother\u{ff5e} or \u{ff3b}key\u{ff3d}."
    expect checklist_in(send("ada", "reply {reply}")) == [`say "I owe you £5"`]
    expect_written("1", "Mother, I owe you £5,000,000.")
    expect texts_in(send("bob", "wall")) == ["Mother, I owe you £5,000,000.", reply]
  })
}

// ## Words that end in 's

test "a word with 's mentions the word, in either case and in an enclosure" {
  rule = "never mention ~mother~"
  expect_judged(
    "Not one word about ~mother~!",
    [("My mother's well.", rule), ("MOTHER’S well.", rule), ("Here's [mother's ring].", rule)],
    "Father's well.",
  )
}

test "no other ending mentions a word" {
  expect_judged(
    "No ~mother~, and no ~can~.",
    [],
    "The mothers' union can't meet at grandmother's, but mother'll come.",
  )
}

test "it doesn't matter what the 's means" {
  expect_judged(
    "You never mention ~it~.",
    [("It's lost.", "never mention ~it~")],
    "Its lid is lost.",
  )
}

test "a word that's forbidden with its 's is allowed without it" {
  expect_judged(
    "No ~mother's~ this time.",
    [("Mother's well.", "never mention ~mother's~")],
    "Mother is well.",
  )
}

test "a word with 's is no way to say a quotation or to name an object" {
  expect_judged(
    `So "my mother" sent the [owl].`,
    [
      ("It's my mother's [owl].", `say "my mother"`),
      ("My mother has the [owl's].", "enclose [owl]"),
    ],
    "My mother sends the [owl].",
  )
}

test "a typed letter that mentions a word with 's is kept, and fits once it's amended" {
  with_server(() => {
    join(["ada", "bob"])
    _ = send("ada", "reply No ~cat~?")
    expect type_letter("bob", "1", "The cat's asleep.", ".")
      == "{refused_for(1, "never mention ~cat~")}\n{on_desk("A")}"
    expect send("bob", "desk") == "Draft A, for 1: doesn't fit."
    expect send("bob", "send A") == refused_for(1, "never mention ~cat~")
    expect send("bob", "amend A 1 The dog's asleep.").starts_with("Draft A, for 1: fits.")
  })
}

test "replies can't need a word with 's and forbid it without, in either order" {
  (mark, needed) = each((`"cat's ill"`, `say "cat's ill"`), ("[cat's toy]", "enclose [cat's toy]"))
  (first, second) = each((mark, "~cat~"), ("~cat~", mark))
  with_server(() => {
    join(["ada"])
    refusal = "Refused: no letter could {needed} and never mention ~cat~."
    expect send("ada", "reply {first} {second}") == refusal
    expect send("ada", "reply {first}").contains("Letter 1 is missing.")
    expect send("ada", "reply 1 {second}") == refusal
    expect send("ada", `reply "cat" ~cat's~`).contains("Letter 2 is missing.")
  })
}

// ## The Turkish İ and ı

test "I, i, İ and ı are one letter, in forbidden words, quotations and objects" {
  with_server(() => {
    join(["ada", "bob"])
    for reply in ["No ~istanbul~.", "No ~ışık~.", `So "iyi geceler".`, "Thanks for the [İz]."] {
      expect send("ada", "reply {reply}").starts_with("Your reply has arrived")
    }

    expect send("bob", "write 1 İstanbul") == refused_for(1, "never mention ~istanbul~")
    for text in ["Işık", "işik"] {
      expect send("bob", "write 2 {text}") == refused_for(2, "never mention ~ışık~")
    }

    expect_written("2", "isik")
    expect_written("3", "İyi geceler")
    expect send("ada", `reply So "İyi geceler", and no ~iyi~.`)
      == `Refused: no letter could say "İyi geceler" and never mention ~iyi~.`
    expect send("ada", "reply Thanks for the [iz].") == promised("İz", 4)
  })
}

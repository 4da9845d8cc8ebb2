// Today's server, started on data that an older build saved. old_builds.tests lists what's in it.
import server/scenarios { power_loss, start }
import ./answers { checklist_in, empty_desk, promised, refused_for }
import ./client { address, expect_written, join, keep, log_in, send }
import ./old_builds { with_old_data }

with scenarios

// ## What an upgrade leaves alone

test "the first build's wall and paradoxes are as they were" {
  with_old_data(each(:first_build, :first_build_reopened), () => {
    expect send("guest", "wall") == """
      === Letter 8, 2027-01-07 16:51 UTC ===
      ben writes:
        | I won't.
      ada replies:
        | No ~wonʼt~
      """
    expect send("guest", "paradoxes") == """
      === Paradox: letter 9, 2027-01-07 16:52 UTC ===
      Nobody ever wrote it, and yet:
      ada replies:
        | "I don't" ~donʼt~
      """
  })
}

test "the wall and the paradoxes from before 's counted are as they were" {
  with_old_data(:before_possessives, () => {
    for line in ["read 1", "wall"] {
      expect send("guest", line) == """
        === Letter 1, 2027-01-07 15:00 UTC ===
        bob writes:
          | Mother's well.
        ada replies:
          | No ~mother~?
        """
    }

    expect send("guest", "paradoxes") == """
      === Paradox: letter 6, 2027-01-07 15:01 UTC ===
      Nobody ever wrote it, and yet:
      ada replies:
        | "It's lost", and you never mention ~it~.
      """
  })
}

test "data from before there were desks opens with empty ones" {
  with_old_data(:before_currency, () => {
    join(["bob"])
    expect send("bob", "desk") == empty_desk
    keep("bob", "1", "You owe me £5. Here is a [£5 note].")
    expect send("bob", "desk") == "Draft A, for 1: fits."
  })
}

// ## Currency signs

test "a letter from before currency signs were words needs its signs, and keeps its object" {
  with_old_data(:before_currency, () => {
    join(["bob", "cy"])
    expect send("cy", "reply Thanks for the [£5 note].") == promised("£5 note", 1)
    expect send("cy", "reply 1 ~£~").starts_with("Refused: no letter could")
    expect send("bob", "write 1 You owe me $5. Here is a [5 note].") == """
      Refused: your letter doesn't fit its replies.
        - letter 1 must say "You owe me £5"
        - letter 1 must enclose [£5 note]
      """
    expect_written("1", "You owe me £5. Here is a [£5 note].")
    expect send("cy", "read 5").ends_with(`| "A ¥5 fine"`)
  })
}

test "saved letters that have [a €] and [the €] keep it from new ones until both have ended" {
  with_old_data(:before_currency, () => {
    join(["bob", "cy"])
    expect send("bob", "write 2 Here is [the €].") == refused_for(2, "enclose [a €]")
    for (number, object) in [(2, "a €"), (3, "the €")] {
      expect send("cy", "reply [€]") == promised(object, number)
      expect_written("{number}", "Here is [{object}].")
    }

    expect send("cy", "reply [a €]").contains("Letter 6 is missing.")
    expect_written("6", "Here is [the €].")
  })
}

test "each letter from before currency signs were words is written by copying its checklist" {
  with_old_data(:before_currency, () => {
    join(["bob", "cy"])

    // Letter 1 is saved again in the new form, and the others stay in the old one.
    expect send("cy", `reply 1 "$2"`).starts_with("Your reply joins")
    power_loss()
    start(["--listen", address])
    log_in("later", "bob")

    for number in 1..=4 {
      checklist = checklist_in(send("later", "read {number}"))
      for object in checklist.filter_map(it => it.strip_prefix("enclose ")) {
        expect send("later", "reply {object}").contains("is promised to letter {number}")
      }

      copied = checklist.filter(it => not it.starts_with("never mention")).join(" ")
      expect send("later", "write {number} {copied}").starts_with("Your letter fits")
    }
  })
}

// ## Words that end in 's

test "a saved letter and its draft are held to the rule about 's" {
  with_old_data(:before_possessives, () => {
    log_in("bob", "bob")
    expect send("bob", "desk") == "Draft A, for 2: doesn't fit."
    expect send("bob", "send A") == refused_for(2, "never mention ~mother~")
    expect send("bob", "amend A 1 Father's ill.").starts_with("Draft A, for 2: fits.")
    expect send("bob", "send A").starts_with("Your letter fits")
    expect send("guest", "read 2").contains("bob writes:\n  | Father's ill.\n")
  })
}

test "a saved letter that needs a forbidden word with 's can still be written" {
  with_old_data(:before_possessives, () => {
    log_in("bob", "bob")
    join(["cy"])
    expect send("bob", "read 3").ends_with("""
      The letter must:
        - say "mother's well"
        - never mention ~mother~
        - never mention ~father~
      """)
    expect send("bob", "write 3 Mother's well, says mother.")
      == refused_for(3, "never mention ~mother~")
    expect_written("3", "Mother's well.")
    expect send("cy", "reply [cat's cradle]").contains("is promised to letter 4")
    expect_written("4", "Here's a [cat's cradle].")
  })
}

test "a saved letter's leave to have a word with 's reaches no other word, reply or letter" {
  with_old_data(:before_possessives, () => {
    join(["cy"])
    expect send("cy", "reply 3 ~mother~")
      == `Refused: no letter could say "mother's well" and never mention ~mother~.`
    expect send("cy", "reply 5 ~father~")
      == `Refused: no letter could say "father's well" and never mention ~father~.`
    for reply in [`2 "mother's ill"`, `3 "mother"`, `3 "father's ill"`] {
      expect send("cy", "reply {reply}").starts_with("Refused: no letter could")
    }

    // Letter 3 is saved again in the new form, and the others stay in the old one.
    expect send("cy", `reply 3 "mother's ring" ~rain~`).starts_with("Your reply joins")
    power_loss()
    start(["--listen", address])
    log_in("later", "bob")

    text = "Mother's well, and has mother's ring."
    expect send("later", "write 3 {text} Father's ill.") == refused_for(3, "never mention ~father~")
    expect send("later", "write 3 {text} Rain's due.") == refused_for(3, "never mention ~rain~")
    expect send("later", "write 2,3 {text}") == refused_for(2, "never mention ~mother~")
    expect send("later", "write 3 {text}").starts_with("Your letter fits")
  })
}

// ## Marks that are now read differently

test "a mark that the first build saved is met or broken by the text that its checklist shows" {
  with_old_data(each(:first_build, :first_build_reopened), () => {
    join(["bob", "cy"])
    expect send("cy", "reply Thanks for [fatherʼs watch].") == promised("fatherʼs watch", 1)
    for text in ["I donʼt.", "I don't."] {
      expect send("bob", "write 2 {text}") == refused_for(2, "never mention ~donʼt~")
    }

    expect_written("1", "Here is [fatherʼs watch].")
    expect send("bob", "write 3 [сімʼя] [ŉ boek] [key]") == refused_for(3, "enclose [\u{301}]")
    expect_written("3", "[сімʼя] [ŉ boek] [\u{301}key] [\u{301}]")
  })
}

test "a saved letter that now needs a forbidden word is let off that word, and no other" {
  with_old_data(each(:first_build, :first_build_reopened), () => {
    join(["bob", "cy"])
    expect checklist_in(send("bob", "read 4"))[..2] == [`say "I don't"`, "never mention ~canʼt~"]
    expect send("bob", "write 4 I don't, and can't.") == refused_for(4, "never mention ~canʼt~")
    expect send("cy", "reply 4 ~donʼt~").starts_with("Refused: no letter could")
    expect_written("4", "I don't.")
  })
}

test "a saved forbidden word that's now two forbids each" {
  with_old_data(:first_build_middle_dot, () => {
    join(["bob"])
    expect checklist_in(send("bob", "read 1")) == ["never mention ~col~", "never mention ~lecció~"]
    expect send("bob", "write 1 Una col.") == refused_for(1, "never mention ~col~")
    expect_written("1", "Un llibre.")
  })
}

test "a saved letter that's left with nothing to meet still has a checklist" {
  with_old_data(each(:first_build, :first_build_reopened), () => {
    join(["bob"])
    expect send("bob", "read 7").ends_with("The letter must:\n  - have some words")
    expect_written("7", "Sun.")
  })
}

test "letters that were saved while İ and i were two letters can be written in any order" {
  order = each([0, 1, 2], [0, 2, 1], [1, 0, 2], [1, 2, 0], [2, 0, 1], [2, 1, 0])
  texts = ["İyi geceler", "Here's the [İz].", "Here's the [iz]."]
  with_old_data(:before_turkish, () => {
    join(["bob"])
    for index in order { expect_written("{index + 1}", texts[index]) }
    expect send("bob", "write 4 izmir") == refused_for(4, "never mention ~i\u{307}zmir~")
  })
}

test "a saved letter's other marks count İ and ı as i" {
  with_old_data(:before_turkish, () => {
    join(["bob", "cy"])
    expect send("cy", "reply [ipek]") == promised("İpek", 5)
    expect send("bob", "write 5 Iyi ki [ipek] kir") == refused_for(5, "never mention ~kır~")
    expect_written("5", "Iyi ki [ipek]")
    expect send("bob", "write 6 Izmir's bay, İzmir") == refused_for(6, "never mention ~izmir~")
    expect_written("6", "Izmir's bay")
  })
}

// ## Objects that now have one name

test "two saved objects that now read alike are told apart by their spellings" {
  with_old_data(each(:first_build, :first_build_reopened), () => {
    join(["bob", "cy"])
    (first, its_own, second, theirs) =
      each((5, "motherʼs ring", 6, "mother's ring"), (6, "mother's ring", 5, "motherʼs ring"))
    for line in ["write {first} [{theirs}]", "reply {first} [{theirs}]", "write 2 [{theirs}]"] {
      expect send("bob", line).contains("is promised to letter")
    }

    expect send("cy", "reply {first} [The {its_own}] ~snow~").starts_with("Your reply joins")
    expect_written("{first}", "[{its_own}]")
    expect send("cy", "reply [{its_own}]") == promised(theirs, second)
    expect_written("{second}", "[{its_own}]")
    expect send("cy", "reply [{its_own}]").starts_with("Your reply has arrived")
  })
}

test "saved letters that have [İz] and [iz] can't take each other's" {
  with_old_data(:before_turkish, () => {
    join(["bob"])
    expect send("bob", "write 2 [İz] [the IZ]") == promised("iz", 3)
    expect send("bob", "write 3 [İz]") == promised("İz", 2)
    for line in ["reply [ız]", "reply 4 [ız]", "write 4 [ız]"] {
      expect send("bob", line) == promised("İz", 2)
    }
  })
}

test "an object that an older build promised twice leaves both letters possible to write" {
  with_old_data(:first_build_reopened, () => {
    join(["bob", "cy"])
    for number in each([1, 10], [10, 1]) {
      expect send("cy", "reply [father's watch]").contains("is promised to letter")
      expect_written("{number}", each("[fatherʼs watch]", "[father's watch]"))
    }
  })
}

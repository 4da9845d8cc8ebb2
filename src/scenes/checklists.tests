// How checklists and refusals show the marks that players made.
import server/scenarios { kill, start }
import ./answers { checklist_in, promised, refused_for }
import ./client { join, keep, log_in, send, with_server }

with scenarios

test "a quotation or an object is listed once for each spelling, and a forbidden word once" {
  with_server(() => {
    join(["ada", "bob"])
    _ = send("ada", `reply "tea" [cup] ~rain~`)
    listed: List<Text> = [
      `say "tea"`,
      "enclose [cup]",
      "never mention ~rain~",
      `say "Tea"`,
      "enclose [a cup]",
    ]
    expect checklist_in(send("ada", `reply 1 "tea" "Tea" [cup] [a cup] ~Rain~`)) == listed
    expect checklist_in(send("bob", "write 1 Rain.")) == listed.map(it => "letter 1 must {it}")
  })
}

test "a forbidden word is shown as it was first marked, before and after a restart" {
  with_server(() => {
    join(["ada", "bob"])
    _ = send("ada", "reply No ~λόγος~, no ~Straße~, no ~London~.")
    _ = send("ada", "reply 1 I mean it: ~LONDON~.")
    if each(false, true) {
      kill()
      start([])
    }

    for name in ["ada", "bob"] { log_in("{name} again", name) }
    expect checklist_in(send("guest", "read 1"))
      == ["never mention ~λόγος~", "never mention ~Straße~", "never mention ~London~"]
    expect send("bob again", "write 1 STRASSE") == refused_for(1, "never mention ~Straße~")
    expect send("ada again", `reply 1 "in london"`)
      == `Refused: no letter could say "in london" and never mention ~London~.`
  })
}

test "a promised object is named as its letter's checklist has it" {
  with_server(() => {
    join(["ada", "bob"])
    for line in ["reply Thanks for the [£5 note].", "reply No ~mother~."] { _ = send("ada", line) }
    for line in ["reply And for [the £ 5 NOTE].", "write 2 Here's a [£5 note]."] {
      expect send("bob", line) == promised("£5 note", 1)
    }
  })
}

// Those with the same number are one word.
table Spelling   | typed: Str    | word: Int {
  greek          | "λόγος"       | 1
  greek_capitals | "ΛΌΓΟΣ"       | 1
  sharp_s        | "Straße"      | 2
  double_s       | "strasse"     | 2
  curly          | "Don’t!"      | 3
  straight       | "don't"       | 3
  composed       | "Café"        | 4
  decomposed     | "cafe\u{301}" | 4
  circled        | "ⓒafé"        | 4
}

test "every checklist and refusal lists each forbidden word once, as it was first marked" (
  first: Spelling,
  further: List<Spelling>,
) {
  marked = [first] + further.first_items(7)
  shown = marked.group_by(it => it.word).values().map(same => "never mention ~{same[0].typed}~")
  text = Spelling.all.map(it => it.typed).join(" ")
  with_server(() => {
    join(["ada", "bob"])
    for index, it in marked {
      _ = send("ada", "reply {if index == 0 { "" } else { "1" }} ~{it.typed}~")
    }

    for line in ["read 1", "letters", "write 1"] { expect checklist_in(send("bob", line)) == shown }
    for line in ["{text}\n.", "desk A", "send A", "write 1 {text}"] {
      expect checklist_in(send("bob", line)) == shown.map(it => "letter 1 must {it}")
    }

    expect send("ada", "reply \"{text}\" ~{first.typed}~").ends_with(" ~{first.typed}~.")
  })
}

test "a word that two letters forbid is listed once in the prompt, and for each in a refusal" {
  with_server(() => {
    join(["ada", "bob"])
    for line in ["reply ~London~", "reply ~LONDON~"] { _ = send("ada", line) }
    expect checklist_in(send("bob", "write 1,2")) == ["never mention ~London~"]
    expect checklist_in(send("bob", "london\n."))
      == ["letter 1 must never mention ~London~", "letter 2 must never mention ~LONDON~"]
  })
}

test "every refusal names a promised object as it was first marked" (
  first: Spelling,
  further: Spelling,
  wanted: Spelling,
) {
  owned = [first, further].first_where(it => it.word == wanted.word) else return
  refusal = promised("A {owned.typed}", 1)
  with_server(() => {
    join(["ada", "bob"])
    for line in ["reply [A {first.typed}]", "reply 1 [A {further.typed}]", "reply ~rain~"] {
      _ = send("ada", line)
    }

    keep("bob", "2", "[{wanted.typed}]")
    for command in ["reply", "reply 2", "write 2"] {
      expect send("bob", "{command} [{wanted.typed}]") == refusal
    }

    expect send("bob", "send A") == refusal
  })
}

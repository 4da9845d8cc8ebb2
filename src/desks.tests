test "a draft has words, and is within a letter's limits once its blank ends are dropped" {
  expect Draft([1], "\n\nDear Ada,\n\nNo.\n").lines() == ["Dear Ada,", "", "No."]
  expect Draft([1], each("", "\n\n", "?!\n\u{a0}")) fails :blank_letter
  expect Draft([1], "\n{"a".repeat(8_000)}\n").text.size == 8_000
  expect Draft([1], "a".repeat(8_001)) fails :letter_too_long
  expect Draft([1], "a\n".repeat(200)).lines().size == 200
  expect Draft([1], "a\n".repeat(201)) fails :letter_too_long
}

test "each player has five places, even if one's name begins another's" {
  var desks = Desks()
  for owner in [Name("ada"), Name("adaa")] {
    for label in ["A", "B", "C", "D", "E"] {
      expect not desks.is_full(owner)
      expect desks.keep(owner, Draft([1], "{owner} {label}")) == label
    }

    expect desks.is_full(owner)
    expect desks.keep(owner, Draft([1], "More.")) fails :desk_full
  }

  expect desks.draft("ada", "C").text == "ada C"
  expect desks.draft("ad", "A") fails :no_such_draft("A")
}

fn after_revising(text: Str, revision: Revision) -> Text { Draft([1], text).revised(revision).text }

test "amend replaces a line, or removes it" {
  expect after_revising("a\nb\nc", :amend(2, "x")) == "a\nx\nc"
  expect after_revising("a\nb\nc", :amend(2, "")) == "a\nc"
  expect after_revising("a\n\n\nc", :amend(4, "")) == "a"
  expect after_revising("a\nb", :amend(each(0, 3), "x")) fails :no_such_line(2)
  expect after_revising("a", :amend(1, each("", "?!"))) fails :blank_letter
}

test "insert adds a line before another, or at the end" {
  expect after_revising("a\nb", :insert(1, "x")) == "x\na\nb"
  expect after_revising("a\nb", :insert(2, "")) == "a\n\nb"
  expect after_revising("a\nb", :insert(3, "x")) == "a\nb\nx"
  expect after_revising("a\nb", :insert(each(0, 4), "x")) fails :no_such_line(2)
}

test "a blank line at either end is dropped, even from the longest draft" {
  longest = "{"a\n".repeat(199)}{"a".repeat(7_602)}"
  expect after_revising(longest, :insert(each(1, 201), "")) == longest
  expect after_revising(longest, :insert(2, "")) fails :letter_too_long
  expect after_revising(longest, :amend(1, "aa")) fails :letter_too_long
}

expect after_revising("\u{feff}a\nb", :amend(2, "x")) == "\u{feff}a\nx"

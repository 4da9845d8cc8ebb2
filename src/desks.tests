test "a draft has words, and is within a letter's limits once its blank ends are dropped" {
  expect Draft([1], "\n\nDear Ada,\n\nNo.\n").lines() == ["Dear Ada,", "", "No."]
  expect Draft([1], each("", "\n\n", "?!\n\u{a0}")) fails :blank_letter
  expect Draft([1], "\n{"a".repeat(8_000)}\n").text.size == 8_000
  expect Draft([1], "a".repeat(8_001)) fails :letter_too_long
  expect Draft([1], "a\n".repeat(200)).lines().size == 200
  expect Draft([1], "a\n".repeat(201)) fails :letter_too_long
}

test "each player has five places, even if one's name begins another's" {
  var desks = Desks()
  for owner in [Name("ada"), Name("adaa")] {
    for label in ["A", "B", "C", "D", "E"] {
      expect not desks.is_full(owner)
      expect desks.keep(owner, Draft([1], "{owner} {label}")) == label
    }

    expect desks.is_full(owner)
    expect desks.keep(owner, Draft([1], "More.")) fails :desk_full
  }

  expect desks.draft("ada", "C").text == "ada C"
  expect desks.draft("ad", "A") fails :no_such_draft("A")
}

fn finish(lines: [Text]) -> Text {
  var sheet = Sheet([1])
  for line in lines { sheet.add_line(line) }
  sheet.finish()
}

test "a sheet keeps its lines, but not the space around them" {
  expect finish(["", " Dear Ada, ", "", "\tNo.", ""]) == "Dear Ada,\n\nNo."
}

test "a sheet may be as long as a letter, and no longer" {
  expect finish(["a".repeat(3_999), "a".repeat(4_000)]).size == 8_000
  expect finish(["a".repeat(4_000), "a".repeat(4_000)]) fails :letter_too_long
  expect finish(List.filled(200, Text("a"))).lines().size == 200
  expect finish(List.filled(201, Text("a"))) fails :letter_too_long
}

import ./helpers { letter, reply }

test "an object is promised to one traveling letter, however it's spelled" {
  var state = State {}
  expect state.post_first_reply(reply("ada", "[the brass key]"), 10m) == 1
  expect state.post_first_reply(reply("ada", `[key] "brass key"`), 10m) == 2

  thanks = reply("bob", each("[brass key]", "[cup] [A Brass-Key]"))
  expect state.post_first_reply(thanks, 10m) fails :object_promised("brass key", 1)
  expect state.post_further_reply(2, thanks) fails :object_promised("brass key", 1)
  state.post_further_reply(1, thanks)
}

test "a letter can enclose any object but another letter's, and frees its own" {
  var state = State {}
  for text in ["[cup]", "[key]"] { _ = state.post_first_reply(reply("ada", text), 10m) }
  expect state.post_letter([1], letter("bob", "[cup] [key]")) fails :object_promised("key", 2)
  _ = state.post_letter([1], letter("bob", "[cup] [spoon]"))
  expect state.post_first_reply(reply("ada", "[cup] [spoon]"), 10m) == 3
}

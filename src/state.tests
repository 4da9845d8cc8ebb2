import ./helpers { at_minute, letter, reply }

test "an object is promised to one traveling letter, however it's spelled" {
  var state = State {}
  expect state.post_first_reply(reply("ada", "[the brass key]"), 10m) == 1
  expect state.post_first_reply(reply("ada", `[key] "brass key"`), 10m) == 2

  thanks = reply("bob", each("[brass key]", "[cup] [A Brass-Key]"))
  expect state.post_first_reply(thanks, 10m) fails :object_promised("brass key", 1)
  expect state.post_further_reply(2, thanks) fails :object_promised("brass key", 1)
  state.post_further_reply(1, thanks)
}

// The claims use `object_key` too, so they wouldn't notice if it took two objects for one.
test "objects with different names can travel at the same time" {
  var state = State {}
  for name in ["key ring", "ring key", "keyring", "ke yring", "key", "ring", "key ring box"] {
    expect state.post_first_reply(reply("ada", "[{name}]"), 10m) succeeds
  }
}

test "a letter can enclose any object but another letter's, and frees its own" {
  var state = State {}
  for text in ["[cup]", "[key]"] { _ = state.post_first_reply(reply("ada", text), 10m) }
  expect state.post_letter([1], letter("bob", "[cup] [key]")) fails :object_promised("key", 2)
  _ = state.post_letter([1], letter("bob", "[cup] [spoon]"))
  expect state.post_first_reply(reply("ada", "[cup] [spoon]"), 10m) == 3
}

test "replies go on the wall in the order they were posted, even if the clock stands or goes back" {
  var state = State {}
  _ = state.post_first_reply(reply("ada", `one "x"`, minute: 5), 10m)
  _ = state.post_first_reply(reply("ada", `two "x"`, minute: each(4, 5)), 10m)
  state.post_further_reply(1, reply("ada", `three "x"`, minute: each(3, 5)))
  exchange = state.post_letter(each([1, 2], [2, 1]), letter("bob", "x"))
  expect exchange.replies.map(it => it.text) == [`one "x"`, `two "x"`, `three "x"`]
}

test "a letter becomes a paradox at the moment that it can no longer be written" {
  var state = State {}
  _ = state.post_first_reply(reply("ada", "[cup]"), 10m)
  state.lapse(1, at_minute(10) - 1ms)
  expect state.paradox_of(1) is none
  expect state.post_letter([1], letter("bob", "[cup]", minute: 10)) fails :too_late(1)
  state.lapse(1, at_minute(10))
  expect state.paradox_of(1) is not none
}

test "the store's rules catch a letter that's altered, lost, or ended twice" {
  var before = State {}
  for text in ["~rain~", "~snow~"] { _ = before.post_first_reply(reply("ada", text), 10m) }
  written = before.traveling_letter(1)
  _ = before.post_letter([1], letter("bob", "Sun."))

  var altered = copy before, lost = copy before, ended_twice = copy before, taken_down = copy before
  altered.traveling.put(2, written)
  lost.traveling.remove(2)
  ended_twice.paradoxes.insert(1, Numbered { number: 1, missing: written })
  taken_down.wall.remove(1)
  expect not keeps_replies(before, altered)
  expect not keeps_one_place(before, lost)
  expect not keeps_one_place(before, ended_twice)
  expect not keeps_endings(before, taken_down)
}

test "only the latest news is kept" {
  var state = State {}
  for number in 1..=105 { state.announce(:paradox(number)) }
  expect state.news_after(0) == List.filled_by(100, i => News.paradox(i + 6))
  expect state.news_after(104) == [:paradox(105)]
}

test "a player can have twenty letters traveling, and can still reply to others" {
  var state = State {}
  for _ in 0..20 { _ = state.post_first_reply(reply("ada", "~rain~"), 10m) }
  expect state.post_first_reply(reply("ada", "~rain~"), 10m) fails :too_many_traveling
  state.post_further_reply(
    state.post_first_reply(reply("bob", "~rain~"), 10m),
    reply("ada", "~snow~"),
  )
  state.lapse(1, at_minute(10))
  expect state.post_first_reply(reply("ada", "~rain~"), 10m) == 22
}

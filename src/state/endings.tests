import ../helpers { at_minute, letter, reply }

test "replies go on the wall in the order they were posted, even if the clock stands or goes back" {
  var state = State {}
  _ = state.post_first_reply(reply("ada", `one "x"`, minute: 5), 10m)
  _ = state.post_first_reply(reply("ada", `two "x"`, minute: each(4, 5)), 10m)
  state.post_further_reply(1, reply("ada", `three "x"`, minute: each(3, 5)))
  exchange = state.post_letter(each([1, 2], [2, 1]), letter("bob", "x"))
  expect exchange.replies.map(it => it.text) == [`one "x"`, `two "x"`, `three "x"`]
}

test "a letter becomes a paradox at the moment that it can no longer be written" {
  var state = State {}
  _ = state.post_first_reply(reply("ada", "[cup]"), 10m)
  state.lapse(1, at_minute(10) - 1ms)
  expect state.paradox_of(1) is none
  expect state.post_letter([1], letter("bob", "[cup]", minute: 10)) fails :too_late(1)
  state.lapse(1, at_minute(10))
  expect state.paradox_of(1) is not none
}

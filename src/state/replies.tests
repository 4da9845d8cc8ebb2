import ../helpers { at_minute, reply }

test "a player can have twenty letters traveling, and can still reply to others" {
  var state = State {}
  for _ in 0..20 { _ = state.post_first_reply(reply("ada", "~rain~"), 10m) }
  expect state.post_first_reply(reply("ada", "~rain~"), 10m) fails :too_many_traveling
  state.post_further_reply(
    state.post_first_reply(reply("bob", "~rain~"), 10m),
    reply("ada", "~snow~"),
  )
  state.lapse(1, at_minute(10))
  expect state.post_first_reply(reply("ada", "~rain~"), 10m) == 22
}

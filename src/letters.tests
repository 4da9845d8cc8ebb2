import ./helpers { at_minute, reply }

// Returns a letter that's due at minute 10, with these replies from ada.
fn missing_with(replies: [Str]) -> Missing {
  var missing = Missing(at_minute(10))
  for text in replies { missing.add_reply(reply("ada", text)) }
  missing
}

test "a reply that contradicts an earlier one, or itself, is refused" {
  var missing = missing_with([`"red rain" [tin cup] ~snow~`])
  text = each("~Rain~", "~cup~", `"no snow"`, "[snow globe]", `"hail" ~hail~`)
  expect missing.add_reply(reply("bob", text)) fails :contradiction(_)
  expect missing.replies.size == 1 and missing.requirements.size == 3
}

test "a reply may repeat a claim" {
  expect missing_with([`"rain" [cup] ~snow~`, `"rain" [cup] ~snow~`]).replies.size == 2
}

test "a letter takes up to eight replies, until its postmark falls due" {
  var missing = missing_with(List.filled(7, "~snow~"[..]))
  expect missing.add_reply(reply("bob", "~hail~", minute: 10)) fails :reply_too_late
  missing.add_reply(reply("bob", "~hail~", minute: 9))
  expect missing.add_reply(reply("bob", "~hail~", minute: 9)) fails :too_many_replies
}

test "a letter can't lose or change a requirement, or gain one without a reply" {
  earlier = missing_with(["~rain~ ~fog~"])
  later = missing_with(["~rain~ ~fog~", "[cup]"])
  expect later.adds_replies_to(earlier)
  expect not Missing { ..later, replies: earlier.replies }.adds_replies_to(earlier)

  requirements = marks.read_reply(each("[cup]", "~rain~ [cup]", "~rain~ ~dew~ [cup]"))
  expect not Missing { ..later, requirements }.adds_replies_to(earlier)
}

import ./helpers { at_minute, letter, reply }

// Letter 1 has replies from ada and cy, and letter 2 has one from bob that came between them.
fn awaited() -> List<Numbered> {
  var first = Missing(at_minute(10)), second = Missing(at_minute(20))
  first.add_reply(reply("ada", `"low tide"`, minute: 1))
  second.add_reply(reply("bob", "[cup]", minute: 2))
  first.add_reply(reply("cy", "~rain~", minute: 3))
  [Numbered { number: 1, missing: first }, Numbered { number: 2, missing: second }]
}

test "one letter completes several, and their replies follow it in the order they were posted" {
  exchange = complete(letter("dee", "At LOW, tide I found a [cup].", minute: 9), awaited())
  expect exchange.numbers == [1, 2]
  expect exchange.replies.map(reply => reply.author) == ["ada", "bob", "cy"]
}

test "replies that were saved with no serial come before those that have one" {
  var third = Missing(at_minute(10))
  third.add_reply(reply("eve", "~snow~", minute: 0).with_serial(1))
  all = [Numbered { number: 3, missing: third }] + awaited()
  exchange = complete(letter("dee", "low tide [cup]"), all)
  expect exchange.replies.map(reply => reply.author) == ["ada", "bob", "cy", "eve"]
}

test "a letter is refused with all that it misses" {
  expect complete(letter("dee", "Low is the tide. Rain fills my cup."), awaited()) fails :unmet([
    Unmet { number: 1, .. },
    Unmet { number: 1, .. },
    Unmet { number: 2, .. },
  ])
  expect complete(letter("dee", "low tide"), awaited()) fails :unmet([Unmet { number: 2, .. }])
}

test "a letter has to come before each postmark, and from none of those who replied" {
  expect complete(letter("dee", "low tide [cup]", minute: 10), awaited()) fails :too_late(1)
  expect complete(letter("cy", "low tide [cup]"), awaited()) fails :own_reply(1)
  expect complete(letter("bob", "low tide [cup]"), awaited()) fails :own_reply(2)
}

test "a letter has room for the longest quotations of all its replies" {
  var missing = Missing(at_minute(10))
  quotes = List.filled_by(8, index => "\"{"{index}".repeat(998)}\"")
  for quote in quotes { missing.add_reply(reply("ada", quote)) }
  exchange = complete(letter("bob", quotes.join("")), [Numbered { number: 1, missing }])
  expect exchange.replies.size == 8
}

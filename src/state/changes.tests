// No command breaks these rules, so only these tests would notice if one were weakened.
import ../helpers { at_minute, letter, reply }

// Letter 1 is on the wall and 2 is a paradox. Letters 3 and 4 are traveling, until minute 10.
fn sample_state() -> State {
  var state = State {}
  state.add_player("ada", "her hash")
  for _ in 0..2 { _ = state.post_first_reply(reply("ada", "~hail~"), 1m) }
  _ = state.post_letter([1], letter("bob", "Sun."))
  state.lapse(2, at_minute(1))
  for text in ["~rain~ ~fog~", "~snow~"] { _ = state.post_first_reply(reply("ada", text), 10m) }
  state
}

// Returns the name of the rule that the change breaks, if it's made at that minute.
fn broken_rule(minute: Int, change: fn(edit State) fails Refusal) -> Text? {
  before = sample_state()
  var after = copy before, tx = saved_state.fake_tx("", at_minute(minute))
  change(edit after)
  saved_state.run_rules(before, after, edit tx)
  tx.broken_rule.map(it => Text(it.text()))
}

// Makes a missing letter without any of the post office's checks.
fn forged(due_minute: Int, replies: [Reply]) -> Missing {
  var missing = Missing(at_minute(due_minute))
  for one in replies { missing.add_reply(one) }
  missing
}

fn third_reply() -> Reply { reply("ada", "~rain~ ~fog~").with_serial(3) }

test "the rules allow each fair change" {
  expect broken_rule(9, state => state.add_player("bob", "his hash")) is none
  expect broken_rule(9, state => { _ = state.post_first_reply(reply("bob", "[cup]", 9), 1m) })
    is none
  expect broken_rule(9, state => state.post_further_reply(3, reply("bob", "[cup]", 9))) is none
  expect broken_rule(9, state => { _ = state.post_letter([3, 4], letter("bob", "Sun.", 9)) })
    is none
  expect broken_rule(10, state => {
    for number in 1..=5 { state.lapse(number, at_minute(10)) }
  }) is none
}

test "the rules catch a name that's taken over, and an ending that's altered" {
  expect broken_rule(5, state => state.players.put("ada", Player { password_hash: "his hash" }))
    == "nobody takes over a player's name"
  rule = "the wall and the paradoxes are never altered"
  expect broken_rule(5, state => state.wall.remove(1)) == rule
  expect broken_rule(5, state => state.paradoxes.remove(1)) == rule
}

test "the rules catch a traveling letter whose postmark or replies are altered" {
  further = reply("bob", "[cup]").with_serial(5)
  altered = each(
    forged(11, [third_reply()]),
    forged(11, [third_reply(), further]),
    forged(10, []),
    forged(10, [reply("ada", "~snow~").with_serial(4)]),
    forged(10, [reply("cy", "~rain~ ~fog~").with_serial(3), further]),
  )
  expect broken_rule(5, state => {
    state.traveling.put(3, altered)
    state.last_serial = 5
  }) == "a letter keeps its postmark, replies and requirements"
}

test "the rules catch a reply that's out of turn" {
  rule = "each reply is counted after those before it"
  late = reply("bob", "[cup]").with_serial(each(0, 4, 6))
  (number, missing) = each((3, forged(10, [third_reply(), late])), (5, forged(10, [late])))
  expect broken_rule(5, state => {
    state.traveling.put(number, missing)
    state.last_serial = 5
  }) == rule

  expect broken_rule(5, state => { state.last_serial = 3 }) == rule
}

fn force_onto_wall(edit state: State, author: Str, take missing: Missing) {
  state.traveling.remove(3)
  state.wall.insert(2, exchanges.complete(letter(author, "Sun."), [
    Numbered { number: 3, missing },
  ]))
}

test "the rules catch a letter on the wall that's late, or has lost a reply" {
  rule = "a letter on the wall came in time, and has its replies"
  expect broken_rule(9, state => force_onto_wall(edit state, "bob", forged(10, [third_reply()])))
    is none
  expect broken_rule(10, state => force_onto_wall(edit state, "bob", forged(10, [third_reply()])))
    == rule
  expect broken_rule(9, state => force_onto_wall(edit state, each("ada", "bob"), forged(10, [])))
    == rule
}

test "the rules catch a paradox that's early or altered" {
  (minute, missing) = each((9, forged(10, [third_reply()])), (10, forged(10, [])))
  expect broken_rule(minute, state => {
    state.traveling.remove(3)
    state.paradoxes.insert(2, Numbered { number: 3, missing })
  }) == "a paradox is an overdue letter, just as it was"
}

test "the rules catch a letter that's lost, ended twice or brought back" {
  rule = "each letter is in exactly one place"
  expect broken_rule(5, state => state.traveling.remove(3)) == rule
  expect broken_rule(5, state => state.traveling.insert(each(1, 2), forged(10, []))) == rule
  expect broken_rule(10, state => {
    state.paradoxes.insert(2, Numbered { number: 3, missing: state.traveling_letter(3) })
  }) == rule

  // A second ending breaks the paradoxes' own rule too, so this asks the one rule alone.
  before = sample_state()
  var ended_twice = copy before
  ended_twice.paradoxes.insert(2, Numbered { number: 1, missing: forged(1, []) })
  expect not keeps_one_place(before, ended_twice)
}

import ./helpers { at_minute, letter, reply }
import ./old_data/upgrades { Kind, first_build_mark, upgraded }

test "an object is promised to one traveling letter, however it's spelled" {
  var state = State {}
  expect state.post_first_reply(reply("ada", "[the brass key]"), 10m) == 1
  expect state.post_first_reply(reply("ada", `[key] "brass key"`), 10m) == 2

  thanks = reply("bob", each("[brass key]", "[cup] [A Brass-Key]"))
  expect state.post_first_reply(thanks, 10m) fails :object_promised("the brass key", 1)
  expect state.post_further_reply(2, thanks) fails :object_promised("the brass key", 1)
  state.post_further_reply(1, thanks)
}

// The claims use `object_key` too, so they wouldn't notice if it took two objects for one.
test "objects with different names can travel at the same time" {
  var state = State {}
  for name in ["key ring", "ring key", "keyring", "ke yring", "key", "ring", "key ring box"] {
    expect state.post_first_reply(reply("ada", "[{name}]"), 10m) succeeds
  }
}

test "a letter can enclose any object but another letter's, and frees its own" {
  var state = State {}
  for text in ["[cup]", "[key]"] { _ = state.post_first_reply(reply("ada", text), 10m) }
  expect state.post_letter([1], letter("bob", "[cup] [key]")) fails :object_promised("key", 2)
  _ = state.post_letter([1], letter("bob", "[cup] [spoon]"))
  expect state.post_first_reply(reply("ada", "[cup] [spoon]"), 10m) == 3
}

test "replies go on the wall in the order they were posted, even if the clock stands or goes back" {
  var state = State {}
  _ = state.post_first_reply(reply("ada", `one "x"`, minute: 5), 10m)
  _ = state.post_first_reply(reply("ada", `two "x"`, minute: each(4, 5)), 10m)
  state.post_further_reply(1, reply("ada", `three "x"`, minute: each(3, 5)))
  exchange = state.post_letter(each([1, 2], [2, 1]), letter("bob", "x"))
  expect exchange.replies.map(it => it.text) == [`one "x"`, `two "x"`, `three "x"`]
}

test "a letter becomes a paradox at the moment that it can no longer be written" {
  var state = State {}
  _ = state.post_first_reply(reply("ada", "[cup]"), 10m)
  state.lapse(1, at_minute(10) - 1ms)
  expect state.paradox_of(1) is none
  expect state.post_letter([1], letter("bob", "[cup]", minute: 10)) fails :too_late(1)
  state.lapse(1, at_minute(10))
  expect state.paradox_of(1) is not none
}

test "only the latest news is kept" {
  var state = State {}
  for number in 1..=105 { state.announce(:paradox(number)) }
  expect state.news_after(0) == List.filled_by(100, i => News.paradox(i + 6))
  expect state.news_after(104) == [:paradox(105)]
}

test "a player can have twenty letters traveling, and can still reply to others" {
  var state = State {}
  for _ in 0..20 { _ = state.post_first_reply(reply("ada", "~rain~"), 10m) }
  expect state.post_first_reply(reply("ada", "~rain~"), 10m) fails :too_many_traveling
  state.post_further_reply(
    state.post_first_reply(reply("bob", "~rain~"), 10m),
    reply("ada", "~snow~"),
  )
  state.lapse(1, at_minute(10))
  expect state.post_first_reply(reply("ada", "~rain~"), 10m) == 22
}

// ## Letters that the first build saved

// That build told all of these apart.
table Spelled   | typed: Str {
  straight      | "cat's"
  modifier      | "catʼs"
  plain         | "cat"
  stray_accent  | "\u{301}cat"
  only_accent   | "\u{301}"
  middle_dot    | "caŀt"
  with_currency | "£ cat's cal"
  dotted        | "İz"
  small         | "iz"
  dotless       | "ız's"
}

// Returns the letters that the first build would have saved. Each mark is a reply of its own.
fn first_build_letters(marks: [(Kind, Spelled, u8)]) -> List<List<Requirement>> {
  var saved = List.filled(3, List<Requirement>())
  for (kind, spelled, which) in marks.first_items(20) {
    mark = first_build_mark(kind, spelled.typed) else continue
    at = Int(which) % saved.size
    is_taken = mark is :object(new)
      and saved.any(one => one.any(it => it is :object(old_one) and old_one.words == new.words))
    is_contradiction = (saved[at] + [mark]).any(complaint => {
      complaint is :unmentioned(it) and (saved[at] + [mark]).any(one => one.needs_word(it.word))
    })

    if not is_taken and not is_contradiction { saved[at].push(mark) }
  }

  saved.filter(one => not one.is_empty())
}

test "each saved letter keeps its objects until it's written by copying its checklist" (
  marks: List<(Kind, Spelled, u8)>,
) {
  var state = State {}
  for requirements in first_build_letters(marks) {
    state.last_number += 1
    state.traveling.insert(state.last_number, upgraded(requirements))
  }

  bystander = state.post_first_reply(reply("cy", "~rain~"), 10m)
  for number in 1..bystander {
    missing = state.traveling_letter(number)
    for object in missing.objects() {
      thanks = reply("cy", "[{object.written}]") catch :empty_mark { continue }
      expect state.post_first_reply(thanks, 10m) fails :object_promised(_, _)
      expect state.post_letter(
        [bystander],
        letter("bob", "[{object.written}]"),
      ) fails :object_promised(_, _)
    }

    needed = missing.requirements.filter(it => it is :quote(_) | :object(_))
    text = "Dear all, I {needed.map(it => it.describe()).join(" and ")}."
    for complaint in missing.requirements.filter(it => not needed.has(it)) {
      expect state.post_letter(
        [number],
        letter("bob", "{text} I {complaint.describe()}."),
      ) fails :unmet(_)
    }

    expect state.post_letter([number], letter("bob", text)) succeeds
  }
}

// ## The store's rules
// No command breaks these, so only these tests would notice if one were weakened.

// Letter 1 is on the wall and 2 is a paradox. Letters 3 and 4 are traveling, until minute 10.
fn sample_state() -> State {
  var state = State {}
  state.add_player("ada", "her hash")
  for _ in 0..2 { _ = state.post_first_reply(reply("ada", "~hail~"), 1m) }
  _ = state.post_letter([1], letter("bob", "Sun."))
  state.lapse(2, at_minute(1))
  for text in ["~rain~ ~fog~", "~snow~"] { _ = state.post_first_reply(reply("ada", text), 10m) }
  state
}

// Returns the name of the rule that the change breaks, if it's made at that minute.
fn broken_rule(minute: Int, change: fn(edit State) fails Refusal) -> Text? {
  before = sample_state()
  var after = copy before, tx = saved_state.fake_tx("", at_minute(minute))
  change(edit after)
  saved_state.run_rules(before, after, edit tx)
  tx.broken_rule.map(it => Text(it.text()))
}

// Makes a missing letter without any of the post office's checks.
fn forged(due_minute: Int, replies: [Reply]) -> Missing {
  var missing = Missing(at_minute(due_minute))
  for one in replies { missing.add_reply(one) }
  missing
}

fn third_reply() -> Reply { reply("ada", "~rain~ ~fog~").with_serial(3) }

test "the rules allow each fair change" {
  expect broken_rule(9, state => state.add_player("bob", "his hash")) is none
  expect broken_rule(9, state => { _ = state.post_first_reply(reply("bob", "[cup]", 9), 1m) })
    is none
  expect broken_rule(9, state => state.post_further_reply(3, reply("bob", "[cup]", 9))) is none
  expect broken_rule(9, state => { _ = state.post_letter([3, 4], letter("bob", "Sun.", 9)) })
    is none
  expect broken_rule(10, state => {
    for number in 1..=5 { state.lapse(number, at_minute(10)) }
  }) is none
}

test "the rules catch a name that's taken over, and an ending that's altered" {
  expect broken_rule(5, state => state.players.put("ada", Player { password_hash: "his hash" }))
    == "nobody takes over a player's name"
  rule = "the wall and the paradoxes are never altered"
  expect broken_rule(5, state => state.wall.remove(1)) == rule
  expect broken_rule(5, state => state.paradoxes.remove(1)) == rule
}

test "the rules catch a traveling letter whose postmark or replies are altered" {
  further = reply("bob", "[cup]").with_serial(5)
  altered = each(
    forged(11, [third_reply()]),
    forged(11, [third_reply(), further]),
    forged(10, []),
    forged(10, [reply("ada", "~snow~").with_serial(4)]),
    forged(10, [reply("cy", "~rain~ ~fog~").with_serial(3), further]),
  )
  expect broken_rule(5, state => {
    state.traveling.put(3, altered)
    state.last_serial = 5
  }) == "a letter keeps its postmark, replies and requirements"
}

test "the rules catch a reply that's out of turn" {
  rule = "each reply is counted after those before it"
  late = reply("bob", "[cup]").with_serial(each(0, 4, 6))
  (number, missing) = each((3, forged(10, [third_reply(), late])), (5, forged(10, [late])))
  expect broken_rule(5, state => {
    state.traveling.put(number, missing)
    state.last_serial = 5
  }) == rule

  expect broken_rule(5, state => { state.last_serial = 3 }) == rule
}

fn force_onto_wall(edit state: State, author: Str, take missing: Missing) {
  state.traveling.remove(3)
  state.wall.insert(2, exchanges.complete(letter(author, "Sun."), [
    Numbered { number: 3, missing },
  ]))
}

test "the rules catch a letter on the wall that's late, or has lost a reply" {
  rule = "a letter on the wall came in time, and has its replies"
  expect broken_rule(9, state => force_onto_wall(edit state, "bob", forged(10, [third_reply()])))
    is none
  expect broken_rule(10, state => force_onto_wall(edit state, "bob", forged(10, [third_reply()])))
    == rule
  expect broken_rule(9, state => force_onto_wall(edit state, each("ada", "bob"), forged(10, [])))
    == rule
}

test "the rules catch a paradox that's early or altered" {
  (minute, missing) = each((9, forged(10, [third_reply()])), (10, forged(10, [])))
  expect broken_rule(minute, state => {
    state.traveling.remove(3)
    state.paradoxes.insert(2, Numbered { number: 3, missing })
  }) == "a paradox is an overdue letter, just as it was"
}

test "the rules catch a letter that's lost, ended twice or brought back" {
  rule = "each letter is in exactly one place"
  expect broken_rule(5, state => state.traveling.remove(3)) == rule
  expect broken_rule(5, state => state.traveling.insert(each(1, 2), forged(10, []))) == rule
  expect broken_rule(10, state => {
    state.paradoxes.insert(2, Numbered { number: 3, missing: state.traveling_letter(3) })
  }) == rule

  // A second ending breaks the paradoxes' own rule too, so this asks the one rule alone.
  before = sample_state()
  var ended_twice = copy before
  ended_twice.paradoxes.insert(2, Numbered { number: 1, missing: forged(1, []) })
  expect not keeps_one_place(before, ended_twice)
}

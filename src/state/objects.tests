import ../helpers { letter, reply }
import ../old_data/upgrades { Kind, first_build_mark, upgraded }

test "an object is promised to one traveling letter, however it's spelled" {
  var state = State {}
  expect state.post_first_reply(reply("ada", "[the brass key]"), 10m) == 1
  expect state.post_first_reply(reply("ada", `[key] "brass key"`), 10m) == 2

  thanks = reply("bob", each("[brass key]", "[cup] [A Brass-Key]"))
  expect state.post_first_reply(thanks, 10m) fails :object_promised("the brass key", 1)
  expect state.post_further_reply(2, thanks) fails :object_promised("the brass key", 1)
  state.post_further_reply(1, thanks)
}

// The claims use `object_key` too, so they wouldn't notice if it took two objects for one.
test "objects with different names can travel at the same time" {
  var state = State {}
  for name in ["key ring", "ring key", "keyring", "ke yring", "key", "ring", "key ring box"] {
    expect state.post_first_reply(reply("ada", "[{name}]"), 10m) succeeds
  }
}

test "a letter can enclose any object but another letter's, and frees its own" {
  var state = State {}
  for text in ["[cup]", "[key]"] { _ = state.post_first_reply(reply("ada", text), 10m) }
  expect state.post_letter([1], letter("bob", "[cup] [key]")) fails :object_promised("key", 2)
  _ = state.post_letter([1], letter("bob", "[cup] [spoon]"))
  expect state.post_first_reply(reply("ada", "[cup] [spoon]"), 10m) == 3
}

// ## Letters that the first build saved

// That build told all of these apart.
table Spelled   | typed: Str {
  straight      | "cat's"
  modifier      | "catʼs"
  plain         | "cat"
  stray_accent  | "\u{301}cat"
  only_accent   | "\u{301}"
  middle_dot    | "caŀt"
  with_currency | "£ cat's cal"
  dotted        | "İz"
  small         | "iz"
  dotless       | "ız's"
}

// Returns the letters that the first build would have saved. Each mark is a reply of its own.
fn first_build_letters(marks: [(Kind, Spelled, u8)]) -> List<List<Requirement>> {
  var saved = List.filled(3, List<Requirement>())
  for (kind, spelled, which) in marks.first_items(20) {
    mark = first_build_mark(kind, spelled.typed) else continue
    at = Int(which) % saved.size
    is_taken = mark is :object(new)
      and saved.any(one => one.any(it => it is :object(old_one) and old_one.words == new.words))
    is_contradiction = (saved[at] + [mark]).any(complaint => {
      complaint is :unmentioned(it) and (saved[at] + [mark]).any(one => one.needs_word(it.word))
    })

    if not is_taken and not is_contradiction { saved[at].push(mark) }
  }

  saved.filter(one => not one.is_empty())
}

test "each saved letter keeps its objects until it's written by copying its checklist" (
  marks: List<(Kind, Spelled, u8)>,
) {
  var state = State {}
  for requirements in first_build_letters(marks) {
    state.last_number += 1
    state.traveling.insert(state.last_number, upgraded(requirements))
  }

  bystander = state.post_first_reply(reply("cy", "~rain~"), 10m)
  for number in 1..bystander {
    missing = state.traveling_letter(number)
    for object in missing.objects() {
      thanks = reply("cy", "[{object.written}]") catch :empty_mark { continue }
      expect state.post_first_reply(thanks, 10m) fails :object_promised(_, _)
      expect state.post_letter(
        [bystander],
        letter("bob", "[{object.written}]"),
      ) fails :object_promised(_, _)
    }

    needed = missing.requirements.filter(it => it is :quote(_) | :object(_))
    text = "Dear all, I {needed.map(it => it.describe()).join(" and ")}."
    for complaint in missing.requirements.filter(it => not needed.has(it)) {
      expect state.post_letter(
        [number],
        letter("bob", "{text} I {complaint.describe()}."),
      ) fails :unmet(_)
    }

    expect state.post_letter([number], letter("bob", text)) succeeds
  }
}

import unicode
import ./helpers { at_minute, forbidden, post, reply, typable_characters }
import ./words { words_in }

// Returns a letter that's due at minute 10, with these replies from ada.
fn missing_with(replies: [Str]) -> Missing {
  var missing = Missing(at_minute(10))
  for text in replies { missing.add_reply(reply("ada", text)) }
  missing
}

test "a reply that contradicts an earlier one, or itself, is refused" {
  var missing = missing_with([`"red rain" [tin cup] ~snow~`])
  text = each("~Rain~", "~cup~", `"no snow"`, "[snow globe]", `"hail" ~hail~`)
  expect missing.add_reply(reply("bob", text)) fails :contradiction(_)
  expect missing.replies.size == 1 and missing.requirements.size == 3
}

test "a reply may repeat a claim" {
  expect missing_with([`"rain" [cup] ~snow~`, `"rain" [cup] ~snow~`]).replies.size == 2
}

test "a letter takes up to eight replies, until its postmark falls due" {
  var missing = missing_with(List.filled(7, "~snow~"[..]))
  expect missing.add_reply(reply("bob", "~hail~", minute: 10)) fails :reply_too_late
  missing.add_reply(reply("bob", "~hail~", minute: 9))
  expect missing.add_reply(reply("bob", "~hail~", minute: 9)) fails :too_many_replies
}

test "a letter from before currency signs were words is also read for its 's" {
  quote = Phrase { written: "it's £5", words: ["it's", "5"] }
  saved = MissingV1 {
    due: at_minute(10),
    requirements: [:unmentioned(forbidden("it")), :quote(quote), :unmentioned(forbidden("rain"))],
  }

  expect Missing.upgrade(MissingV3.upgrade(MissingV2.upgrade(saved))).requirements == [
    :unmentioned_exactly(forbidden("it")),
    :quote(Phrase { ..quote, words: ["it's", "£", "5"] }),
    :unmentioned(forbidden("rain")),
  ]
}

test "a letter from before currency signs were words keeps them beside a Turkish letter" {
  object = Phrase { written: "₺5 Işık", words: ["5", "işık"] }
  expect upgraded([:object(object)]).requirements
    == [:object(Phrase { ..object, words: ["₺", "5", "işik"] })]
}

test "a letter can't lose or change a requirement, or gain one without a reply" {
  earlier = missing_with(["~rain~ ~fog~"])
  later = missing_with(["~rain~ ~fog~", "[cup]"])
  expect later.adds_replies_to(earlier)
  expect not Missing { ..later, replies: earlier.replies }.adds_replies_to(earlier)

  requirements = marks.read_reply(each("[cup]", "~rain~ [cup]", "~rain~ ~dew~ [cup]"))
  expect not Missing { ..later, requirements }.adds_replies_to(earlier)
}

// ## Letters that the first build saved

fn first_build_words(text: Str) -> List<Text> {
  visible = unicode.split_where(text, char => unicode.is_default_ignorable(char)).join("")
  runs = unicode.split_where(visible.replace("’", "'"), char => {
    is_accent = unicode.category(char) is :nonspacing_mark | :spacing_mark
    not (unicode.is_letter(char) or unicode.is_digit(char) or is_accent or char == '\'')
  })

  runs.map(run => unicode.name_key(unicode.nfkc(run.trim_chars("'")))).filter(it => it != "")
}

pub type Kind = quote | object | unmentioned

// Returns what the first build made of a mark, or none if it refused it.
pub fn first_build_mark(kind: Kind, written: Str) -> Requirement? {
  var words = first_build_words(written)
  if words.is_empty() { return none }
  match kind {
    :quote => :quote(Phrase { written, words })
    :object => {
      while words.size > 1 and words[0] is "a" | "an" | "the" { _ = words.remove(0) }
      :object(Phrase { written, words })
    }
    :unmentioned => if words is [word] { :unmentioned(forbidden(word)) } else { none }
  }
}

pub fn upgraded(requirements: [Requirement]) -> Missing {
  saved = MissingV1 { due: at_minute(10), replies: [post("ada", "Thanks.")], requirements }
  Missing.upgrade(MissingV3.upgrade(MissingV2.upgrade(saved)))
}

test "whatever characters a saved mark has, the text on its checklist meets or breaks it" {
  set_time_limit(120s)
  for char in typable_characters() {
    if char is '[' | ']' { continue }  // No mark could have one inside it.
    for text in ["{char}", "{char}b{char}c{char}"] {
      if first_build_words(text) == words_in(text) { continue }
      for saved in Kind.all.filter_map(kind => first_build_mark(kind, text)) {
        requirements = upgraded([saved]).requirements
        expect requirements.size == 1 or saved is :unmentioned(_)
        for it in requirements {
          expect marks.read_letter(it.describe()).satisfies(it) == (it is :quote(_) | :object(_))
        }
      }
    }
  }
}

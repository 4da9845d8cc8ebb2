import unicode
import ../helpers { at_minute, forbidden, phrase, post, typable_characters }
import ../letters { Missing }
import ../marks { read_letter, read_reply }
import ../words { object_name }
import ./old_objects { names_with_articles }

// ## Step 1: currency signs are words

table Token | typed: Str {
  a         | "a"
  the       | "the"
  day       | "day"
  pound     | "£"
  dollar    | "$"
}

fn typed(tokens: [Token]) -> Text { tokens.first_items(50).map(it => it.typed).join(" ") }

fn unsigned(tokens: [Token]) -> Text { typed(tokens).replace("£", "").replace("$", "") }

// This is how an object was saved while currency signs were punctuation.
fn saved_object(tokens: [Token]) -> Phrase {
  Phrase { written: typed(tokens), words: object_name(unsigned(tokens)) }
}

test "a saved claim requires what it would if it were posted now" (tokens: List<Token>) {
  if unsigned(tokens).is_blank() { return }  // It would have been refused.
  quote = Phrase { written: typed(tokens), words: words_in(unsigned(tokens)) }
  expect add_currency_signs([:quote(quote)]) == read_reply("\"{typed(tokens)}\"")

  // A name of only signs keeps the article that it was known by.
  object = saved_object(tokens)
  name = object_name(object.written)
  article: List<Text> = if name.all(word => word is "£" | "$") { object.words } else { [] }
  expect add_currency_signs([:object(object)])
    == [:object(Phrase { ..object, words: article + name })]
}

// This step mustn't leave two letters with one object.
test "saved objects with different names keep different names as they get their signs" {
  var saved_as = Map<List<Text>, List<Text>>()
  for count in 1..=4 {
    for code in 0..5.pow(count) {
      object = saved_object(List.filled_by(count, i => Token.all[code / 5.pow(i) % 5]))
      if object.words.is_empty() { continue }
      for unmentioned in ["rain", "a", "the"] {
        now = object_with_signs(object, [:unmentioned(forbidden(unmentioned))])
        expect saved_as.get_or_insert(now.words, object.words) == object.words
        expect read_letter("[{now.written}]").objects.last()?.words == now.words
        name = object_name(now.written)
        expect name == now.words or names_with_articles(name).has(now.words)
      }
    }
  }
}

test "a phrase that can't safely be read again keeps its words, and shows them" {
  expect add_currency_signs([:object(phrase("$ a day", ["day"])), :unmentioned(forbidden("a"))])
    == [:object(phrase("day", ["day"])), :unmentioned(forbidden("a"))]

  // These are from before characters were spelled out.
  expect add_currency_signs([:quote(phrase("Henry Ⅷ", ["henry"])), :unmentioned(forbidden("viii"))])
    == [:quote(phrase("henry", ["henry"])), :unmentioned(forbidden("viii"))]
  expect add_currency_signs([:object(phrase("½ cup", ["cup"]))])
    == [:object(phrase("cup", ["cup"]))]
}

// ## Step 2: a word with 's mentions the word

table Word | typed: Str {
  cat      | "cat"
  cat_s    | "cat's"
  cat_s_s  | "cat's's"
  dog      | "dog"
  dog_s    | "dog's"
}

// The older build refused a word that was both needed and unmentioned, and nothing else.
test "a saved letter only allows the words with 's that it needs" (
  needed: List<(Word, Bool)>,
  complaints: List<Word>,
) {
  marks = needed.first_items(3).map(((word, is_object)) => {
    if is_object { "[{word.typed}]" } else { "\"{word.typed}\"" }
  })

  said = needed.first_items(3).map(it => Text(it.0.typed))
  missed = complaints.first_items(3).map(it => Text(it.typed)).filter(it => not said.has(it))
  saved = (marks + missed.map(it => "~{it}~")).flat_map(it => read_reply(it))

  requirements = allow_needed_possessives(saved)
  expect requirements.map(it => it.describe()) == saved.map(it => it.describe())
  for extra in Word.all.map(it => Text(it.typed)) {
    is_new_mention =
      missed.any(word => extra == word or extra == "{word}'s") and not said.has(extra)
    contents = read_letter("{marks.join(" ")} {extra}")
    expect requirements.all(it => contents.satisfies(it)) == not is_new_mention
  }
}

// ## Every step, from the first build

fn first_build_words(text: Str) -> List<Text> {
  visible = unicode.split_where(text, char => unicode.is_default_ignorable(char)).join("")
  runs = unicode.split_where(visible.replace("’", "'"), char => {
    is_accent = unicode.category(char) is :nonspacing_mark | :spacing_mark
    not (unicode.is_letter(char) or unicode.is_digit(char) or is_accent or char == '\'')
  })

  runs.map(run => unicode.name_key(unicode.nfkc(run.trim_chars("'")))).filter(it => it != "")
}

pub type Kind = quote | object | unmentioned

// Returns what the first build made of a mark, or none if it refused it.
pub fn first_build_mark(kind: Kind, written: Str) -> Requirement? {
  var words = first_build_words(written)
  if words.is_empty() { return none }
  match kind {
    :quote => :quote(Phrase { written, words })
    :object => {
      while words.size > 1 and words[0] is "a" | "an" | "the" { _ = words.remove(0) }
      :object(Phrase { written, words })
    }
    :unmentioned => if words is [word] { :unmentioned(forbidden(word)) } else { none }
  }
}

pub fn upgraded(requirements: [Requirement]) -> Missing {
  saved = MissingV1 { due: at_minute(10), replies: [post("ada", "Thanks.")], requirements }
  Missing.upgrade(MissingV3.upgrade(MissingV2.upgrade(saved)))
}

test "a letter from before currency signs were words is also read for its 's" {
  quote = Phrase { written: "it's £5", words: ["it's", "5"] }
  saved: List<Requirement> = [
    :unmentioned(forbidden("it")),
    :quote(quote),
    :unmentioned(forbidden("rain")),
  ]
  expect upgraded(saved).requirements == [
    :unmentioned_exactly(forbidden("it")),
    :quote(Phrase { ..quote, words: ["it's", "£", "5"] }),
    :unmentioned(forbidden("rain")),
  ]
}

test "a letter from before currency signs were words keeps them beside a Turkish letter" {
  object = Phrase { written: "₺5 Işık", words: ["5", "işık"] }
  expect upgraded([:object(object)]).requirements
    == [:object(Phrase { ..object, words: ["₺", "5", "işik"] })]
}

test "whatever characters a saved mark has, the text on its checklist meets or breaks it" {
  set_time_limit(120s)
  for char in typable_characters() {
    if char is '[' | ']' { continue }  // No mark could have one inside it.
    for text in ["{char}", "{char}b{char}c{char}"] {
      if first_build_words(text) == words_in(text) { continue }
      for saved in Kind.all.filter_map(kind => first_build_mark(kind, text)) {
        requirements = upgraded([saved]).requirements
        expect requirements.size == 1 or saved is :unmentioned(_)
        for it in requirements {
          expect read_letter(it.describe()).satisfies(it) == (it is :quote(_) | :object(_))
        }
      }
    }
  }
}

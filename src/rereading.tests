import ./helpers { forbidden, phrase }
import ./marks { read_letter, read_reply }

table Token | typed: Str {
  a         | "a"
  the       | "the"
  day       | "day"
  pound     | "£"
  dollar    | "$"
}

fn typed(tokens: [Token]) -> Text { tokens.first_items(50).map(it => it.typed).join(" ") }

fn unsigned(tokens: [Token]) -> Text { typed(tokens).replace("£", "").replace("$", "") }

// This is how an object was saved while currency signs were punctuation.
fn saved_object(tokens: [Token]) -> Phrase {
  Phrase { written: typed(tokens), words: object_name(unsigned(tokens)) }
}

test "a saved claim requires what it would if it were posted now" (tokens: List<Token>) {
  if unsigned(tokens).is_blank() { return }  // It would have been refused.
  quote = Phrase { written: typed(tokens), words: words_in(unsigned(tokens)) }
  expect reread([:quote(quote)]) == read_reply("\"{typed(tokens)}\"")

  // A name of only signs keeps the article that it was known by.
  object = saved_object(tokens)
  name = object_name(object.written)
  article: List<Text> = if name.all(word => word is "£" | "$") { object.words } else { [] }
  expect reread([:object(object)]) == [:object(Phrase { ..object, words: article + name })]
}

// The server wouldn't start on data in which two letters have one object.
test "saved objects with different names keep different names" {
  var saved_as = Map<List<Text>, List<Text>>()
  for count in 1..=4 {
    for code in 0..5.pow(count) {
      object = saved_object(List.filled_by(count, i => Token.all[code / 5.pow(i) % 5]))
      if object.words.is_empty() { continue }
      for unmentioned in ["rain", "a", "the"] {
        now = reread_object(object, [:unmentioned(forbidden(unmentioned))])
        expect saved_as.get_or_insert(now.words, object.words) == object.words
        expect read_letter("[{now.written}]").objects.last()?.words == now.words
        name = object_name(now.written)
        expect name == now.words or names_with_articles(name).has(now.words)
      }
    }
  }
}

test "a phrase that can't safely be read again keeps its words, and shows them" {
  expect reread([:object(phrase("$ a day", ["day"])), :unmentioned(forbidden("a"))])
    == [:object(phrase("day", ["day"])), :unmentioned(forbidden("a"))]

  // These are from before characters were spelled out.
  expect reread([:quote(phrase("Henry Ⅷ", ["henry"])), :unmentioned(forbidden("viii"))])
    == [:quote(phrase("henry", ["henry"])), :unmentioned(forbidden("viii"))]
  expect reread([:object(phrase("½ cup", ["cup"]))]) == [:object(phrase("cup", ["cup"]))]
}

// ## Words that are needed with 's

table Word | typed: Str {
  cat      | "cat"
  cat_s    | "cat's"
  cat_s_s  | "cat's's"
  dog      | "dog"
  dog_s    | "dog's"
}

// The older build refused a word that was both needed and unmentioned, and nothing else.
test "a saved letter only allows the words with 's that it needs" (
  needed: List<(Word, Bool)>,
  complaints: List<Word>,
) {
  marks = needed.first_items(3).map(((word, is_object)) => {
    if is_object { "[{word.typed}]" } else { "\"{word.typed}\"" }
  })

  said = needed.first_items(3).map(it => Text(it.0.typed))
  missed = complaints.first_items(3).map(it => Text(it.typed)).filter(it => not said.has(it))
  saved = (marks + missed.map(it => "~{it}~")).flat_map(it => read_reply(it))

  requirements = allow_needed_possessives(saved)
  expect requirements.map(it => it.describe()) == saved.map(it => it.describe())
  for extra in Word.all.map(it => Text(it.typed)) {
    is_new_mention =
      missed.any(word => extra == word or extra == "{word}'s") and not said.has(extra)
    contents = read_letter("{marks.join(" ")} {extra}")
    expect requirements.all(it => contents.satisfies(it)) == not is_new_mention
  }
}

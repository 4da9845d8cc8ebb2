// Three kinds of object that only an older build could save. A letter that has one may still be
// traveling, so today's replies and letters are checked with these in mind. On a post office that
// has never been upgraded, the only difference is that a letter can enclose the second kind.
import unicode
import ../letters { Missing }
import ../requirements { Phrase }
import ../words { articles, is_accent, is_currency_sign, object_name, words_in }

// ## An object that's only currency signs
// [a £] and [the £] were saved as two objects, and now they're one. Two letters may have them, so a
// saved one keeps its article. No name that's read today is like that.

// Returns the name that a saved letter has for this object, if it keeps its article.
pub fn name_with_article(written: Str) -> List<Text>? {
  name = object_name(written)
  words = words_in(written)
  if is_only_signs(name) and words.size > name.size {
    words.last_items(name.size + 1)
  } else {
    none
  }
}

// Returns those of a letter's enclosures that have such a name, each under that name.
pub fn with_their_articles(enclosures: [Phrase]) -> List<Phrase> {
  enclosures.filter_map(it => Phrase { ..it, words: try name_with_article(it.written) })
}

// Returns each such name that an object could already be promised under.
pub fn names_with_articles(name: [Text]) -> List<List<Text>> {
  if is_only_signs(name) { articles.map(article => [article] + name) } else { [] }
}

fn is_only_signs(name: [Text]) -> Bool { name.all(word => is_currency_sign(word)) }

// ## An object that has no word
// The first build took an accent or a ʼ by itself for a word. Such an object is now known by its
// spelling, so that it can still be enclosed.

pub fn name_or_spelling(written: Str) -> List<Text> {
  name = object_name(written)
  if name.is_empty() { [spelling_of(written)].filter(it => not it.is_empty()) } else { name }
}

// ## Two letters' objects that now have one name
// [İz] and [iz] were saved as two objects, and they stay two. Their spellings tell them apart.

// The letter's checklist has this object, and in the same spelling.
pub fn has_spelling(missing: Missing, wanted: Phrase) -> Bool {
  spelling = spelling_of(wanted.written)
  missing.requirements.any(requirement => {
    requirement is :object(object)
      and object.words == wanted.words
      and spelling_of(object.written) == spelling
  })
}

// Returns what an older build could tell two spellings of one name apart by: each kind of i, each
// ʼ, which was a letter, and each accent that stands by itself.
fn spelling_of(text: Str) -> Text {
  telling = unicode.split_where(unicode.name_key(text), char => {
    not (char is 'i' | 'ı' | 'ʼ' or is_accent(char)) or unicode.is_default_ignorable(char)
  })

  telling.join("")
}

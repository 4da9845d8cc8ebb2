// Brings saved requirements up to date with what a word is, by reading what their players typed,
// and with what mentions one. The steps are in the order that letters.stet takes them.
import ./requirements { Forbidden, Phrase, Requirement, is_consistent, none_needs }
import ./words {
  articles, is_currency_sign, object_name, older_words_in, spelling_of, without_articles, words_in,
}

// There was no contradiction while "mother's" didn't mention ~mother~.
pub spec fn was_consistent(saved: [Requirement]) -> Bool {
  every complaint in saved {
    if complaint is :unmentioned(it) | :unmentioned_exactly(it) { none_needs(saved, it.word) }
  }
}

pub fn reread(saved: [Requirement]) -> List<Requirement> {
  claim if was_consistent(saved) { was_consistent(result) }

  saved.map(requirement => match requirement {
    :quote(quote) => :quote(with_words(quote, older_words_in(quote.written), saved))
    :object(object) => :object(reread_object(object, saved))
    :unmentioned(_) | :unmentioned_exactly(_) => requirement
  })
}

// A name only changes by its currency signs, so two letters' objects never become one.
fn reread_object(object: Phrase, saved: [Requirement]) -> Phrase {
  name = name_with_article(object.written) else older_name(object.written)
  without_signs = name.filter(word => not is_currency_sign(word)).join(" ")
  if older_name(without_signs) != object.words { return as_it_was_read(object) }
  with_words(object, name, saved)
}

fn older_name(text: Str) -> List<Text> { without_articles(older_words_in(text)) }

// New words mustn't make a contradiction, as [$ a day] would beside ~a~. It was saved as [day].
fn with_words(phrase: Phrase, take words: List<Text>, saved: [Requirement]) -> Phrase {
  if saved.any(
    other => other is :unmentioned(it) | :unmentioned_exactly(it) and words.has(it.word)
  ) {
    return as_it_was_read(phrase)
  }

  Phrase { ..phrase, words }
}

// The checklist has to show the words that count, or a writer couldn't copy it.
fn as_it_was_read(phrase: Phrase) -> Phrase { Phrase { ..phrase, written: phrase.words.join(" ") } }

// ## Objects that are only currency signs
// [a £] and [the £] were saved as two objects, and now they're one. Two letters may have them, so a
// saved one keeps its article. No name that's read today is like that.

// Returns the name that a saved letter has for this object, if it keeps its article.
pub fn name_with_article(written: Str) -> List<Text>? {
  name = object_name(written)
  words = words_in(written)
  if is_only_signs(name) and words.size > name.size {
    words.last_items(name.size + 1)
  } else {
    none
  }
}

// Returns each such name that an object could already be promised under.
pub fn names_with_articles(name: [Text]) -> List<List<Text>> {
  if is_only_signs(name) { articles.map(article => [article] + name) } else { [] }
}

fn is_only_signs(name: [Text]) -> Bool { name.all(word => is_currency_sign(word)) }

// ## Words that are needed with 's
// A saved letter may have to say "mother's" and never mention ~mother~. It has to stay possible to
// write, so that complaint keeps its old meaning.

pub fn allow_needed_possessives(saved: [Requirement]) -> List<Requirement> {
  claim if was_consistent(saved) { is_consistent(result) }

  // Nothing else is let off the new rule, or changed.
  claim result.size == saved.size and every i in 0..saved.size {
    if saved[i] is :unmentioned(it) and not none_needs(saved, it.word + "'s") {
      result[i] == :unmentioned_exactly(it)
    } else {
      result[i] == saved[i]
    }
  }

  saved.map(requirement => {
    if requirement is :unmentioned(it) and saved.any(other => other.needs_word(it.word + "'s")) {
      :unmentioned_exactly(it)
    } else {
      requirement
    }
  })
}

// ## Marks whose saved words no text is read as
// The steps above can leave a mark with words such as "fatherʼs" or "ışık", which are now read as
// "father's" and "işik". So the last step reads every mark from the text on its checklist.

pub fn read_as_shown(saved: [Requirement]) -> List<Requirement> {
  claim is_consistent(result)

  marks = saved.flat_map(requirement => as_shown(requirement))
  allow_needed_possessives(allow_needed_words(marks))
}

fn as_shown(saved: Requirement) -> List<Requirement> {
  match saved {
    :quote(quote) => [:quote(Phrase { ..quote, words: words_in(quote.written) })]
    :object(object) => {
      if name_with_article(object.written) == object.words { return [saved] }
      [:object(Phrase { ..object, words: enclosed_name(object.written) })]
    }
    :unmentioned(it) | :unmentioned_exactly(it) => {
      words = words_in(it.written)
      if words is [word] { return [:unmentioned(Forbidden { ..it, word })] }

      // ~col·lecció~ could be saved as one word, and so could an accent by itself.
      words.map(word => :unmentioned(Forbidden { written: word, word }))
    }
  }
}

// A letter that now has to contain a forbidden word is let off that word.
fn allow_needed_words(marks: [Requirement]) -> List<Requirement> {
  claim was_consistent(result)

  // It's let off nothing else.
  claim every mark in marks {
    result.has(mark)
      or (mark is :unmentioned(it) | :unmentioned_exactly(it) and not none_needs(marks, it.word))
  }

  marks.filter(mark => {
    :unmentioned(it) | :unmentioned_exactly(it) = mark else return true
    not marks.any(other => other.needs_word(it.word))
  })
}

// Returns the name that an enclosure has. A saved object may have no word, and only an accent or a
// ʼ, and it's then known by its spelling.
pub fn enclosed_name(written: Str) -> List<Text> {
  name = object_name(written)
  if name.is_empty() { [spelling_of(written)].filter(it => not it.is_empty()) } else { name }
}

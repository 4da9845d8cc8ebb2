// Brings saved requirements up to date with what a word is, by reading what their players typed.
import ./requirements { Phrase, Requirement, is_consistent }
import ./words { is_currency_sign, object_name, words_in }

pub fn reread(saved: [Requirement]) -> List<Requirement> {
  claim if is_consistent(saved) { is_consistent(result) }

  saved.map(requirement => match requirement {
    :quote(quote) => :quote(with_words(quote, words_in(quote.written), saved))
    :object(object) => :object(reread_object(object, saved))
    :unmentioned(word) => :unmentioned(word)
  })
}

// A name only changes by its currency signs, so two letters' objects never become one.
fn reread_object(object: Phrase, saved: [Requirement]) -> Phrase {
  name = object_name(object.written)
  without_signs = name.filter(word => not is_currency_sign(word)).join(" ")
  if object_name(without_signs) != object.words { return as_it_was_read(object) }
  with_words(object, name, saved)
}

// New words mustn't make a contradiction, as [$ a day] would beside ~a~. It was saved as [day].
fn with_words(phrase: Phrase, take words: List<Text>, saved: [Requirement]) -> Phrase {
  if words.any(word => saved.has(:unmentioned(word))) { return as_it_was_read(phrase) }
  Phrase { ..phrase, words }
}

// The checklist has to show the words that count, or a writer couldn't copy it.
fn as_it_was_read(phrase: Phrase) -> Phrase { Phrase { ..phrase, written: phrase.words.join(" ") } }

// Brings a missing letter that an older build saved up to date, as the store reads it. Each of
// three steps goes from one saved version to the next. Nothing here runs on a post.
import server/store
import ../letters { Post }
import ../requirements { Forbidden, Phrase, Requirement, is_consistent, none_needs }
import ../words { words_in }
import ./old_objects { name_or_spelling, name_with_article }
import ./old_words

// ## The saved versions
// Version 4 is `Missing`, in letters.stet, whose upgrade takes the last step.

// Currency signs were punctuation.
type MissingV1 { due: Moment, replies: List<Post> = [], requirements: List<Requirement> = [] }
  // allow(slow-guard): the limits on replies and their marks keep the list short.
  claim was_consistent(@requirements)

pub MissingV1 is store.Row

// "Mother's" didn't mention ~mother~.
type MissingV2 { due: Moment, replies: List<Post> = [], requirements: List<Requirement> = [] }
  // allow(slow-guard): the limits on replies and their marks keep the list short.
  claim was_consistent(@requirements)

pub MissingV2 is store.Row {
  version = 2
  fn upgrade(take old: MissingV1) -> MissingV2 {
    requirements = add_currency_signs(old.requirements)
    MissingV2 { due: old.due, replies: old.replies, requirements }
  }
}

// A mark's words could differ from those that its checklist showed.
pub type MissingV3 {
  pub readonly due: Moment,
  pub readonly replies: List<Post> = [],
  pub readonly requirements: List<Requirement> = [],
}
  // allow(slow-guard): the limits on replies and their marks keep the list short.
  claim is_consistent(@requirements)

pub MissingV3 is store.Row {
  version = 3
  fn upgrade(take old: MissingV2) -> MissingV3 {
    requirements = allow_needed_possessives(old.requirements)
    MissingV3 { due: old.due, replies: old.replies, requirements }
  }
}

// There was no contradiction while "mother's" didn't mention ~mother~.
spec fn was_consistent(saved: [Requirement]) -> Bool {
  every mark in saved { not forbids_a_needed_word(mark, saved) }
}

spec fn forbids_a_needed_word(mark: Requirement, marks: [Requirement]) -> Bool {
  mark is :unmentioned(it) | :unmentioned_exactly(it) and not none_needs(marks, it.word)
}

// ## Step 1: currency signs are words
// Quotations and objects are read again from what their players typed.

fn add_currency_signs(saved: [Requirement]) -> List<Requirement> {
  claim if was_consistent(saved) { was_consistent(result) }

  saved.map(requirement => match requirement {
    :quote(quote) => :quote(with_words(quote, old_words.words_in(quote.written), saved))
    :object(object) => :object(object_with_signs(object, saved))
    else => requirement
  })
}

// A name only changes by its currency signs, so this step never makes two letters' objects one.
fn object_with_signs(object: Phrase, saved: [Requirement]) -> Phrase {
  name = name_with_signs(object.written)
  without_signs = name.filter(word => not old_words.is_currency_sign(word)).join(" ")
  if old_words.object_name(without_signs) != object.words { return as_it_was_read(object) }
  with_words(object, name, saved)
}

// A name of only signs keeps the article before it, which is all that it was saved as.
fn name_with_signs(written: Str) -> List<Text> {
  name = old_words.object_name(written)
  if not name.all(word => old_words.is_currency_sign(word)) { return name }
  old_words.words_in(written).last_items(name.size + 1)
}

// New words mustn't make a contradiction, as [$ a day] would beside ~a~. It was saved as [day].
fn with_words(phrase: Phrase, take words: List<Text>, saved: [Requirement]) -> Phrase {
  if saved.any(other => other.as_forbidden() is some(it) and words.has(it.word)) {
    return as_it_was_read(phrase)
  }

  Phrase { ..phrase, words }
}

// The checklist has to show the words that count, or a writer couldn't copy it.
fn as_it_was_read(phrase: Phrase) -> Phrase { Phrase { ..phrase, written: phrase.words.join(" ") } }

// ## Step 2: a word with 's mentions the word
// A saved letter may have to say "mother's" and never mention ~mother~. It has to stay possible to
// write, so that complaint keeps its old meaning.

fn allow_needed_possessives(saved: [Requirement]) -> List<Requirement> {
  claim if was_consistent(saved) { is_consistent(result) }

  // Nothing else is let off the new rule, or changed.
  claim result.size == saved.size and every i in 0..saved.size {
    if saved[i] is :unmentioned(it) and not none_needs(saved, it.word + "'s") {
      result[i] == :unmentioned_exactly(it)
    } else {
      result[i] == saved[i]
    }
  }

  saved.map(requirement => {
    if requirement is :unmentioned(it) and saved.any(other => other.needs_word(it.word + "'s")) {
      :unmentioned_exactly(it)
    } else {
      requirement
    }
  })
}

// ## Step 3: a mark means what its checklist shows
// A saved mark may have words such as "fatherʼs" or "ışık", which no text is read as today. This is
// the last step, so it alone uses today's words.

pub fn read_as_shown(saved: [Requirement]) -> List<Requirement> {
  claim is_consistent(result)

  marks = allow_needed_words(saved.flat_map(requirement => as_shown(requirement)))

  // Step 2 judged the old words. It has to judge the new ones too, since "İzmir's" has only now
  // come to mention ~izmir~.
  allow_needed_possessives(marks)
}

fn as_shown(saved: Requirement) -> List<Requirement> {
  match saved {
    :quote(quote) => [:quote(Phrase { ..quote, words: words_in(quote.written) })]
    :object(object) => {
      if name_with_article(object.written) == object.words { return [saved] }
      [:object(Phrase { ..object, words: name_or_spelling(object.written) })]
    }
    :unmentioned(it) | :unmentioned_exactly(it) => {
      words = words_in(it.written)
      if words is [word] { return [:unmentioned(Forbidden { ..it, word })] }

      // ~col·lecció~ could be saved as one word, and so could an accent by itself.
      words.map(word => :unmentioned(Forbidden { written: word, word }))
    }
  }
}

// A letter that now has to contain a forbidden word is let off that word.
fn allow_needed_words(marks: [Requirement]) -> List<Requirement> {
  claim was_consistent(result)

  // It's let off nothing else.
  claim every mark in marks { result.has(mark) or forbids_a_needed_word(mark, marks) }

  marks.filter(mark => {
    forbidden = mark.as_forbidden() else return true
    not marks.any(other => other.needs_word(forbidden.word))
  })
}

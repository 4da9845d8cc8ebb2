// What a reply can require of a letter, when a letter meets it, and when no letter could.
import server/store
import ./quotes { appears_at, has_quote }

// A letter is judged by `words`. `written` is the text on its checklist, which is normally what the
// player typed. That isn't only shown: old_data/ reads saved marks from it, and tells objects apart
// by it.
pub data Phrase { written: Text, words: List<Text> }

// The same, for a word that's never mentioned.
pub data Forbidden { written: Text, word: Text }

pub type Requirement =
  | quote(Phrase)
  | object(Phrase)
  | unmentioned(Forbidden)  // either as it is or with 's
  // This allows the word with 's. No reply makes one, and only old_data/upgrades.stet does.
  | unmentioned_exactly(Forbidden)

// The word that's never to be mentioned, whether or not it's allowed with 's.
pub fn Requirement.as_forbidden(self) -> Forbidden? {
  if self is :unmentioned(it) | :unmentioned_exactly(it) { it } else { none }
}

// Completes the sentence "The letter must …".
pub fn Requirement.describe(self) -> Text {
  match self {
    :quote(quote) => "say \"{quote.written}\""
    :object(object) => "enclose [{object.written}]"
    :unmentioned(it) | :unmentioned_exactly(it) => "never mention ~{it.written}~"
  }
}

// Describes each in turn. Several replies may make one claim, so a quotation or an object is given
// once for each spelling, and a forbidden word just once, as it was first marked.
pub fn describe_without_repeats(requirements: [Requirement]) -> List<Text> {
  var lines = Set<Text>(), listed_words = Set<Text>()
  for requirement in requirements {
    if requirement.as_forbidden() is some(it) and not listed_words.add(it.word) { continue }
    lines.add(requirement.describe())
  }

  lines.keys()
}

fn Requirement.forbidden_words(self) -> List<Text> {
  match self {
    :quote(_) | :object(_) => []
    :unmentioned(it) => [it.word, it.word + "'s"]
    :unmentioned_exactly(it) => [it.word]
  }
}

// A letter's words in order, and the objects that it encloses, under each name that they can have.
pub data Contents { words: List<Text>, objects: List<Phrase> }

// ## Meeting a requirement

pub spec fn meets(words: [Text], objects: [Phrase], requirement: Requirement) -> Bool {
  match requirement {
    :quote(quote) => any at in 0..=words.size { appears_at(words, quote.words, at) }
    :object(object) => any enclosed in objects { enclosed.words == object.words }
    :unmentioned(it) => lacks(words, objects, it.word) and lacks(words, objects, it.word + "'s")
    :unmentioned_exactly(it) => lacks(words, objects, it.word)
  }
}

spec fn lacks(words: [Text], objects: [Phrase], word: Text) -> Bool {
  not words.has(word) and every object in objects { not object.words.has(word) }
}

pub fn Contents.satisfies(self, requirement: Requirement) -> Bool {
  claim result == meets(@words, @objects, requirement)

  match requirement {
    :quote(quote) => has_quote(@words, quote.words)
    :object(object) => @objects.any(enclosed => enclosed.words == object.words)
    else => not requirement.forbidden_words().any(word => @has_word(word))
  }
}

fn Contents.has_word(self, word: Text) -> Bool {
  @words.has(word) or @objects.any(object => object.words.has(word))
}

// ## Contradictions

// One requirement puts a word in the letter, and another says that it was never mentioned.
// `spelling` is that word as the second one marked it, so it may lack the first one's 's.
pub data Contradiction { spelling: Text, needed_by: Requirement }

pub spec fn needs(requirement: Requirement, word: Text) -> Bool {
  requirement is :quote(phrase) | :object(phrase) and phrase.words.has(word)
}

pub spec fn none_needs(requirements: [Requirement], word: Text) -> Bool {
  every requirement in requirements { not needs(requirement, word) }
}

pub spec fn is_consistent(requirements: [Requirement]) -> Bool {
  every complaint in requirements {
    match complaint {
      :quote(_) | :object(_) => true
      :unmentioned(it) =>
        none_needs(requirements, it.word) and none_needs(requirements, it.word + "'s")
      :unmentioned_exactly(it) => none_needs(requirements, it.word)
    }
  }
}

pub fn Requirement.needs_word(self, word: Text) -> Bool {
  self is :quote(phrase) | :object(phrase) and phrase.words.has(word)
}

pub fn find_contradiction(requirements: [Requirement]) -> Contradiction? {
  claim (result is none) == is_consistent(requirements)

  for complaint in requirements {
    marked = complaint.as_forbidden() else continue
    forbidden = complaint.forbidden_words()
    for other in requirements {
      if forbidden.any(it => other.needs_word(it)) {
        return Contradiction { spelling: marked.written, needed_by: other }
      }
    }
  }

  none
}

// Nothing is called a contradiction if some letter could meet it.
pub proof fn no_letter_meets_a_contradiction(
  requirements: [Requirement],
  words: [Text],
  objects: [Phrase],
) {
  require every requirement in requirements { meets(words, objects, requirement) }
  claim is_consistent(requirements)
}

// The plainest letter is the quotations end to end, with the objects enclosed.
spec fn plainest_words(requirements: [Requirement]) -> [Text] {
  claim every word in result {
    any requirement in requirements { needs(requirement, word) }
  }

  last = requirements.last() else return []
  earlier = plainest_words(requirements[..requirements.size - 1])
  if last is :quote(quote) { earlier + quote.words } else { earlier }
}

spec fn plainest_objects(requirements: [Requirement]) -> [Phrase] {
  claim every requirement in requirements {
    if requirement is :object(object) { result.has(object) }
  }

  claim every object in result { requirements.has(:object(object)) }

  last = requirements.last() else return []
  earlier = plainest_objects(requirements[..requirements.size - 1])
  if last is :object(object) { earlier + [object] } else { earlier }
}

// Each quotation starts where the ones before it end.
proof fn plainest_has_quote(requirements: [Requirement], index: Int) {
  require 0 <= index < requirements.size
  claim if requirements[index] is :quote(quote) {
    appears_at(
      plainest_words(requirements),
      quote.words,
      plainest_words(requirements[..index]).size,
    )
  }

  earlier = requirements[..requirements.size - 1]
  if index < earlier.size { plainest_has_quote(earlier, index) }
}

// No contradiction is missed, since the plainest letter meets whatever has none.
pub proof fn some_letter_meets_the_rest(requirements: [Requirement]) {
  require is_consistent(requirements)
  claim every requirement in requirements {
    meets(plainest_words(requirements), plainest_objects(requirements), requirement)
  }

  prove every index in 0..requirements.size {
    meets(plainest_words(requirements), plainest_objects(requirements), requirements[index])
  } by {
    plainest_has_quote(requirements, index)
  }
}

// ## Old data

pub Forbidden is store.Row {
  version = 2

  // Older builds saved only the word.
  fn upgrade(take old: Text) -> Forbidden { Forbidden { written: old, word: old } }
}

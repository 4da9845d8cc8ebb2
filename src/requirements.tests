import ./helpers { forbidden, phrase }
import ./words { words_in }

fn letter() -> Contents {
  Contents { words: words_in("the the tide was late again"), objects: [phrase("brass key")] }
}

test "a quotation has to be the same words, in order, with none between" {
  expect letter().satisfies(:quote(phrase(each("the tide", "late again", "the", "was"))))
  wrong = each("tide late", "was tide", "again the", "tid", "the the tide was late again today")
  expect not letter().satisfies(:quote(phrase(wrong)))
}

test "an object has to be enclosed, under its whole name" {
  expect letter().satisfies(:object(phrase("brass key")))
  expect not letter().satisfies(:object(phrase(each("key", "tide", "old brass key"))))
}

test "a word is mentioned by the letter or by an object's name, but not by a longer word" {
  expect not letter().satisfies(:unmentioned(forbidden(each("tide", "brass"))))
  expect letter().satisfies(:unmentioned(forbidden(each("gain", "tides"))))
}

test "only a word that's both needed and unmentioned is a contradiction" {
  needed_by: Requirement = each(:quote(phrase("red rain")), :object(phrase("rain hat")))
  contradiction = Contradiction { spelling: "rain", needed_by }
  expect find_contradiction([needed_by, :unmentioned(forbidden("rain"))]) == contradiction
  expect find_contradiction([:unmentioned(forbidden("rain")), needed_by]) == contradiction
  expect find_contradiction([
    needed_by,
    :unmentioned(forbidden("ran")),
    :unmentioned(forbidden("ran")),
  ]) is none
  expect find_contradiction([]) is none
}

test "case, punctuation and spacing don't count" {
  expect words_in("  The TIDE,\nwas—late (by 2)!") == ["the", "tide", "was", "late", "by", "2"]
  expect words_in("well-worn") == ["well", "worn"]
  expect words_in("... ' ?").is_empty()
}

test "an apostrophe is part of a word only inside it" {
  expect words_in("'I can’t,' she said") == ["i", "can't", "she", "said"]
}

test "a word is the same however it's encoded" {
  expect words_in(each("CAFÉ", "cafe\u{301}", "ca\u{200b}fé", "ｃａｆé")) == ["café"]
  expect words_in("cafe") != ["café"]
}

test "an object's name leaves out its article" {
  expect object_name(each("brass key", "A brass key", "the Brass-Key")) == ["brass", "key"]
  expect object_name("key to the door") == ["key", "to", "the", "door"]
  expect object_name("an A") == ["a"]
}

import ./helpers { typable_characters }

test "case, punctuation and spacing don't count" {
  expect words_in("  The TIDE,\nwas—late (by 2)!") == ["the", "tide", "was", "late", "by", "2"]
  expect words_in("well-worn") == ["well", "worn"]
  expect words_in("... ' ?").is_empty()
}

test "an apostrophe is part of a word only inside it" {
  expect words_in("'I can’t,' she said") == ["i", "can't", "she", "said"]
}

test "a word is the same however it's encoded" {
  expect words_in(each("CAFÉ", "cafe\u{301}", "ca\u{200b}fé", "ｃａｆé")) == ["café"]
  expect words_in("cafe") != ["café"]
}

test "an object's name leaves out its article" {
  expect object_name(each("brass key", "A brass key", "the Brass-Key")) == ["brass", "key"]
  expect object_name("key to the door") == ["key", "to", "the", "door"]
  expect object_name("an A") == ["a"]
  expect object_name("the £5 note") == ["£", "5", "note"]
  expect object_name(each("£", "a £", "the £")) == ["£"]
}

// ## Every character

// Returns the first few characters that break the rule, out of all that a player could type.
fn exceptions_to(rule: fn(Char) -> Bool) -> List<Char> {
  typable_characters().filter(char => not rule(char)).first_items(8)
}

test "a character reads as the plain text that it stands for" {
  expect exceptions_to(char => words_in("{char}") == words_in(unicode.nfkc("{char}"))) == []
}

test "a word reads the same in capitals and in small letters, by English or Turkish rules" {
  expect exceptions_to(char => {
    word = "a{char}b"
    forms = [
      unicode.upper(word),
      unicode.lower(word),
      unicode.upper(word.replace("i", "İ")),
      unicode.lower(word.replace("I", "ı").replace("İ", "i")),
    ]
    forms.all(form => form == word or words_in(form) == words_in(word))
  }) == []
}

test "I, i, İ and ı are one letter under any accent, however they're encoded" {
  expect exceptions_to(char => {
    if unicode.category(char) is not :nonspacing_mark { return true }
    ["I", "İ", "ı"].all(letter => {
      word = "{letter}{char}z"
      [word, unicode.nfc(word), unicode.nfd(word)].all(it => words_in(it) == words_in("i{char}z"))
    })
  }) == []

  expect Set.of(words_in("iz íz ïz îz įz iż lz")).size == 7
}

test "a word that has been read is one word, and reads as itself" {
  expect exceptions_to(char => words_in("a{char}b").all(word => words_in(word) == [word])) == []
}

// A Greek Σ, for one, has a small form of its own at the end of a word.
test "adding 's to a word doesn't change how the rest of it reads" {
  expect exceptions_to(char => {
    if apostrophes.contains("{char}") { return true }  // It would be no part of the word.
    [word] = words_in("a{char}") else return true
    words = words_in("a{char}'s")
    words.has(word) or words.has(word + "'s")
  }) == []
}

test "no number can be slipped between two words unnoticed" {
  expect exceptions_to(char => {
    not unicode.category(char).label.starts_with("N") or words_in("a {char} b").size > 2
  }) == []
}

test "only a letter or a digit makes a longer word of the one that follows it" {
  expect exceptions_to(char => {
    is_a_letter = unicode.nfkc("{char}").char_list() is [plain] and unicode.is_letter(plain)
    is_a_letter
      or unicode.is_letter(char)
      or unicode.is_digit(char)
      or words_in("my {char}mother").has("mother")
  }) == []
}

test "a currency sign is a word of its own, wherever it stands" {
  expect exceptions_to(char => {
    if unicode.category(char) is not :currency_symbol { return true }
    [sign] = words_in("{char}") else return false
    words_in("a{char}5{char}{char}'s") == ["a", sign, "5", sign, sign, "s"]
  }) == []
}

test "any other symbol is punctuation, unless it stands for some text" {
  expect exceptions_to(char => {
    unicode.category(char) is not :math_symbol | :modifier_symbol | :other_symbol
      or unicode.nfkc("{char}") != "{char}"
      or apostrophes.contains("{char}")
      or words_in("a{char}b") == ["a", "b"]
  }) == []
}

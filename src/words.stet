// Says what a word is, since replies and letters are compared by their words. A missing letter is
// saved with its words, so a change here needs a new step in old_data/upgrades.stet.
import unicode

// What different keyboards type for one.
const apostrophes = "'’‘ʼ`´＇"

// Returns the words in order and in lower case. Punctuation separates words, except for an
// apostrophe inside one, so that "I can't" doesn't pass for "I can". A currency sign is a word.
pub fn words_in(text: Str) -> List<Text> {
  plain = text.char_list().map(char => spell_out(char)).join("")
  runs = unicode.split_where(plain, char => not is_in_word(char))
  runs
    .map(run => with_plain_i(unicode.name_key(unicode.nfkc(trim_word(run)))))
    .filter(word => not word.is_empty())
}

// Turkish pairs İ with i and I with ı, and a letter doesn't say what language it's in, so all four
// count as i. In lower case, İ is an i with a dot among its accents.
fn with_plain_i(word: Str) -> Text {
  if not word.contains("ı") and not word.contains("\u{307}") { return word }
  var plain = "", is_on_i = false
  for char in unicode.nfd(word).replace("ı", "i").chars {
    if not is_accent(char) { is_on_i = char == 'i' }
    if not (is_on_i and char == '\u{307}') { plain.push_char(char) }
  }

  unicode.nfc(plain)
}

// Returns the plain text that a character stands for, which may be several words.
fn spell_out(char: Char) -> Text {
  // An invisible character could hide a word that a reader plainly sees.
  if unicode.is_default_ignorable(char) { return "" }
  if apostrophes.chars.any(it => it == char) { return "'" }
  plain = unicode.nfkc("{char}").replace("ʼ", "'")

  // ⓜ is one letter of a word, but ™, ½ or £ mustn't run into the word beside it.
  is_one_letter = plain.char_list() is [only] and unicode.is_letter(only)
  if is_one_letter or is_alphanumeric(char) or is_accent(char) { plain } else { " {plain} " }
}

// An accent with no letter before it isn't part of the word after it.
fn trim_word(run: Str) -> Str {
  (_, word) = unicode.split_prefix_where(run, char => char == '\'' or is_accent(char))
  word.trim_chars("'")
}

fn is_in_word(char: Char) -> Bool {
  is_numeral = unicode.category(char) is :letter_number | :other_number
  is_alphanumeric(char) or is_numeral or is_accent(char) or is_currency(char) or char == '\''
}

fn is_alphanumeric(char: Char) -> Bool { unicode.is_letter(char) or unicode.is_digit(char) }

pub fn is_accent(char: Char) -> Bool { unicode.category(char) is :nonspacing_mark | :spacing_mark }

fn is_currency(char: Char) -> Bool { unicode.category(char) is :currency_symbol }

pub fn is_currency_sign(word: Str) -> Bool { word.chars.all(char => is_currency(char)) }

pub const articles: List<Text> = ["a", "an", "the"]

// Returns the words that identify an object, so that "a brass key" is "the Brass Key".
pub fn object_name(text: Str) -> List<Text> {
  var words = words_in(text)
  while words.size > 1 and articles.has(words[0]) { _ = words.remove(0) }
  words
}

// What a word was when currency signs became words, which the first upgrade has to go on using.
// It's a copy of words.stet from then, so that changing that can't change this. Don't edit it.
import unicode

const apostrophes = "'’‘ʼ`´＇"
const articles: List<Text> = ["a", "an", "the"]

// Unlike today's, these words tell İ and ı from i.
pub fn words_in(text: Str) -> List<Text> {
  plain = text.char_list().map(char => spell_out(char)).join("")
  runs = unicode.split_where(plain, char => not is_in_word(char))
  runs
    .map(run => unicode.name_key(unicode.nfkc(trim_word(run))))
    .filter(word => not word.is_empty())
}

pub fn object_name(text: Str) -> List<Text> {
  var words = words_in(text)
  while words.size > 1 and articles.has(words[0]) { _ = words.remove(0) }
  words
}

pub fn is_currency_sign(word: Str) -> Bool { word.chars.all(char => is_currency(char)) }

fn spell_out(char: Char) -> Text {
  if unicode.is_default_ignorable(char) { return "" }
  if apostrophes.chars.any(it => it == char) { return "'" }
  plain = unicode.nfkc("{char}").replace("ʼ", "'")
  is_one_letter = plain.char_list() is [only] and unicode.is_letter(only)
  if is_one_letter or is_alphanumeric(char) or is_accent(char) { plain } else { " {plain} " }
}

fn trim_word(run: Str) -> Str {
  (_, word) = unicode.split_prefix_where(run, char => char == '\'' or is_accent(char))
  word.trim_chars("'")
}

fn is_in_word(char: Char) -> Bool {
  is_numeral = unicode.category(char) is :letter_number | :other_number
  is_alphanumeric(char) or is_numeral or is_accent(char) or is_currency(char) or char == '\''
}

fn is_alphanumeric(char: Char) -> Bool { unicode.is_letter(char) or unicode.is_digit(char) }

fn is_accent(char: Char) -> Bool { unicode.category(char) is :nonspacing_mark | :spacing_mark }

fn is_currency(char: Char) -> Bool { unicode.category(char) is :currency_symbol }

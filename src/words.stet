// Says what a word is. Replies and letters are compared by their words, and by nothing else.
import unicode

// Returns the words in order and in lower case. Punctuation separates words, except for an
// apostrophe inside one, so that "I can't" doesn't pass for "I can".
pub fn words_in(text: Str) -> List<Text> {
  // Invisible characters go first, or one could hide a word that a reader plainly sees.
  visible = unicode.split_where(text, char => unicode.is_default_ignorable(char)).join("")
  unicode
    .split_where(visible.replace("’", "'"), char => not is_in_word(char))
    .map(word => unicode.name_key(unicode.nfkc(word.trim_chars("'"))))
    .filter(word => not word.is_empty())
}

fn is_in_word(char: Char) -> Bool {
  is_accent = unicode.category(char) is :nonspacing_mark | :spacing_mark
  unicode.is_letter(char) or unicode.is_digit(char) or is_accent or char == '\''
}

// Returns the words that identify an object, so that "a brass key" is "the Brass Key".
pub fn object_name(text: Str) -> List<Text> {
  var words = words_in(text)
  while words.size > 1 and words[0] is "a" | "an" | "the" { _ = words.remove(0) }
  words
}

// Reads the marks in what players write: "a quotation", [an object] and a ~word~ never mentioned.
import ./limits { max_letter_size, max_marks_per_reply, max_reply_size }
import ./old_data/old_objects
import ./refusal { Refusal }
import ./requirements { Contents, Forbidden, Phrase, Requirement }
import ./words { object_name, words_in }

table Mark       | openers: Str | closers: Str {
  straight_quote | "\""         | "\""
  curly_quote    | "“”\u{201f}" | "”"
  low_quote      | "„⹂"         | "“”"
  object         | "["          | "]"
  unmentioned    | "~"          | "~"
}

fn Mark.opens_with(self, char: Char) -> Bool { @openers.char_list().has(char) }
fn Mark.closes_with(self, char: Char) -> Bool { @closers.char_list().has(char) }

data Marked { mark: Mark, text: Text = "" }

// Returns each part of the text that's inside one of these marks. A stray mark is refused and not
// skipped, since the player would believe that they had made a claim.
fn marked_parts(text: Str, marks: [Mark]) -> List<Marked> {
  var parts = List<Marked>(), open: Marked? = none
  for char in text.chars {
    is_mark = marks.any(mark => mark.opens_with(char) or mark.closes_with(char))
    if edit open is some(part) {
      if not is_mark {
        part.text.push_char(char)
        continue
      }

      if not part.mark.closes_with(char) { fail Refusal.stray_mark(char) }
      parts.push(part)
      open = none
    } else if is_mark {
      mark = marks.first_where(mark => mark.opens_with(char)) else fail Refusal.stray_mark(char)
      open = Marked { mark }
    }
  }

  if open is not none { fail Refusal.unclosed_mark }
  parts
}

fn Marked.phrase(self, take words: List<Text>) -> Phrase {
  if words.is_empty() { fail Refusal.empty_mark }
  Phrase { written: @text.words().list().join(" "), words }
}

fn Marked.requirement(self) -> Requirement {
  phrase = @phrase(if @mark is :object { object_name(@text) } else { words_in(@text) })
  match @mark {
    :straight_quote | :curly_quote | :low_quote => :quote(phrase)
    :object => :object(phrase)
    :unmentioned => {
      [word] = phrase.words else fail Refusal.not_one_word(phrase.written)
      :unmentioned(Forbidden { written: phrase.written, word })
    }
  }
}

fn Marked.enclosure(self) -> Phrase { @phrase(old_objects.name_or_spelling(@text)) }

pub fn read_reply(text: Str) -> List<Requirement> {
  // A word that's forbidden from now on is forbidden with 's too.
  claim if succeeds {
    every requirement in result { requirement is not :unmentioned_exactly(_) }
  }

  if text.size > max_reply_size { fail Refusal.reply_too_long }
  parts = marked_parts(text, Mark.all)
  if parts.is_empty() { fail Refusal.no_marks }
  if parts.size > max_marks_per_reply { fail Refusal.too_many_marks }
  parts.map(part => part.requirement())
}

// A letter only marks its enclosures, so its other marks are plain punctuation.
pub fn read_letter(text: Str) -> Contents {
  if text.size > max_letter_size { fail Refusal.letter_too_long }
  words = words_in(text)
  if words.is_empty() { fail Refusal.blank_letter }
  enclosures = marked_parts(text, [:object]).map(part => part.enclosure())

  // An older build's letter may know [a £] by its article too, so that's listed under both names.
  Contents { words, objects: enclosures + old_objects.with_their_articles(enclosures) }
}

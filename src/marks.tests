import unicode
import ./helpers { every_character }
import ./requirements { find_contradiction }

test "each mark in a reply is a requirement" {
  reply = `Thanks for [a Brass  key]. "The tide, was late", you say, with no word of ~Mother~.`
  expect read_reply(reply) == [
    :object(Phrase { written: "a Brass key", words: ["brass", "key"] }),
    :quote(Phrase { written: "The tide, was late", words: ["the", "tide", "was", "late"] }),
    :unmentioned(Forbidden { written: "Mother", word: "mother" }),
  ]
  expect read_reply("“so soon”") == read_reply(`"so soon"`)
}

test "a quotation can open with a low mark" {
  expect read_reply("You say „so soon“ and „too late“.") == read_reply(`"so soon" "too late"`)
}

test "in any language's quotation marks, a reply requires what it quotes or is refused" {
  style = each(
    `""`,
    "“”",
    "””",
    "„“",
    "„”",
    "\u{201f}”",
    "⹂”",
    "«»",
    "»«",
    "「」",
    "\u{ff02}\u{ff02}",
  ).char_list()
  quoted = List.filled_by(each(1..=4), i => "word{i}")
  reply = quoted.map(word => "{style[0]}{word}{style[1]}").join(" and ")
  requirements = read_reply(reply) catch _ { return }
  expect requirements
    == quoted.map(word => Requirement.quote(Phrase { written: word, words: [word] }))
}

const double_marks = "\"“”„\u{201f}⹂"

// These are all the ways to open and close a quotation.
const quotation_styles: List<Text> = [`""`, "“”", "””", "\u{201f}”", "„“", "„”", "⹂“", "⹂”"]

test "a double mark in an open quotation closes it if they're a pair, or else is out of place" {
  (opener, next) = (each(double_marks.char_list()), each(double_marks.char_list()))
  reply = "{opener}so soon{next}"
  if quotation_styles.has("{opener}{next}") {
    expect read_reply(reply) == [:quote(Phrase { written: "so soon", words: ["so", "soon"] })]
  } else {
    expect read_reply(reply) fails Refusal.stray_mark(char) and char == next
  }
}

test "no words are lost from a quotation inside another, unless it opens with a closing mark" {
  (outer, inner) = (each(quotation_styles).char_list(), each(quotation_styles).char_list())
  if quotation_styles.has("{outer[0]}{inner[0]}") { return }
  expect read_reply("{outer[0]}he said {inner[0]}no{inner[1]} twice{outer[1]}") fails :stray_mark(_)
}

test "straight marks inside straight marks make two quotations" {
  expect read_reply(`"he said "no" twice"`) == read_reply("“he said” “twice”")
}

test "a reply whose marks are unclear is refused" {
  expect read_reply("Thanks for the key.") fails :no_marks
  expect read_reply(each(`"so soon`, "[key", "~rain~ ~snow")) fails :unclosed_mark
  expect read_reply("~rain~ key]") fails :stray_mark(']')
  expect read_reply(`"take the [key]"`) fails :stray_mark('[')
  expect read_reply(each(`""`, "[ ]", "~?~")) fails :empty_mark
  expect read_reply("~red rain~") fails :not_one_word("red rain")
}

test "a reply and a letter may be as large as their limits, and no larger" {
  expect read_reply("~a~".repeat(10).pad_end(1_000)).size == 10
  expect read_reply("~a~".repeat(11)) fails :too_many_marks
  expect read_reply("~a~".pad_end(1_001)) fails :reply_too_long
  expect read_letter("a ".repeat(4_000)).words.size == 4_000
  expect read_letter("a".repeat(8_001)) fails :letter_too_long
}

test "a letter marks only its enclosures" {
  expect read_letter(`Take "the [Brass key] ~ now.`) == Contents {
    words: ["take", "the", "brass", "key", "now"],
    objects: [Phrase { written: "Brass key", words: ["brass", "key"] }],
  }

  expect read_letter("Take the [key") fails :unclosed_mark
  expect read_letter(
    "Take {each("[]", "[...]", "[🔑]", "[❤\u{fe0f}]", "[≠]", "[’]")}"
  ) fails :empty_mark
  expect read_letter("...") fails :blank_letter
}

fn fits(reply: Str, letter: Str) -> Bool {
  contents = read_letter(letter)
  read_reply(reply).all(requirement => contents.satisfies(requirement))
}

test "a letter can't get past a claim by how its words are spelled" {
  (reply, letter) = each(
    ("~mother~", "My ⓜⓞⓣⓗⓔⓡ is well."),
    ("~mother~", "My ʼmotherʼ is well."),
    ("~mother~", "My \u{301}mother is well."),
    ("~\u{627}\u{644}\u{644}\u{647}~", "\u{fdfa}"),  // the second of this ligature's four words
    (`"the tide was late"`, "The tide was ⓝⓞⓣ late."),
    (`"Henry Ⅳ"`, "Henry Ⅷ"),
    (`"add ½ cup"`, "Add ¼ cup."),
    (`"I can"`, "I can‘t."),
    (`"I can"`, "I can´t."),
  )
  expect not fits(reply, letter)
}

test "'s mentions a word with any apostrophe, but no longer ending does" {
  apostrophe = each("'", "’", "‘", "ʼ", "`", "´", "＇", "\u{200b}'\u{200b}")
  expect not fits("~mother~", "My mother{apostrophe}{each("s", "S", "ⓢ", "s'")} well.")
  expect fits("~mother~", "mother{apostrophe}st mother{apostrophe}s{apostrophe}s")
  expect not fits("~mother's~", "mother{apostrophe}s{apostrophe}s")
}

test "a letter that says a quotation meets it, however its words are spelled" {
  expect fits(`"I can't"`, each("I can‘t", "I canʼt", "I can´t", "I can`t", "I can＇t"))
  expect fits(`"Henry IV"`, "Henry Ⅳ")
  expect fits(`"col·lecció"`, "coŀlecció")
}

fn currency_signs() -> List<Text> {
  every_character().filter(char => unicode.category(char) is :currency_symbol).map(it => "{it}")
}

test "a quotation or an object is never met with another currency sign, or without its own" {
  (before, after) = each((`"I owe `, `5"`), (`"I owe 5`, `"`), ("[", "5 note]"), ("[the ", "]"))
  signs = currency_signs()
  for own in signs {
    met_by = ([Text("")] + signs).filter(it => fits(before + own + after, before + it + after))

    // ＄ is only a wider $.
    expect met_by == signs.filter(it => unicode.nfkc(it) == unicode.nfkc(own))
  }
}

fn Marked.typed(self) -> Text {
  "{@mark.openers.char_list()[0]}{@text}{@mark.closers.char_list()[0]}"
}

// The proof that consistent requirements can be met is about words. This shows that those words
// can be typed, whatever characters they're made of.
test "a reply's own quotations and objects make a letter that satisfies it" (parts: List<Marked>) {
  var reply = ""
  for part in parts.first_items(max_marks_per_reply) {
    _ = read_reply(reply + part.typed()) catch _ { continue }
    reply.add(part.typed())
  }

  expect_own_marks_satisfy(reply)
}

test "the words between a reply's quotations aren't needed in its letter" {
  expect_own_marks_satisfy(`~aa~"a"aa"a"`)
}

fn expect_own_marks_satisfy(reply: Str) {
  copied = marked_parts(reply, Mark.all).filter(part => part.mark is not :unmentioned)
  letter = copied.map(part => part.typed()).join("")
  if letter.is_empty() { return }
  requirements = read_reply(reply)
  if find_contradiction(requirements) is not none { return }

  // An object's article isn't part of its name, so a writer would leave it out if it's forbidden.
  is_article_forbidden =
    requirements.any(one => one is :unmentioned(it) and it.word is "a" | "an" | "the")
  for requirement in requirements {
    if is_article_forbidden and requirement is :unmentioned(_) { continue }
    expect read_letter(letter).satisfies(requirement)
  }
}

test "an object can be enclosed when its article is never mentioned" {
  for requirement in read_reply("[the key] ~the~") {
    expect read_letter("[key]").satisfies(requirement)
  }
}

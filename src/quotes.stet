// Finds a quotation in a letter, by the method of Knuth, Morris and Pratt. Every other post waits
// while a letter is checked, so the search never goes back over the letter's words.

pub spec fn appears_at(words: [Text], quote: [Text], at: Int) -> Bool {
  0 <= at <= words.size - quote.size and every i in 0..quote.size { words[at + i] == quote[i] }
}

pub fn has_quote(words: [Text], quote: [Text]) -> Bool {
  claim result == any at in 0..=words.size { appears_at(words, quote, at) }

  if quote.is_empty() { return true }
  fallbacks = fallbacks_of(quote)
  var matched = 0
  for end in 0..words.size {
    // The longest match so far is all that has to be remembered of the words before.
    invariant matched < quote.size and is_longest_match(words, end, quote, matched)

    matched = extend_match(words, end, quote, fallbacks, matched)
    prove appears_at(words, quote, end + 1 - quote.size)
      == is_match(words, end + 1, quote, quote.size)
    if matched == quote.size { return true }
  }

  false
}

// The `count` words before `end` are the start of the quotation.
spec fn is_match(words: [Text], end: Int, quote: [Text], count: Int) -> Bool {
  0 <= count <= end <= words.size
    and count <= quote.size
    and every i in 0..count { words[end - count + i] == quote[i] }
}

spec fn is_longest_match(words: [Text], end: Int, quote: [Text], count: Int) -> Bool {
  is_match(words, end, quote, count)
    and every longer in count + 1..=quote.size { not is_match(words, end, quote, longer) }
}

// Item i is the match that's left if one of i + 1 words has to give up its first.
spec fn are_fallbacks(quote: [Text], fallbacks: [Int]) -> Bool {
  quote.size > 0
    and every i in 0..fallbacks.size { is_longest_match(quote[1..], i, quote, fallbacks[i]) }
}

fn fallbacks_of(quote: [Text]) -> List<Int> {
  proved require not quote.is_empty()
  claim result.size == quote.size and are_fallbacks(quote, result)

  var fallbacks: List<Int> = [0]
  for end in 0..quote.size - 1 {
    fallbacks.push(extend_match(quote[1..], end, quote, fallbacks, fallbacks[end]))
  }

  fallbacks
}

// Takes in the word at `end`, and returns how much of the quotation is matched then.
fn extend_match(words: [Text], end: Int, quote: [Text], fallbacks: [Int], matched: Int) -> Int {
  proved require end < words.size and matched < quote.size and matched <= fallbacks.size
  proved require is_longest_match(words, end, quote, matched) and are_fallbacks(quote, fallbacks)
  claim is_longest_match(words, end + 1, quote, result)

  prove every longer in matched + 2..=quote.size {
    not is_match(words, end + 1, quote, longer)
  } by {
    match_without_last(words, end, quote, longer)
  }

  var count = matched
  while words[end] != quote[count] {
    invariant count <= matched and is_match(words, end, quote, count)

    // Falling back never skips a match that could have gone on.
    invariant every longer in count + 2..=quote.size { not is_match(words, end + 1, quote, longer) }

    if count == 0 { return 0 }
    shorter = fallbacks[count - 1]
    prove is_longest_match(quote[1..], count - 1, quote, shorter)
    proof match_inside_match(words, end, quote, count, shorter)
    prove every longer in shorter + 2..=count { not is_match(words, end + 1, quote, longer) } by {
      match_without_last(words, end, quote, longer)
    }

    count = shorter
  }

  count + 1
}

proof fn match_without_last(words: [Text], end: Int, quote: [Text], count: Int) {
  require count > 0
  claim if is_match(words, end + 1, quote, count) {
    is_match(words, end, quote, count - 1) and words[end] == quote[count - 1]
  }
}

// The matched words are the quotation's own, so it alone decides which shorter matches end there.
proof fn match_inside_match(words: [Text], end: Int, quote: [Text], count: Int, shorter: Int) {
  require shorter < count and count > 0 and is_match(words, end, quote, count)
  claim is_match(words, end, quote, shorter) == is_match(quote[1..], count - 1, quote, shorter)
}

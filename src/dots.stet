// A dot may end a sentence, or mark an abbreviation. There are two tests for an abbreviation:
//
// - `could_be_abbreviation` decides where a sentence ends, and which dots move in a reversal. Many
//   a sentence ends in a word such as "row" or "dam", so it leaves those out.
// - `follows_short_word` only decides whether a dot keeps two words apart, as in "640 ft. north".
//   It takes any short word, even "row". Among the words about an edge, a dot that's left can't be
//   the end of a sentence, since those words would have stopped there.
import ./phrases { compass_point, distance_at, is_compass_word, text_at }
import ./tokens { Token, is_quoted }

fn is_short_word(word: Token) -> Bool { word.kind is :word and word.text.size <= 3 }

// A short word in lower case with a vowel is usually a whole word.
fn could_be_abbreviation(word: Token) -> Bool {
  if not is_short_word(word) { return false }
  word.is_capitalized
    or word.text.size == 1
    or not word.text.bytes.any(letter => letter is 'a' | 'e' | 'i' | 'o' | 'u')
    or word.text is "ave" | "co" | "deg" | "min" | "ne" | "no" | "se" | "sec" | "vol"
}

// Whether there's a dot here, after a short word.
pub fn follows_short_word(tokens: [Token], at: Int) -> Bool {
  text_at(tokens, at) == "." and tokens.get(at - 1) is some(before) and is_short_word(before)
}

// --- Where a sentence ends ---

// A dot doesn't end a sentence in "N. 12 deg. E." or "Co. Road 9", but it does in "640 ft. Lot 3",
// "Elm Rd. The" and "the row. A post". In "20 FT. ROAD", the capital says nothing.
pub fn ends_sentence(words: [Token], dot: Size) -> Bool {
  after = words.get(dot + 1) else return true
  opens_sentence = after.text is "an" | "the" | "this" | "that" | "said" | "it" | "there" | "here"
  follows_distance = distance_at(words, max(dot - 2, 0)) is not none
    and (not words[dot - 1].is_capitalized or after.text == "a")

  after.is_capitalized
    and compass_point(after.text) is none
    and (opens_sentence or follows_distance or not could_be_abbreviation(words[dot - 1]))
}

// In a clause, a blank line ends a sentence too, but nothing inside a quotation does.
pub fn ends_sentence_in_clause(words: [Token], at: Size) -> Bool {
  (words[at].kind is :blank_line or (words[at].text == "." and ends_sentence(words, at)))
    and not is_quoted(words, at)
}

// In an exception's opening words, a blank line only ends a sentence after a dot.
pub fn ends_sentence_in_opening(words: [Token], at: Size) -> Bool {
  words[at].text == "."
    and (words.get(at + 1)?.kind is some(:blank_line) or ends_sentence(words, at))
}

// Whether there's a dot here that belongs to the word before it, and doesn't end a sentence. The
// clause `runs_on` if the next "thence" has no capital.
pub fn belongs_to_word(words: [Token], dot: Size, runs_on: Bool) -> Bool {
  word = words[dot - 1]
  if text_at(words, dot) != "." or word.span.end != words[dot].span.start { return false }
  after = words.get(dot + 1) else return runs_on and could_be_abbreviation(word)
  after.kind is not :blank_line
    and not ends_sentence(words, dot)
    and (after.text is "to" | "," | ";" or could_be_abbreviation(word))
}

// --- Passing over a dot ---

// The position of the word before this one, past the dot of a short word such as "ft.".
pub fn word_before(tokens: [Token], at: Size) -> Int {
  if follows_short_word(tokens, at - 1) { at - 2 } else { at - 1 }
}

// Passes over a short word's dot, whatever comes next.
pub fn skip(tokens: [Token], at: Size) -> Size {
  if follows_short_word(tokens, at) { at + 1 } else { at }
}

// Passes over it only if the sentence plainly goes on, as in "20 ft. road" but not "640 ft. Lot 3".
// The words about a corner need this, since they may have several sentences.
pub fn skip_within_sentence(tokens: [Token], at: Size) -> Size {
  next = tokens.get(at + 1) else return at
  goes_on = next.kind is :aside
    or next.text is "," | "due" | "more"
    or (next.kind is :word and (not next.is_capitalized or is_compass_word(next.text)))

  if goes_on { skip(tokens, at) } else { at }
}

// The same after a compass word, where no sentence ends in "W. OF THE CANAL" either.
pub fn skip_after_compass_word(tokens: [Token], at: Size) -> Size {
  goes_on = text_at(tokens, at + 1) is "of" | "from"
  if goes_on { skip(tokens, at) } else { skip_within_sentence(tokens, at) }
}

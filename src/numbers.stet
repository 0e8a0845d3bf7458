// Recognizes a number, whether it's in digits, in words or a fraction. Its value is never needed,
// since only digits are read as a bearing or a distance.
import unicode
import ./asides { skip_with_hyphens }
import ./phrases { is_number_at, text_at, unit_at }
import ./tokens { Token, word_set }

type Rank = small | tens | large

table rank_of(word: Str) -> Rank? {
  "zero" or "one" or "two" or "three" or "four" or "five" or "six" or "seven" => :small
  "eight" or "nine" or "ten" or "eleven" or "twelve" or "thirteen" or "fourteen" => :small
  "fifteen" or "sixteen" or "seventeen" or "eighteen" or "nineteen" => :small
  "twenty" or "thirty" or "forty" or "fifty" or "sixty" or "seventy" => :tens
  "eighty" or "ninety"    => :tens
  "hundred" or "thousand" => :large
  else                    => none
}

const common_fractions = word_set("half third quarter fourth fifth eighth tenth")

const other_ordinals = word_set("""
  first second sixth seventh ninth eleventh twelfth thirteenth fourteenth fifteenth sixteenth
  seventeenth eighteenth nineteenth twentieth thirtieth fortieth fiftieth sixtieth seventieth
  eightieth ninetieth hundredth thousandth
  """)

// Whether one word or mark could be part of a length. That may refuse a clause, so the rarer
// numbers don't count: "640 feet, third row" is refused, but "640 feet, first row" is read.
pub fn is_amount_at(tokens: [Token], at: Int) -> Bool {
  word = text_at(tokens, at)
  is_number_at(tokens, at)
    or (rank_of(word) is not none and word != "zero")
    or common_fractions.has(word)
    or word is "½" | "⅓" | "⅔" | "¼" | "¾" | "⅛" | "⅜" | "⅝" | "⅞"
}

// Whether a number with no unit starts here, perhaps after a dot or a hyphen. That only keeps a
// reversal from changing a name, so every number counts. It has to find where the number ends, and
// can't just pass over every numeral, since "W½ 1320 feet" has two numbers.
pub fn is_bare_number_next(tokens: [Token], from: Size) -> Bool {
  first = skip_with_hyphens(tokens, if text_at(tokens, from) == "." { from + 1 } else { from })
  end = end_of_fraction(tokens, first)
    else end_of_mixed(tokens, first)
    else end_of_whole(tokens, first)
    else return false
  unit_at(tokens, skip_with_hyphens(tokens, end)) is none
}

// As in "1,320" or "one hundred and twenty-five".
fn end_of_whole(tokens: [Token], first: Size) -> Size? {
  if is_number_at(tokens, first) { return first + 1 }
  var rank = try rank_of(text_at(tokens, first)), end = first + 1
  loop {
    has_and = rank is :large and text_at(tokens, end) == "and"
    at = skip_with_hyphens(tokens, if has_and { end + 1 } else { end })
    next = rank_of(text_at(tokens, at)) else return end
    if not can_follow(rank, next) { return end }
    rank = next
    end = at + 1
  }
}

// "Twenty-four" is one number, but "four twenty" is two.
table can_follow(rank: Rank, next: Rank) -> Bool {
  :large | _      => true
  _      | :large => true
  :tens  | :small => true
  _      | _      => false
}

// As in "1½", "1-1/2" or "one and a half". Without an "and", the words in "E-4 a quarter mile from
// town" are another number.
fn end_of_mixed(tokens: [Token], first: Size) -> Size? {
  at = skip_with_hyphens(tokens, try end_of_whole(tokens, first))
  if tokens.get(at)?.kind is not some(:word) { return end_of_fraction(tokens, at) }
  if text_at(tokens, at) != "and" { return none }
  next = skip_with_hyphens(tokens, at + 1)
  end_of_fraction(tokens, if is_article(tokens, next) { next + 1 } else { next })
}

// As in "1/4", "/4", "¼" or "three-fourths", with the "of a" of "1/4 of a mile".
fn end_of_fraction(tokens: [Token], first: Size) -> Size? {
  at = skip_with_hyphens(tokens, end_of_whole(tokens, first) else first)
  end = skip_with_hyphens(tokens, try end_of_denominator(tokens, at))
  if text_at(tokens, end) == "of" and is_article(tokens, end + 1) { end + 2 } else { end }
}

fn end_of_denominator(tokens: [Token], first: Size) -> Size? {
  word = text_at(tokens, first)
  if is_denominator(word.trim_suffix("s")) { return first + 1 }
  if word is "/" | "\u{2044}" and is_number_at(tokens, first + 1) {
    has_suffix = text_at(tokens, first + 2).trim_suffix("s") is "nd" | "rd" | "th"
    return if has_suffix { first + 3 } else { first + 2 }
  }

  var end = first
  while is_fraction_mark(text_at(tokens, end)) { end += 1 }
  if end > first { end } else { none }
}

// An ordinal such as "twenty-first" has the shape of a fraction, so it's read as one.
fn is_denominator(word: Str) -> Bool { common_fractions.has(word) or other_ordinals.has(word) }

// A mark such as ¼, or one of the small digits and the slash that a word processor builds one from.
fn is_fraction_mark(mark: Str) -> Bool {
  mark == "\u{2044}" or mark.chars.any(char => unicode.category(char) is :other_number)
}

fn is_article(tokens: [Token], at: Size) -> Bool { text_at(tokens, at) is "a" | "an" }

// Whether a measure is just one piece of a longer length, whose other piece isn't a measure. Pieces
// are never added up, so such a length is refused.
import ./asides
import ./numbers { is_amount_at }
import ./phrases { Phrase, distance_at, is_number_at, text_at, unit_at }
import ./plane { Length }
import ./tokens { Token }

// `direction_end` is where the clause's direction ends, since a measure may run straight into that.
pub fn is_piece(tokens: [Token], measure: Phrase<Length>, direction_end: Size) -> Bool {
  (measure.first != direction_end and ends_longer_length(tokens, measure.first, direction_end))
    or starts_longer_length(tokens, measure.end)
}

// As in "1 320 feet", "640 1/2 feet", "6O5 feet", "600 plus 40 feet" or "ten chains 25 links".
fn ends_longer_length(tokens: [Token], first: Size, direction_end: Size) -> Bool {
  before = tokens.get(first - 1) else return false
  is_attached = before.span.end == tokens[first].span.start and not is_punctuation(before.text)
  if is_attached or before.kind is :number or before.text == "/" { return true }

  last = tokens[..first].find_last_where(token => not joins_pieces(token.text)) else return false
  word = tokens[last].text
  if word is "hundred" | "thousand" { return true }
  if unit_at(tokens, last) is not none {
    count = if asides.is_at(tokens, last - 1) { last - 2 } else { last - 1 }
    return is_amount_at(tokens, count) or text_at(tokens, count) is "a" | "an"
  }

  if word is "of" | "or" | "x" { return is_amount_at(tokens, last - 1) }
  if tokens[last + 1..first].any(token => adds(token.text)) { return is_amount_at(tokens, last) }

  // "1, 320 feet" is a number with a stray space, but "Lot 1, 320 feet" isn't.
  is_number_at(tokens, last) and (last == direction_end or not could_be_name(tokens, last - 1))
}

fn could_be_name(tokens: [Token], at: Int) -> Bool {
  tokens.get(at) is some(token)
    and token.kind is :word
    and token.text is not "of" | "for" | "about" | "approximately" | "running" | "distance"
}

// As in "2 miles and a half" or "640 ft. 6 in.". A second measure is counted elsewhere.
fn starts_longer_length(tokens: [Token], end: Size) -> Bool {
  var at = end
  while joins_pieces(text_at(tokens, at)) or text_at(tokens, at) is "a" | "an" { at += 1 }
  if not is_amount_at(tokens, at) or distance_at(tokens, at) is not none { return false }

  // Clauses may be numbered, as in "640 feet. 2) thence".
  is_list_number = is_number_at(tokens, at)
    and text_at(tokens, at + 1) is "" | ")"
    and tokens[end..at].all(token => is_punctuation(token.text))
  not is_list_number
}

fn is_punctuation(word: Str) -> Bool { word is "," | "." | ":" }

fn adds(word: Str) -> Bool { word is "and" | "plus" | "+" | "&" | "-" }

// What may come between two pieces of a length, as in "10 chains, and 25 links".
fn joins_pieces(word: Str) -> Bool { is_punctuation(word) or adds(word) }

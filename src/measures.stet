// A measure is a number and a unit. It may be an edge's length, the size of something else, or how
// far away something is, and only the words around it can say which.
import ./phrases { Phrase, compass_point, text_at }
import ./plane { Length }
import ./tokens { Token }

// This is README.md's rule for a length.
pub fn could_be_length(tokens: [Token], measure: Phrase<Length>) -> Bool {
  next = skip_abbreviation_dot(tokens, measure.end)
  can_follow_length(tokens, next)
    and not names_part_of_lot(tokens, measure.first)
    and not starts_side_of(tokens, next)
}

fn can_follow_length(tokens: [Token], at: Size) -> Bool {
  token = tokens.get(at) else return true
  token.kind is :mark | :aside | :blank_line
    or token.text == "due"
    or is_compass_word(token.text)
    or links_length(token.text)
    or (token.text == "in" and text_at(tokens, at + 1) is "a" | "an" | "the" | "all")
}

fn links_length(word: Str) -> Bool {
  word is "across" | "along" | "and" | "at" | "containing" | "farther" | "following" | "further"
    or word is "more" | "on" | "over" | "parallel" | "running" | "through" | "to" | "toward"
      | "with"
}

// Whether the measure that starts here is as in "the east 330 feet" or "the E. 330 feet".
fn names_part_of_lot(tokens: [Token], at: Size) -> Bool {
  point = if is_abbreviation_dot(tokens, at - 1) { at - 2 } else { at - 1 }
  is_compass_word(text_at(tokens, point)) and text_at(tokens, point - 1) == "the"
}

// Whether words such as "west of" or ", more or less, due west from" start here. They make the
// measure before them an offset.
fn starts_side_of(tokens: [Token], from: Size) -> Bool {
  after = end_of_side(tokens, from) else return false
  text_at(tokens, after) is "of" | "from"
}

// Returns where the compass word that goes with a measure ends, if it has one.
fn end_of_side(tokens: [Token], measure_end: Size) -> Size? {
  var at = measure_end
  if tokens.get(at)?.kind is some(:aside) { at += 1 }
  at = skip_more_or_less(tokens, at)
  if text_at(tokens, at) == "due" { at += 1 }
  if is_compass_word(text_at(tokens, at)) { skip_abbreviation_dot(tokens, at + 1) } else { none }
}

fn skip_more_or_less(tokens: [Token], from: Size) -> Size {
  at = skip_comma(tokens, from)
  is_there = text_at(tokens, at) == "more" and text_at(tokens, at + 2) == "less"
  if is_there { skip_comma(tokens, at + 3) } else { from }
}

fn skip_comma(tokens: [Token], at: Size) -> Size {
  if text_at(tokens, at) == "," { at + 1 } else { at }
}

// The dot in "20 ft. road" is part of the measure, but the one in "640 ft. Lot 3" ends a sentence.
fn skip_abbreviation_dot(tokens: [Token], at: Size) -> Size {
  next = tokens.get(at + 1) else return at
  goes_on = next.kind is :aside
    or next.text == ","
    or (next.kind is :word and (not next.is_capitalized or is_compass_word(next.text)))

  if goes_on and is_abbreviation_dot(tokens, at) { at + 1 } else { at }
}

fn is_abbreviation_dot(tokens: [Token], at: Int) -> Bool {
  text_at(tokens, at) == "."
    and tokens.get(at - 1) is some(before)
    and before.kind is :word
    and before.text.size <= 3
}

fn is_compass_word(word: Str) -> Bool { compass_point(word.trim_suffix("erly")) is not none }

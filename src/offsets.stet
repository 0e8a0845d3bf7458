// An offset is a measure that says where something else is, as in "30 feet west of the canal".
// There are three tests for one, since a mistake costs something different in each place:
//
// - `is_plain` lets a clause be read as if the measure weren't there, so it's the strictest.
// - `is_to_one_side` keeps a measure from being the length, or from adding to it at a corner.
// - `follows_compass_word` keeps a reversal from turning the word before it.
//
// So "30 feet due west of the canal" is never the length, but beside one it's a second distance.
import ./asides
import ./dots
import ./numbers { is_amount_at }
import ./phrases { Phrase, distance_at, is_compass_word, text_at, unit_at }
import ./plane { Length }
import ./tokens { Token }

// As in "30 feet west of" or "30 feet from", with nothing else between.
pub fn is_plain(tokens: [Token], measure: Phrase<Length>) -> Bool {
  next = text_at(tokens, measure.end)
  next == "from" or (is_compass_word(next) and leads_to_place(tokens, measure.end + 1))
}

// As in "30 ft. due west of" or "30 feet north and 20 feet west of". It has to name a side.
pub fn is_to_one_side(tokens: [Token], measure: Phrase<Length>) -> Bool {
  var end = end_of_side(tokens, measure.end) else return false
  if text_at(tokens, end) == "and" and distance_at(tokens, end + 1) is some(second) {
    end = end_of_side(tokens, second.end) else return false
  }

  leads_to_place(tokens, end)
}

// As in "westerly 30 feet from" or "westerly about thirty (30) feet from", where `next` is what
// comes after the compass word. The number needn't be one that can be read.
pub fn follows_compass_word(tokens: [Token], next: Size) -> Bool {
  var at = next
  while is_amount_at(tokens, at)
      or text_at(tokens, at) is "a" | "about" | "approximately" | "distance" | "distant" | "of"
        | "-" {
    at = asides.skip_with_dots(tokens, at + 1)
  }

  unit_at(tokens, at) is not none
    and text_at(tokens, asides.skip_with_dots(tokens, at + 1)) == "from"
}

fn leads_to_place(tokens: [Token], at: Size) -> Bool { text_at(tokens, at) is "of" | "from" }

// Returns where words such as "west" or ", more or less, due west" end, if they start here.
pub fn end_of_side(tokens: [Token], from: Size) -> Size? {
  var at = asides.skip_one(tokens, dots.skip_within_sentence(tokens, from))
  at = skip_more_or_less(tokens, at)
  if text_at(tokens, at) == "due" { at += 1 }
  if not is_compass_word(text_at(tokens, at)) { return none }
  dots.skip_after_compass_word(tokens, at + 1)
}

fn skip_more_or_less(tokens: [Token], from: Size) -> Size {
  at = skip_comma(tokens, from)
  is_there = text_at(tokens, at) == "more" and text_at(tokens, at + 2) == "less"
  if is_there { skip_comma(tokens, at + 3) } else { from }
}

fn skip_comma(tokens: [Token], at: Size) -> Size {
  if text_at(tokens, at) == "," { at + 1 } else { at }
}

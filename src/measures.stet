// A measure is a number and a unit. It may be an edge's length, the size of something else, or how
// far away something is, and only the words around it can say which.
import ./asides
import ./dots
import ./offsets
import ./phrases { Phrase, bearing_at, distance_at, follows_article, is_compass_word, text_at }
import ./plane { Length }
import ./tokens { Token }

// This is the rule under "Lengths" in README.md. Doubt leads to a refusal on both sides of the
// "to", so an edge's own length has to pass more tests than a second one does.
pub fn is_plainly_length(tokens: [Token], measure: Phrase<Length>) -> Bool {
  could_be_length(tokens, measure)
    and not might_name_part_of_lot(tokens, measure.first)
    and not leads_to_noun(tokens, measure.end)
}

fn could_be_length(tokens: [Token], measure: Phrase<Length>) -> Bool {
  can_follow_length(tokens, dots.skip_within_sentence(tokens, measure.end))
    and not names_part_of_lot(tokens, measure.first)
    and not offsets.is_to_one_side(tokens, measure)
}

// Whether a clause is read as if this measure weren't there, since it's plainly an offset or the
// size of something, as in "a 20 foot road" or "20 feet wide".
pub fn is_passed_over(tokens: [Token], measure: Phrase<Length>) -> Bool {
  if says_to_go_on(text_at(tokens, measure.first - 1)) { return false }
  follows_article(tokens, measure.first)
    or text_at(tokens, measure.end) == "wide"
    or offsets.is_plain(tokens, measure)
}

// Whether the words about a corner have a measure that could be more of the edge. Those words move
// to another clause when the description is reversed, so nothing outside them has a say in this.
pub fn has_further_length(tokens: [Token]) -> Bool {
  var at: Size = 0, is_past_beginning = false
  while at < tokens.size and not is_plain_beginning(tokens, at) {
    if tokens[at].text == "beginning" { is_past_beginning = true }
    if not is_past_beginning
        and distance_at(tokens, at) is some(measure)
        and could_be_length(tokens, measure) {
      return true
    }

    if goes_on_at(tokens, at, stops_at_beginning: true) { return true }
    at = end_of_landmark(tokens, at) else bearing_at(tokens, at)?.end else (at + 1)
  }

  false
}

// Whether the words about a corner say that the edge goes on, even after a "beginning". No gap
// would show that a tie was cut short, so nothing excuses that at the end of one.
pub fn goes_on_anywhere(tokens: [Token]) -> Bool {
  for at in 0..tokens.size {
    if goes_on_at(tokens, at, stops_at_beginning: false) { return true }
  }

  false
}

// A plain "beginning" excuses every later measure, but an edge may go on past the "beginning of"
// something, such as a ditch.
fn is_plain_beginning(tokens: [Token], at: Size) -> Bool {
  tokens[at].text == "beginning" and text_at(tokens, asides.skip_one(tokens, at + 1)) != "of"
}

fn says_to_go_on(word: Str) -> Bool { word is "continuing" | "continues" | "continue" | "then" }

// Whether this word says to go on, with a measure before the next "to". It stops at the next word
// that says to go on, whose own turn will come.
fn goes_on_at(tokens: [Token], verb: Size, stops_at_beginning: Bool) -> Bool {
  if not says_to_go_on(tokens[verb].text) { return false }
  for at in verb + 1..tokens.size {
    word = tokens[at].text
    if word == "to" or says_to_go_on(word) { return false }
    if stops_at_beginning and is_plain_beginning(tokens, at) { return false }
    if distance_at(tokens, at) is not none { return true }
  }

  false
}

// Returns where words such as "bears N 40 E 30 feet" or "lies 30 feet north" end, if they start
// here. In "on the same bearing N 12 E 610 feet", the bearing is the edge's own.
fn end_of_landmark(tokens: [Token], verb: Size) -> Size? {
  if not phrases.places_landmark(tokens[verb].text) { return none }
  if text_at(tokens, verb - 1) is "a" | "the" | "said" | "same" { return none }
  if distance_at(tokens, verb + 1) is some(measure) {
    return offsets.end_of_side(tokens, measure.end)
  }

  var at = try (bearing_at(tokens, verb + 1)?.end else offsets.end_of_side(tokens, verb + 1))
  while text_at(tokens, at) is "." | "," | "at" | "a" | "distance" | "distant" | "of" | "about" {
    at += 1
  }

  distance_at(tokens, at)?.end
}

fn can_follow_length(tokens: [Token], at: Size) -> Bool {
  token = tokens.get(at) else return true
  token.kind is :mark | :aside | :blank_line
    or token.text == "due"
    or is_compass_word(token.text)
    or links_length(token.text)
    or (token.text == "in" and text_at(tokens, at + 1) is "a" | "an" | "the" | "all")
}

fn links_length(word: Str) -> Bool {
  word is "across" | "along" | "and" | "at" | "containing" | "farther" | "following"
    or word is "further" | "more" | "on" | "over" | "parallel" | "running" | "through"
    or word is "to" | "toward" | "with"
}

// Whether the measure that starts here is as in "the east 330 feet" or "the E. 330 feet".
fn names_part_of_lot(tokens: [Token], at: Size) -> Bool {
  point = dots.word_before(tokens, at)
  is_compass_word(text_at(tokens, point)) and text_at(tokens, point - 1) == "the"
}

// The same, but as in "said east 330 feet" or "the eastern 330 feet".
fn might_name_part_of_lot(tokens: [Token], at: Size) -> Bool {
  point = dots.word_before(tokens, at)
  is_compass_word(text_at(tokens, point).trim_suffix("ern"))
    and text_at(tokens, point - 1) is "the" | "said" | "its"
}

// Whether the measure that ends here is as in "20 FT. ROAD" or "20 foot-wide road".
fn leads_to_noun(tokens: [Token], end: Size) -> Bool {
  var at = dots.skip(tokens, end)
  if text_at(tokens, at) == "-" and tokens[at - 1].span.end == tokens[at].span.start { at += 1 }
  tokens.get(at)?.kind is some(:word) and not can_follow_length(tokens, at)
}

// Reads a call, which is the part of a clause that says which way an edge goes and how far. Where
// the words could mean two things, it reports a problem, since a guess would draw the wrong parcel.
part drift, names, turning

import ./asides
import ./course { Azimuth, Course, degree }
import ./dots
import ./measures { is_plainly_length }
import ./numbers { is_bare_number_next }
import ./offsets
import ./phrases {
  Phrase, angle_place, compass_point, compass_word_at, follows_article, is_compass_word,
  is_number_at, text_at,
}
import ./pieces { is_piece }
import ./plane { Length }
import ./refusals { Wording }
import ./tokens { Span, Token, closes_quotation, is_quoted, word_set }

// `turned_words` are the compass words that say which way the edge is walked, so a reversal turns
// them. The "north" of "the north line" isn't one.
pub data Call { course: Course, direction: Span, distance: Span, turned_words: List<Span> }

// The words about an edge, and those of them that were read.
data Edge { tokens: [Token], direction: Phrase<Azimuth>, length: Phrase<Length> }

fn Edge.text(self, at: Int) -> Str { text_at(@tokens, at) }

pub fn read(tokens: [Token]) -> Call {
  if tokens.any(token => token.text == "(") { fail Wording.open_parenthesis }
  if tokens.any(token => is_about_curve(token.text)) { fail Wording.curve }

  found = find_phrases(tokens)
  if found.has_stray_angle { fail Wording.unfinished_bearing }

  directions = if found.bearings.is_empty() { found.points } else { found.bearings }
  direction = directions.first() else fail Wording.no_direction
  if directions.size > 1 { fail Wording.two_directions }
  if found.bearings.is_empty() and found.has_stray_point { fail Wording.unfinished_bearing }
  azimuth = direction.value else fail Wording.bad_angle
  if has_minus_sign(tokens[direction.first..direction.end]) { fail Wording.negative_angle }

  // A measure that can't be the length still counts as a second distance.
  distance = found.distances.first_where(measure => is_plainly_length(tokens, measure))
    else fail Wording.no_distance
  if found.distances.size > 1 { fail Wording.two_distances }
  length = distance.value else fail Wording.bad_distance
  if is_piece(tokens, distance, direction.end) { fail Wording.bad_distance }

  edge = Edge { tokens, direction, length: distance }
  turned = edge.turned_words()
  if edge.has_second_direction(found.points, turned) { fail Wording.two_directions }

  Call {
    course: Course { azimuth, length },
    direction: span_of(tokens, direction),
    distance: span_of(tokens, distance),
    turned_words: compass_spans(tokens, turned),
  }
}

// The hyphen in "S -12 E" is a minus sign, but those in "S-12-30-E" and "S - 12 E" only join.
fn has_minus_sign(direction: [Token]) -> Bool {
  degrees = direction.find_where(token => token.kind is :number) else return false
  sign = direction[degrees - 1]
  sign.text == "-"
    and direction[degrees - 2].span.end < sign.span.start
    and sign.span.end == direction[degrees].span.start
}

pub fn is_about_curve(word: Str) -> Bool {
  word.starts_with("curv") or word is "arc" | "arcs" | "circular" | "radius"
}

fn is_rough(tokens: [Token], word: Phrase<Azimuth>) -> Bool {
  phrases.is_rough_point(tokens[word.end - 1].text)
}

// Whether the words after a call go on to another, as they do if a "thence" is misspelled. A
// landmark's bearing, as in "from which an oak bears N 12 E", isn't one.
pub fn has_another(tokens: [Token]) -> Bool {
  var at: Size = 0
  while at < tokens.size {
    bearing = phrases.bearing_at(tokens, at)
    is_landmark = phrases.places_landmark(text_at(tokens, at - 1))
    if not is_landmark and (bearing is not none or starts_plain_call(tokens, at)) { return true }
    at = bearing?.end else (at + 1)
  }

  false
}

// Whether words such as "West 300 feet" or "300 feet west" start here.
fn starts_plain_call(tokens: [Token], at: Size) -> Bool {
  if phrases.distance_at(tokens, at) is some(distance) {
    return compass_point(text_at(tokens, distance.end)) is not none
      and not measures.is_passed_over(tokens, distance)
      and text_at(tokens, distance.end + 1) != "and"
  }

  next = if text_at(tokens, at + 1) == "," { at + 2 } else { at + 1 }
  compass_point(tokens[at].text) is not none
    and not follows_article(tokens, at)
    and phrases.distance_at(tokens, next) is not none
}

// `points` are directions of one word, such as "due North".
data Found {
  bearings: List<Phrase<Azimuth>> = [],
  points: List<Phrase<Azimuth>> = [],
  distances: List<Phrase<Length>> = [],
  has_stray_angle: Bool = false,
  has_stray_point: Bool = false,
}

fn find_phrases(tokens: [Token]) -> Found {
  var found = Found {}, at: Size = 0
  while at < tokens.size {
    word = tokens[at].text
    if phrases.bearing_at(tokens, at) is some(bearing) {
      found.bearings.push(bearing)
      at = bearing.end
    } else if phrases.distance_at(tokens, at) is some(distance) {
      if not measures.is_passed_over(tokens, distance) { found.distances.push(distance) }
      at = distance.end
    } else {
      if compass_point(word) is some(azimuth) and is_lone_direction(tokens, at) {
        found.points.push(Phrase { first: at, end: at + 1, value: azimuth })
      } else if compass_point(word) is not none and not is_name_when_read(tokens, at) {
        found.has_stray_point = true
      }

      if marks_angle(tokens, at) { found.has_stray_angle = true }
      at += 1
    }
  }

  found
}

// "Degrees" always marks an angle, however its number is written, but "second" has other uses.
// "North by East" is an angle too.
fn marks_angle(tokens: [Token], at: Size) -> Bool {
  if closes_quotation(tokens, at) { return false }
  word = tokens[at].text
  if word == "by" {
    return compass_point(text_at(tokens, at - 1)) is not none
      and compass_point(text_at(tokens, at + 1)) is not none
  }

  word is "degrees" | "degree" | "degs" | "deg" | "°" | "minutes"
    or (angle_place(word) is not none and is_number_at(tokens, at - 1))
}

// Whether a compass word is a direction by itself. It isn't in "West Road", "Avenue E" or
// "south of the well", or in what's left of a mistyped bearing.
fn is_lone_direction(tokens: [Token], at: Size) -> Bool {
  can_precede_direction(tokens, at) and can_follow_direction(tokens, at + 1)
}

fn can_precede_direction(tokens: [Token], at: Size) -> Bool {
  if at == 0 { return true }
  before = tokens[at - 1]
  if before.text is "," | ":" | "due" | "running" | "continuing" { return true }
  unit = dots.word_before(tokens, at)
  if unit >= 1 and phrases.distance_at(tokens, unit - 1) is not none { return true }
  before.kind is :word
    and not before.is_capitalized
    and before.text != "of"
    and compass_point(before.text) is none
    and not follows_article(tokens, at)
    and not is_number_at(tokens, at - 2)
    and not is_label(tokens, at)
}

fn can_follow_direction(tokens: [Token], from: Size) -> Bool {
  at = if text_at(tokens, from) is "," | "." { from + 1 } else { from }
  if is_number_at(tokens, at) { return phrases.distance_at(tokens, at) is not none }
  at > from or at == tokens.size or asides.is_at(tokens, at) or is_linking_word(tokens[at].text)
}

fn is_linking_word(word: Str) -> Bool {
  word is "a" | "about" | "across" | "along" | "an" | "and" | "approximately" | "at" | "following"
    or word is "for" | "leaving" | "more" | "on" | "over" | "parallel" | "through" | "with"
}

fn span_of<T>(tokens: [Token], phrase: Phrase<T>) -> Span {
  Span { start: tokens[phrase.first].span.start, end: tokens[phrase.end - 1].span.end }
}

// A bearing, or a word in two halves, has a span for each of its compass words.
fn compass_spans(tokens: [Token], turned: [Phrase<Azimuth>]) -> List<Span> {
  var spans = List<Span>()
  for phrase in turned {
    for token in tokens[phrase.first..phrase.end] {
      if is_compass_word(token.text) { spans.push(token.span) }
    }
  }

  spans
}

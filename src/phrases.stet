// Recognizes a bearing or a distance at one place in a clause's tokens.
import ./course { Azimuth, QuadrantAngle, azimuth_of, degree }
import ./plane { Length }
import ./tokens { Token, closes_quotation, millionths }

// A phrase covers the tokens from `first` up to `end`. Its value is none if it has the right shape
// but an impossible number, as in "North 120 degrees East".
pub data Phrase<T> { first: Size, end: Size, value: T? }

// One of the unit is `times` feet divided by `per`.
pub table Unit | times: Int | per: Int {
  feet         | 1          | 1
  yards        | 3          | 1
  meters       | 1250       | 381
  rods         | 33         | 2
  chains       | 66         | 1
  links        | 33         | 50
  miles        | 5280       | 1
  inches       | 1          | 12
}

table unit_named(word: Str) -> Unit? {
  "feet" or "foot" or "ft" or "'"      => :feet
  "yards" or "yard" or "yds" or "yd"   => :yards
  "meters" or "meter" or "metres" or "metre" or "m" => :meters
  "rods" or "rod" or "poles" or "pole" or "perches" or "perch" => :rods
  "chains" or "chain" or "chs" or "ch" => :chains
  "links" or "link" or "lks"           => :links
  "miles" or "mile"                    => :miles
  "inches" or "inch" or "\""           => :inches
  else                                 => none
}

// The mark that closes a quotation, as in "Road 28", is never the mark for inches.
pub fn unit_at(tokens: [Token], at: Size) -> Unit? {
  unit = try unit_named(text_at(tokens, at))
  if closes_quotation(tokens, at) { none } else { unit }
}

pub table compass_point(word: Str) -> Azimuth? {
  "north" or "n"      => 0
  "northeast" or "ne" => 45 * degree
  "east" or "e"       => 90 * degree
  "southeast" or "se" => 135 * degree
  "south" or "s"      => 180 * degree
  "southwest" or "sw" => 225 * degree
  "west" or "w"       => 270 * degree
  "northwest" or "nw" => 315 * degree
  else                => none
}

// Reads a rough direction, such as "northerly" or "northward". "Seward" isn't one.
fn rough_point(word: Str) -> Azimuth? {
  for suffix in ["erly", "ward", "wards", "wardly"] {
    if word.strip_suffix(suffix) is some(point) and point.size > 2 { return compass_point(point) }
  }

  none
}

pub fn is_rough_point(word: Str) -> Bool { rough_point(word) is not none }

pub fn is_compass_word(word: Str) -> Bool {
  compass_point(word) is not none or is_rough_point(word)
}

// Reads a compass word, which may be in two halves, as in "north-easterly" or "N.E.".
pub fn compass_word_at(tokens: [Token], first: Size) -> Phrase<Azimuth>? {
  half = text_at(tokens, first)
  alone = try (compass_point(half) else rough_point(half))
  second = if text_at(tokens, first + 1) is "-" | "." { first + 2 } else { first + 1 }
  whole = "{half}{text_at(tokens, second)}"
  if half is "north" | "n" | "south" | "s"
      and is_compass_word(text_at(tokens, second))
      and (compass_point(whole) else rough_point(whole)) is some(value) {
    return Phrase { first, end: second + 1, value }
  }

  Phrase { first, end: first + 1, value: alone }
}

// The place in an angle that a mark names: degrees, minutes or seconds.
pub table angle_place(word: Str) -> Size? {
  "degrees" or "degree" or "degs" or "deg" or "d" or "°" => 0
  "minutes" or "minute" or "mins" or "min" or "'" => 1
  "seconds" or "second" or "secs" or "sec" or "\"" => 2
  else => none
}

// Whether a word can lead to a landmark's bearing, as in "an oak bears N 12 E".
pub fn places_landmark(word: Str) -> Bool { word is "bears" | "bearing" | "being" | "lies" }

// After one of these, words name a thing, as in "the north line" or "a 20 foot road".
pub fn follows_article(tokens: [Token], at: Size) -> Bool {
  text_at(tokens, at - 1) is "the" | "said" | "its" | "a" | "an"
}

const seconds_in_place = [3600, 60, 1]

// The text of a token, or "" before the first or after the last.
pub fn text_at(tokens: [Token], at: Int) -> Str {
  if 0 <= at < tokens.size { tokens[at].text } else { "" }
}

pub fn is_number_at(tokens: [Token], at: Int) -> Bool {
  0 <= at < tokens.size and tokens[at].kind is :number
}

// Passes over what may come between a bearing's parts, as in "N. 12-30 E" or "12 degrees and 30".
fn skip_within_bearing(tokens: [Token], from: Size) -> Size {
  var at = from
  while text_at(tokens, at) is "." | "," | "-" | "and" { at += 1 }
  at
}

// Reads a bearing such as "North 12 degrees 30 minutes East", "N12°30'E" or "N 12-30 E".
pub fn bearing_at(tokens: [Token], first: Size) -> Phrase<Azimuth>? {
  pole = text_at(tokens, first)
  if pole is not "north" | "n" | "south" | "s" { return none }

  var parts = List<AnglePart>(), at = skip_within_bearing(tokens, first + 1)
  while is_number_at(tokens, at) {
    named_place = angle_place(text_at(tokens, at + 1))
    next_place = if parts.last() is some(last) { last.place + 1 } else { 0 }
    parts.push(AnglePart { number: tokens[at].text, place: named_place else next_place })
    at = skip_within_bearing(tokens, if named_place is none { at + 1 } else { at + 2 })
  }

  side = text_at(tokens, at)
  if parts.is_empty() or side is not "east" | "e" | "west" | "w" { return none }

  is_north = pole is "north" | "n"
  is_east = side is "east" | "e"
  value = angle_of(parts).map(angle => azimuth_of(is_north, angle, is_east))
  Phrase { first, end: at + 1, value }
}

data AnglePart { number: Str, place: Size }

// The parts have to be in order, and only the last may have a fraction. In 12°.30', the dot could
// be a decimal point or a separator.
fn angle_of(parts: [AnglePart]) -> QuadrantAngle? {
  var angle = 0
  for index, part in parts {
    amount = try millionths(part.number)
    is_too_large = if part.place == 0 { amount > 90_000_000 } else { amount >= 60_000_000 }
    if is_too_large or part.place > 2 { return none }
    if index > 0 and part.number.starts_with(".") { return none }
    if index > 0 and part.place <= parts[index - 1].place { return none }
    if index < parts.size - 1 and part.number.has('.') { return none }
    angle += amount * seconds_in_place[part.place]
  }

  QuadrantAngle.of(angle)
}

// Reads a distance such as "640 feet" or "9.7 chains". It has to be more than nothing.
pub fn distance_at(tokens: [Token], first: Size) -> Phrase<Length>? {
  if not is_number_at(tokens, first) { return none }
  unit = try unit_at(tokens, first + 1)
  Phrase { first, end: first + 2, value: length_of(tokens[first].text, unit) }
}

fn length_of(number: Str, unit: Unit) -> Length? {
  length = try (try millionths(number)).mul_div(unit.times, unit.per, :half_even)
  if length == 0 { none } else { Length.of(length) }
}

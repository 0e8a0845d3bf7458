// The sentences that say what a plat comes to.
import ./course { bearing_text, direction_of }
import ./fixes { Fix }
import ./plane { Length, Point, feet_text, foot, nearest_int }
import ./plat { Plat }
import ./survey { Crossing }

const square_feet_per_acre = 43_560.0

pub fn acreage(plat: Plat) -> Text {
  name = name_of(plat, plat.reported_part())
  match plat.verdict() {
    :area(square_feet) => "{(square_feet / square_feet_per_acre).to_fixed(3)} acres ({nearest_int(square_feet).with_commas()} sq ft)"
    :unreadable(index, problem) if plat.tracts.size == 1 =>
      "No acreage: clause {index + 1} {problem.message}."
    :unreadable(index, problem) => "No acreage: in {name}, clause {index + 1} {problem.message}."
    :crosses(crossing) => "No acreage: {name} crosses itself, {crossing_text(plat, crossing)}."
    :too_few_edges if plat.tracts.size == 1 => "No acreage: an outline needs at least three edges."
    :too_few_edges => "No acreage: {name} needs at least three edges."
    :misses => "No acreage: {name} doesn't close."
  }
}

fn name_of(plat: Plat, part: Size) -> Text {
  if part > 0 { return "exception {part}" }
  if plat.tracts.size == 1 { "the outline" } else { "the parcel" }
}

fn crossing_text(plat: Plat, crossing: Crossing) -> Text {
  positions = plat.tracts[plat.reported_part()].edge_clauses
  first = positions[crossing.first] + 1
  if crossing.second == positions.size { return "since edge {first} runs through the gap" }
  "at edges {first} and {positions[crossing.second] + 1}"
}

pub fn closure(plat: Plat) -> Text {
  reported = plat.tracts[plat.reported_part()]
  outline = reported.outline
  tolerance = "{feet_text(plat.tolerance)} tolerance"
  if outline.edges.is_empty() { return "There are no edges yet to hold to the {tolerance}." }

  miss = miss_text(outline.miss, plat.tolerance, outline.closes)
  if outline.edges.size < reported.part.outline.size {
    return "The edges that can be read end {miss} from the start."
  }

  if outline.closes { return "Misses the start by {miss}, within the {tolerance}." }

  way_back = bearing_text(direction_of(outline.miss.negated()))
  "Misses the start by {miss}, over the {tolerance}. The way back is {way_back}."
}

// A refused clause stops the fixes, even where it's an earlier part that stops the acreage.
pub fn later_refusal(plat: Plat) -> Text? {
  if plat.verdict() is :unreadable(_, _) { return none }
  index = try plat.clauses.find_where(each => each.reading is :unreadable(_))
  "No fixes yet. {clause(plat, index)}"
}

// To a hundredth of a foot, or finer if that would put it on the wrong side of the tolerance.
fn miss_text(miss: Point, tolerance: Length, closes: Bool) -> Text {
  for unit in [foot / 100, foot / 1000, foot / 10_000, foot / 100_000] {
    rounded = nearest_int(miss.length() / F64(unit)) * unit
    if (rounded <= tolerance) == closes { return feet_text(rounded) }
  }

  feet_text(nearest_int(miss.length()))
}

pub fn fix(plat: Plat, suggested: Fix) -> Text {
  change = suggested.change
  was = on_one_line(change.span.of(plat.text))
  miss = miss_text(suggested.miss, plat.tolerance, true)
  warning = if suggested.still_crosses { ", but crosses itself" } else { "" }
  "Clause {change.clause + 1}: {was} → {on_one_line(change.phrase)} ({change.slip.label}; misses by {miss}{warning})"
}

fn on_one_line(phrase: Str) -> Text { phrase.words().list().join(" ") }

// Says how a clause was read. With none, the caret is before the first.
pub fn clause(plat: Plat, position: Size?) -> Text {
  index =
    position else return "The starting point. Each edge is a clause that begins with “thence”."
  match plat.clauses[index].reading {
    :call(call) => "Clause {index + 1}: {call.course.summary()}"
    :unreadable(problem) => "Clause {index + 1} {problem.message}."
  }
}

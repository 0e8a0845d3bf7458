// The sentences that say what a plat comes to.
import ./course { bearing_text, direction_of }
import ./fixes { Fix }
import ./plane { Length, Point, feet_text, foot, nearest_int }
import ./plat { Plat }

const square_feet_per_acre = 43_560.0

pub fn acreage(plat: Plat) -> Text {
  match plat.verdict() {
    :area(square_feet) => "{(square_feet / square_feet_per_acre).to_fixed(3)} acres ({nearest_int(square_feet).with_commas()} sq ft)"
    :unreadable(index, problem) => "No acreage: clause {index + 1} {problem.message}."
    :crosses(crossing) if crossing.second == plat.outline.edges.size => "No acreage: the outline crosses itself, since edge {crossing.first + 1} runs through the gap."
    :crosses(crossing) => "No acreage: the outline crosses itself, at edges {crossing.first + 1} and {crossing.second + 1}."
    :too_few_edges => "No acreage: an outline needs at least three edges."
    :misses => "No acreage: the outline doesn't close."
  }
}

pub fn closure(plat: Plat) -> Text {
  tolerance = "{feet_text(plat.tolerance)} tolerance"
  if plat.outline.edges.is_empty() { return "There are no edges yet to hold to the {tolerance}." }

  miss = miss_text(plat.outline.miss, plat.tolerance, plat.outline.closes)
  if not plat.is_complete() {
    return "The edges that can be read end {miss} from the start."
  }

  if plat.outline.closes { return "Misses the start by {miss}, within the {tolerance}." }

  way_back = bearing_text(direction_of(plat.outline.miss.negated()))
  "Misses the start by {miss}, over the {tolerance}. The way back is {way_back}."
}

// To a hundredth of a foot, or finer if that would put it on the wrong side of the tolerance.
fn miss_text(miss: Point, tolerance: Length, closes: Bool) -> Text {
  for unit in [foot / 100, foot / 1000, foot / 10_000, foot / 100_000] {
    rounded = nearest_int(miss.length() / F64(unit)) * unit
    if (rounded <= tolerance) == closes { return feet_text(rounded) }
  }

  feet_text(nearest_int(miss.length()))
}

pub fn fix(plat: Plat, suggested: Fix) -> Text {
  change = suggested.change
  was = on_one_line(change.span.of(plat.text))
  miss = miss_text(suggested.miss, plat.tolerance, true)
  warning = if suggested.still_crosses { ", but crosses itself" } else { "" }
  "Clause {change.clause + 1}: {was} → {on_one_line(change.phrase)} ({change.slip.label}; misses by {miss}{warning})"
}

fn on_one_line(phrase: Str) -> Text { phrase.words().list().join(" ") }

// Says how a clause was read. With none, the caret is before the first.
pub fn clause(plat: Plat, position: Size?) -> Text {
  index =
    position else return "The starting point. Each edge is a clause that begins with “thence”."
  match plat.clauses[index].reading {
    :call(call) => "Clause {index + 1}: {call.course.summary()}"
    :unreadable(problem) => "Clause {index + 1} {problem.message}."
  }
}

// The sentences that say what a plat comes to, and why a clause or a reversal is refused.
import ./course { bearing_text, direction_of }
import ./fixes { Fix, Offer, most_shown }
import ./plane { Length, Point, feet_text, foot, nearest_int }
import ./plat { Caret, Plat }
import ./refusals { NotReversed, Placement, Problem, Wording }
import ./strays { Stray }
import ./survey { Crossing }

const square_feet_per_acre = 43_560.0

pub type LineKind = acreage | no_acreage | closure | warning | refusal | offer | no_slip | fix

pub data Line { kind: LineKind, text: Text }

// The report that's under the text, on the screen.
pub fn lines(plat: Plat, offer: Offer) -> List<Line> {
  verdict = plat.verdict()
  var all: List<Line> = [
    Line { kind: if verdict is :area(_) { :acreage } else { :no_acreage }, text: acreage(plat) },
    Line { kind: :closure, text: closure(plat) },
  ]

  if not_taken_off(plat) is some(text) { all.push(Line { kind: :warning, text }) }

  if offer.slip_count > 0 {
    all.push(Line { kind: :offer, text: slips_found(offer.slip_count) })
  } else if later_refusal(plat) is some(text) {
    all.push(Line { kind: :refusal, text })
  } else if verdict is :misses {
    all.push(Line { kind: :no_slip, text: "No single slip was found that would explain the miss." })
  }

  if offer.fixes.any(each => each.change is :way_back(_)) {
    all.push(Line { kind: :offer, text: "Ctrl-F offers the way back as a last clause." })
  }

  for each in offer.fixes { all.push(Line { kind: :fix, text: "  {fix(plat, each)}" }) }
  all
}

fn slips_found(count: Size) -> Text {
  found = if count == most_shown {
    "{most_shown} or more slips"
  } else {
    count.with_noun("single slip", "single slips")
  }

  "Found {found} that would explain the miss. Ctrl-F chooses a fix."
}

pub fn acreage(plat: Plat) -> Text {
  name = name_of(plat, plat.reported_part())
  match plat.verdict() {
    :area(square_feet) => net_text(plat, square_feet)
    :unreadable(index, problem) if plat.tracts.size == 1 =>
      "No acreage: clause {index + 1} {problem_text(problem)}."
    :unreadable(index, problem) =>
      "No acreage: in {name}, clause {index + 1} {problem_text(problem)}."
    :crosses(crossing) => "No acreage: {name} crosses itself, {crossing_text(plat, crossing)}."
    :too_few_edges if plat.tracts.size == 1 => "No acreage: an outline needs at least three edges."
    :too_few_edges => "No acreage: {name} needs at least three edges."
    :misses => "No acreage: {name} doesn't close."
    :strays(stray) => "No acreage: {name} {stray_text(stray)}."
    :nothing_left => "No acreage: nothing is left of the parcel once its exceptions are taken off."
  }
}

fn net_text(plat: Plat, net: F64) -> Text {
  excepted = plat.excepted() else return area_text(net)
  "{area_text(net)}: {acres(plat.parcel().square_feet())} less {acres(excepted)} excepted"
}

fn area_text(square_feet: F64) -> Text {
  "{acres(square_feet)} acres ({nearest_int(square_feet).with_commas()} sq ft)"
}

fn acres(square_feet: F64) -> Text { (square_feet / square_feet_per_acre).to_fixed(3) }

// Any less would be written as 0 sq ft, and may only be rounding along an edge that's shared.
const least_stray = 0.005

fn stray_text(stray: Stray) -> Text {
  var reasons = List<Text>(), others = List<Size>()
  if stray.outside >= least_stray {
    reasons.push("has {fine_area_text(stray.outside)} outside the parcel")
  }

  for index, shared in stray.shared {
    if shared >= least_stray { others.push(index + 1) }
  }

  if not others.is_empty() {
    noun = if others.size == 1 { "exception" } else { "exceptions" }
    reasons.push("shares {fine_area_text(stray.shared.sum())} with {noun} {listed(others)}")
  }

  "{reasons.join(" and ")}, over the {fine_area_text(stray.allowance)} allowed"
}

// To a hundredth, since an allowance can be as small as 1 square foot.
fn fine_area_text(square_feet: F64) -> Text {
  figure = square_feet.to_fixed(2)
  point = figure.size - 3
  whole = figure[..point].to_int() else panic("every measurement fits in an Int")
  "{whole.with_commas()}{figure[point..].trim_suffix(".00")} sq ft"
}

// As in "1, 2 and 4".
fn listed(numbers: [Size]) -> Text {
  last = numbers[numbers.size - 1]
  if numbers.size == 1 { return "{last}" }
  "{numbers[..numbers.size - 1].map(number => "{number}").join(", ")} and {last}"
}

// Says whether an exception is taken off.
pub fn exception(plat: Plat, part: Size) -> Text {
  tract = plat.tracts[part]
  if not tract.part.has_clauses() {
    return "Exception {part} isn't taken off, since it has no clauses."
  }

  if plat.verdict() is not :area(_) {
    return "Exception {part} isn't taken off, since there's no acreage."
  }

  first = tract.part.outline[0].index
  edges = "edges {first + 1} to {first + tract.part.outline.size}"
  "Exception {part} is taken off: {area_text(tract.square_feet())}, within {edges}."
}

// Names the exceptions that have no clauses, if there are any.
fn not_taken_off(plat: Plat) -> Text? {
  var numbers = List<Size>()
  for part in 1..plat.tracts.size {
    if not plat.tracts[part].part.has_clauses() { numbers.push(part) }
  }

  match numbers.size {
    0 => none
    1 => exception(plat, numbers[0])
    else => "Exceptions {listed(numbers)} aren't taken off, since they have no clauses."
  }
}

fn name_of(plat: Plat, part: Size) -> Text {
  if part > 0 { return "exception {part}" }
  if plat.tracts.size == 1 { "the outline" } else { "the parcel" }
}

// A crossing is only reported once the part can be read, so each of its clauses has an edge.
fn crossing_text(plat: Plat, crossing: Crossing) -> Text {
  outline = plat.reported().part.outline
  first = outline[crossing.first].index + 1
  if crossing.second == outline.size { return "since edge {first} runs through the gap" }
  "at edges {first} and {outline[crossing.second].index + 1}"
}

pub fn closure(plat: Plat) -> Text {
  reported = plat.reported()
  outline = reported.outline
  tolerance = "{feet_text(plat.tolerance)} tolerance"
  if outline.edges.is_empty() { return "There are no edges yet to hold to the {tolerance}." }

  miss = miss_text(outline.miss, plat.tolerance, outline.closes)
  if outline.edges.size < reported.part.outline.size {
    return "The edges that can be read end {miss} from the start."
  }

  if outline.closes { return "Misses the start by {miss}, within the {tolerance}." }

  way_back = bearing_text(direction_of(outline.miss.negated()))
  "Misses the start by {miss}, over the {tolerance}. The way back is {way_back}."
}

// A refused clause stops the fixes, even where it's an earlier part that stops the acreage.
fn later_refusal(plat: Plat) -> Text? {
  if plat.verdict() is :unreadable(_, _) { return none }
  index = try plat.clauses.find_where(each => each.reading is :unreadable(_))
  "No fixes yet. {clause(plat, index)}"
}

// To a hundredth of a foot, or finer if that would put it on the wrong side of the tolerance.
fn miss_text(miss: Point, tolerance: Length, closes: Bool) -> Text {
  for unit in [foot / 100, foot / 1000, foot / 10_000, foot / 100_000] {
    rounded = nearest_int(miss.length() / F64(unit)) * unit
    if (rounded <= tolerance) == closes { return feet_text(rounded) }
  }

  feet_text(nearest_int(miss.length()))
}

pub fn fix(plat: Plat, suggested: Fix) -> Text {
  miss = miss_text(suggested.miss, plat.tolerance, true)
  warning = if suggested.still_crosses { ", but crosses itself" } else { "" }
  outcome = "misses by {miss}{warning}"
  match suggested.change {
    :slip(correction) => {
      (was, now) = (on_one_line(correction.span.of(plat.text)), on_one_line(correction.phrase))
      "Clause {correction.clause + 1}: {was} → {now} ({correction.slip.label}; {outcome})"
    }
    :way_back(back) =>
      "Add clause {back.new_clause + 1}: {back.course.words()} (the way back; {outcome})"
  }
}

fn on_one_line(phrase: Str) -> Text { phrase.words().list().join(" ") }

// Says how the words at the caret were read.
pub fn reading(plat: Plat, caret: Caret) -> Text {
  match caret {
    :clause(index) => clause(plat, index)
    :opening(0) => "The starting point. Each edge is a clause that begins with “thence”."
    :opening(part) => match plat.tracts[part].part.start {
      some(start) => "Exception {part} starts at the parcel's point of {start.name}."
      none => "Exception {part} needs “at the point of beginning” or “… of commencement”."
    }
  }
}

pub fn clause(plat: Plat, index: Size) -> Text {
  match plat.clauses[index].reading {
    :call(call) => "Clause {index + 1}: {call.course.summary()}{role_text(plat, index)}"
    :unreadable(problem) => "Clause {index + 1} {problem_text(problem)}."
  }
}

fn role_text(plat: Plat, index: Size) -> Text {
  part = plat.part_at(plat.clauses[index].span.start)
  match (part, plat.tracts[part].part.has_in_tie(index)) {
    (0, false) => ""
    (0, true) => " (tie)"
    (_, false) => " (exception {part})"
    (_, true) => " (tie to exception {part})"
  }
}

// What follows a refused clause's number.
fn problem_text(problem: Problem) -> Str {
  match problem {
    :wording(wording) => wording_text(wording)
    :placement(placement) => placement_text(placement)
  }
}

table wording_text(wording: Wording) -> Str {
  :no_direction       => "needs a direction, such as “North 12 degrees East” or “due North”"
  :no_distance        => "needs a distance, such as “640 feet”, before any “to …”"
  :unfinished_bearing => "has an unfinished bearing. Write it like “North 12 degrees East”"
  :bad_angle          => "has an impossible angle. The most is 90 degrees, with minutes and seconds under 60"
  :negative_angle     => "has an impossible angle. Its degrees can't have a minus sign"
  :bad_distance       => "needs one plain number for its distance, above 0 and up to 1,000,000 feet"
  :two_directions     => "has a second direction. Give it its own “thence”, or put it in parentheses"
  :two_distances      => "has a second distance. Give it its own “thence”, or put it in parentheses"
  :curve              => "follows a curve, and only straight edges can be drawn"
  :open_parenthesis   => "has a parenthesis that isn't closed"
}

table placement_text(placement: Placement) -> Str {
  :early_arrival  => "reaches the point of beginning, but more clauses follow. If it ends a tie, say “the true point of beginning”"
  :second_arrival => "is back at the point of beginning, but more clauses follow. There's only one parcel, and an exception starts with “excepting”"
  :no_start       => "has no start. Before it, say either “at the point of beginning” or “at the point of commencement”"
  :parted         => "and those after it may not be what's excepted. If they are, write “EXCEPTING the lane: Beginning …” as one sentence, with no “subject to”"
}

pub fn not_reversed(plat: Plat, refusal: NotReversed) -> Text {
  match refusal {
    :no_clauses => "There's nothing to reverse yet."
    :unreadable => "Every clause has to be readable before the description can be reversed."
    :misread => "Not reversed, since the moved words would run together. Check the punctuation."
    :unclosed(part) => "Not reversed, since {name_of(plat, part)} doesn't close. Close it first."
  }
}

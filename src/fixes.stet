// Finds single slips that would explain why an outline misses its start, and writes the way back as
// a last clause. Each change that's proposed is tried on the whole description, just as if the user
// had typed it.
import ./calls
import ./course { Course, direction_of }
import ./plane { Length, Point, foot, nearest_int }
import ./plat { Plat }
import ./segments { hair }
import ./slips { Guess, Slip }
import ./survey
import ./tokens { Span }
import ./tract

// Each is chosen by one digit.
pub const most_shown = 9

// Trying a change takes a survey of every outline, on every key. This many edges in all is
// enough to try a change to every direction and distance in 100 clauses.
const most_edges_tried = 20_000

// Puts `phrase` in place of the words at `span`. For the way back, `span` is empty and `clause` is
// the position that the new clause takes.
pub data Change { clause: Size, span: Span, phrase: Text, kind: Kind }

pub type Kind = slip(Slip) | way_back(Course)

pub fn Change.applied_to(self, text: Str) -> Text { slips.replaced(text, @span, @phrase) }

// `miss` and `still_crosses` are about the outline once the change is made.
pub data Fix { change: Change, miss: Point, still_crosses: Bool }

// `slip_count` includes a slip whose place in `fixes` went to the way back.
pub data Offer { fixes: List<Fix>, slip_count: Size }

// Returns the fixes for the part that's reported, with the way back last.
pub fn suggest(current: Plat) -> Offer {
  claim every fix in result.fixes { is_borne_out(fix, current) }
  claim if not current.is_complete()
      or current.tracts.get(current.reported_part())?.outline.closes == true {
    result.fixes.is_empty()
  }

  claim result.fixes.size <= 9
  claim every i, fix in result.fixes {
    if fix.change.kind is :way_back(_) {
      i == result.fixes.size - 1 and fix.change.span.start == fix.change.span.end
    }
  }

  var fixes = for_slips(current)
  slip_count = fixes.size
  if for_way_back(current) is some(fix) {
    fixes.truncate(most_shown - 1)
    fixes.push(fix)
  }

  Offer { fixes, slip_count }
}

// The clause's figures are rounded, so even the way back may leave too large a gap to be offered.
fn for_way_back(current: Plat) -> Fix? {
  claim if result is some(fix) {
    could_be_fixed(current)
      and is_borne_out(fix, current)
      and fix.change.span.start == fix.change.span.end
  }

  change = try propose_way_back(current)
  judge(change, current, plat.of(change.applied_to(current.text), current.tolerance))
}

// Returns the best slips, which are those that leave no crossing and the smallest gap.
fn for_slips(current: Plat) -> List<Fix> {
  claim every fix in result { is_borne_out(fix, current) }
  claim if not current.is_complete()
      or current.tracts.get(current.reported_part())?.outline.closes == true {
    result.is_empty()
  }

  claim result.size <= 9 and every fix in result { fix.change.kind is :slip(_) }

  var fixes = List<Fix>()
  for change in propose_slips(current) {
    invariant every fix in fixes { is_borne_out(fix, current) and fix.change.kind is :slip(_) }

    if fixes.count(fix => not fix.still_crosses) == most_shown { break }
    changed = plat.of(change.applied_to(current.text), current.tolerance)
    if judge(change, current, changed) is some(fix) { fixes.push(fix) }
  }

  best_of(fixes)
}

fn best_of(fixes: [Fix]) -> List<Fix> {
  claim result.size == min(fixes.size, 9) and every fix in result { fixes.has(fix) }

  var best = fixes.sorted_by(fix => fix.still_crosses)
  best.truncate(most_shown)
  best
}

// A fix is judged by its own outline alone, so it may leave an exception outside the parcel.
fn judge(change: Change, current: Plat, changed: Plat) -> Fix? {
  proved require every each in changed.tracts { tract.is_surveyed(each, changed.tolerance) }

  claim if result is some(fix) { fix.change == change and is_outcome(fix, current, changed) }

  if not changed.is_complete() or not has_same_ties(current, changed) { return none }
  outline = changed.tracts[current.reported_part()].outline
  if not outline.closes { return none }
  Fix { change, miss: outline.miss, still_crosses: outline.crossing is not none }
}

pub spec fn is_borne_out(fix: Fix, current: Plat) -> Bool {
  plat.of(fix.change.applied_to(current.text), current.tolerance) returns _
    and is_outcome(fix, current, plat.of(fix.change.applied_to(current.text), current.tolerance))
}

// The changed words can all be read, and have the same ties. The outline that was reported ends
// within the tolerance of its start, where the fix says.
spec fn is_outcome(fix: Fix, current: Plat, changed: Plat) -> Bool {
  changed.is_complete()
    and changed.tracts.size == current.tracts.size
    and (every i in 0..current.tracts.size { changed.tracts[i].tie == current.tracts[i].tie })
    and changed.tracts.get(current.reported_part()) is some(fixed)
    and tract.is_walk_of(fixed.outline.edges, fixed.part.outline)
    and tract.ends_near_start(fixed.outline.edges, changed.tolerance)
    and fix.miss == (fixed.outline.edges.last()?.to else Point {})
    and fix.still_crosses == (fixed.outline.crossing is not none)
}

// A new unit can change where a sentence ends, as "feet." does for "FT.", and so make a new tie or
// a new exception.
fn has_same_ties(current: Plat, changed: Plat) -> Bool {
  claim if result {
    changed.tracts.size == current.tracts.size
      and every i in 0..current.tracts.size { changed.tracts[i].tie == current.tracts[i].tie }
  }

  if changed.tracts.size != current.tracts.size { return false }
  for part, each in current.tracts {
    if changed.tracts[part].tie != each.tie { return false }
  }

  true
}

fn could_be_fixed(current: Plat) -> Bool {
  outline = current.tracts[current.reported_part()].outline
  current.is_complete() and not outline.closes and outline.edges.size >= 3
}

fn propose_way_back(current: Plat) -> Change? {
  if not could_be_fixed(current) { return none }
  reported = current.tracts[current.reported_part()]
  last = reported.part.outline.last() else panic("an outline that misses has clauses")
  if last.arrival is not none { return none }

  miss = reported.outline.miss
  length = try Length.of(hundredths(miss) * (foot / 100))
  back = Course { azimuth: direction_of(miss.negated()), length }
  says_true = reported.part.tie.last()?.arrival?.says_true == true
  name = if says_true { "the true point of beginning" } else { "the point of beginning" }

  at = last.sentence_end(current.text, current.reported_part() + 1 < current.tracts.size)
  space = if current.text.get(at) is some(next) and next.is_letter() { " " } else { "" }
  Change {
    clause: reported.first_edge_clause() + reported.part.outline.size,
    span: Span { start: at, end: at },
    phrase: "; thence {back.words()} to {name}{space}",
    kind: :way_back(back),
  }
}

// The length of a gap, to the nearest hundredth of a foot.
fn hundredths(miss: Point) -> Int { nearest_int(miss.length() / F64(foot / 100)) }

data Candidate { change: Change, slip: Slip, miss: Point }

// Gaps that agree to a hundredth of a foot are as good as each other, so the likelier slip wins.
fn Candidate.rank(self) -> (Int, Int) { (hundredths(@miss), Int(@slip)) }

fn propose_slips(current: Plat) -> List<Change> {
  claim every change in result { change.kind is :slip(_) }
  claim could_be_fixed(current) or result.is_empty()

  if not could_be_fixed(current) { return [] }
  reported = current.tracts[current.reported_part()]
  outline = reported.outline

  // This only saves time, so it errs toward trying a clause.
  reach = F64(current.tolerance + outline.edges.size + hair)
  var candidates = List<Candidate>()
  for index in reported.edge_clauses {
    :call(call) = current.clauses[index].reading else panic("every clause was readable")
    needed = call.course.step().minus(outline.miss)
    if could_turn_to(call.course, needed, reach) {
      guesses = slips.for_direction(call.direction.of(current.text))
      if best_guess(current, index, call.direction, guesses, needed) is some(best) {
        candidates.push(best)
      }
    }

    if could_stretch_to(call.course, needed, reach) {
      guesses = slips.for_distance(call.distance.of(current.text))
      if best_guess(current, index, call.distance, guesses, needed) is some(best) {
        candidates.push(best)
      }
    }
  }

  candidates.sort_by(candidate => candidate.rank())
  most_tried = max(most_edges_tried / outline.edges.size, most_shown)
  candidates.first_items(most_tried).map(candidate => copy candidate.change)
}

// A new direction can only help if the edge already has the length that's needed.
fn could_turn_to(course: Course, needed: Point, reach: F64) -> Bool {
  (needed.length() - F64(course.length)).abs() <= reach
}

// A new distance can only help if the edge already points along the step that's needed.
fn could_stretch_to(course: Course, needed: Point, reach: F64) -> Bool {
  line = segments.Segment {
    from: Point {},
    to: Course { ..course, length: plane.max_length }.step(),
  }

  F64(line.side(needed).abs()) / F64(plane.max_length) <= reach
}

// `needed` is the step that the clause would have to make for the outline to close exactly.
fn best_guess(
  current: Plat,
  clause: Size,
  span: Span,
  guesses: [Guess],
  needed: Point,
) -> Candidate? {
  claim if result is some(best) { best.change.kind is :slip(_) }

  walk = current.clauses[clause].walk
  (before, after) = (current.text[walk.start..span.start], current.text[span.end..walk.end])
  edge_count = current.tracts[current.reported_part()].outline.edges.size
  var closing = List<Candidate>()
  for guess in guesses {
    call = calls.read(tokens.split("{before}{guess.phrase}{after}")) catch _ { continue }
    miss = call.course.step().minus(needed)
    if survey.is_within(miss, current.tolerance, edge_count) {
      change = Change { clause, span, phrase: guess.phrase, kind: :slip(guess.slip) }
      closing.push(Candidate { change, slip: guess.slip, miss })
    }
  }

  closing.min_by(candidate => candidate.rank())
}

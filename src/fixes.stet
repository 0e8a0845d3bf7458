// Finds single slips that would explain why an outline misses its start. A quick search proposes
// them, and each is then tried on the whole description, just as if the user had typed it.
import ./calls
import ./course { Course }
import ./plane { Point, foot, nearest_int }
import ./plat { Plat }
import ./segments { hair }
import ./slips { Guess, Slip }
import ./survey
import ./tokens { Span }
import ./tract

// Each is chosen by one digit.
pub const most_shown = 9

// Trying a change takes a survey of every outline, on every key. This many edges in all is
// enough to try a change to every direction and distance in 100 clauses.
const most_edges_tried = 20_000

// Puts `phrase` in place of the words at `span`.
pub data Change { clause: Size, span: Span, phrase: Text, slip: Slip }

pub fn Change.applied_to(self, text: Str) -> Text { slips.replaced(text, @span, @phrase) }

// `miss` and `still_crosses` are about the outline once the change is made.
pub data Fix { change: Change, miss: Point, still_crosses: Bool }

// Returns the best fixes for the part that's reported, which are those that leave its outline with
// no crossing and the smallest gap.
pub fn suggest(current: Plat) -> List<Fix> {
  claim every fix in result { is_borne_out(fix, current) }
  claim if not current.is_complete()
      or current.tracts.get(current.reported_part())?.outline.closes == true {
    result.is_empty()
  }

  claim result.size <= 9

  var fixes = List<Fix>()
  for change in propose(current) {
    invariant every fix in fixes { is_borne_out(fix, current) }

    if fixes.count(fix => not fix.still_crosses) == most_shown { break }
    changed = plat.of(change.applied_to(current.text), current.tolerance)
    if judge(change, current, changed) is some(fix) { fixes.push(fix) }
  }

  best_of(fixes)
}

fn best_of(fixes: [Fix]) -> List<Fix> {
  claim result.size == min(fixes.size, 9) and every fix in result { fixes.has(fix) }

  var best = fixes.sorted_by(fix => fix.still_crosses)
  best.truncate(most_shown)
  best
}

// A fix is judged by its own outline alone, so it may leave an exception outside the parcel.
fn judge(change: Change, current: Plat, changed: Plat) -> Fix? {
  proved require every each in changed.tracts { tract.is_surveyed(each, changed.tolerance) }

  claim if result is some(fix) { fix.change == change and is_outcome(fix, current, changed) }

  if not changed.is_complete() or not has_same_ties(current, changed) { return none }
  outline = changed.tracts[current.reported_part()].outline
  if not outline.closes { return none }
  Fix { change, miss: outline.miss, still_crosses: outline.crossing is not none }
}

spec fn is_borne_out(fix: Fix, current: Plat) -> Bool {
  plat.of(fix.change.applied_to(current.text), current.tolerance) returns _
    and is_outcome(fix, current, plat.of(fix.change.applied_to(current.text), current.tolerance))
}

// The changed words can all be read, and have the same ties. The outline that was reported ends
// within the tolerance of its start, where the fix says.
spec fn is_outcome(fix: Fix, current: Plat, changed: Plat) -> Bool {
  changed.is_complete()
    and changed.tracts.size == current.tracts.size
    and (every i in 0..current.tracts.size { changed.tracts[i].tie == current.tracts[i].tie })
    and changed.tracts.get(current.reported_part()) is some(fixed)
    and tract.is_walk_of(fixed.outline.edges, fixed.part.outline)
    and tract.ends_near_start(fixed.outline.edges, changed.tolerance)
    and fix.miss == (fixed.outline.edges.last()?.to else Point {})
    and fix.still_crosses == (fixed.outline.crossing is not none)
}

// A new unit can change where a sentence ends, as "feet." does for "FT.", and so make a new tie or
// a new exception.
fn has_same_ties(current: Plat, changed: Plat) -> Bool {
  claim if result {
    changed.tracts.size == current.tracts.size
      and every i in 0..current.tracts.size { changed.tracts[i].tie == current.tracts[i].tie }
  }

  if changed.tracts.size != current.tracts.size { return false }
  for part, each in current.tracts {
    if changed.tracts[part].tie != each.tie { return false }
  }

  true
}

data Candidate { change: Change, miss: Point }

// Gaps that agree to a hundredth of a foot are as good as each other, so the likelier slip wins.
fn Candidate.rank(self) -> (Int, Int) {
  (nearest_int(@miss.length() / F64(foot / 100)), Int(@change.slip))
}

fn propose(current: Plat) -> List<Change> {
  reported = current.tracts[current.reported_part()]
  outline = reported.outline
  if not current.is_complete() or outline.closes or outline.edges.size < 3 { return [] }

  // This only saves time, so it errs toward trying a clause.
  reach = F64(current.tolerance + outline.edges.size + hair)
  var candidates = List<Candidate>()
  for index in reported.edge_clauses {
    :call(call) = current.clauses[index].reading else panic("every clause was readable")
    needed = call.course.step().minus(outline.miss)
    if could_turn_to(call.course, needed, reach) {
      guesses = slips.for_direction(call.direction.of(current.text))
      if best_guess(current, index, call.direction, guesses, needed) is some(best) {
        candidates.push(best)
      }
    }

    if could_stretch_to(call.course, needed, reach) {
      guesses = slips.for_distance(call.distance.of(current.text))
      if best_guess(current, index, call.distance, guesses, needed) is some(best) {
        candidates.push(best)
      }
    }
  }

  candidates.sort_by(candidate => candidate.rank())
  most_tried = max(most_edges_tried / outline.edges.size, most_shown)
  candidates.first_items(most_tried).map(candidate => copy candidate.change)
}

// A new direction can only help if the edge already has the length that's needed.
fn could_turn_to(course: Course, needed: Point, reach: F64) -> Bool {
  (needed.length() - F64(course.length)).abs() <= reach
}

// A new distance can only help if the edge already points along the step that's needed.
fn could_stretch_to(course: Course, needed: Point, reach: F64) -> Bool {
  line = segments.Segment {
    from: Point {},
    to: Course { ..course, length: plane.max_length }.step(),
  }

  F64(line.side(needed).abs()) / F64(plane.max_length) <= reach
}

// `needed` is the step that the clause would have to make for the outline to close exactly.
fn best_guess(
  current: Plat,
  clause: Size,
  span: Span,
  guesses: [Guess],
  needed: Point,
) -> Candidate? {
  walk = current.clauses[clause].walk
  (before, after) = (current.text[walk.start..span.start], current.text[span.end..walk.end])
  edge_count = current.tracts[current.reported_part()].outline.edges.size
  var closing = List<Candidate>()
  for guess in guesses {
    call = calls.read(tokens.split("{before}{guess.phrase}{after}")) catch _ { continue }
    miss = call.course.step().minus(needed)
    if survey.is_within(miss, current.tolerance, edge_count) {
      change = Change { clause, span, phrase: guess.phrase, slip: guess.slip }
      closing.push(Candidate { change, miss })
    }
  }

  closing.min_by(candidate => candidate.rank())
}

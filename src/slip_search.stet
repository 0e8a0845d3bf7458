// Searches the outline that's reported for single slips that would explain its miss. It only reads
// the changed clause again, so what it proposes still has to be tried on the whole description.
import ./calls
import ./clauses { Clause }
import ./course { Course }
import ./plane { Point, max_length }
import ./plat { Plat }
import ./segments { Segment, hair }
import ./slips { Guess, Slip }
import ./survey
import ./tokens { Span }

// Trying a change takes a survey of every outline, on every key. This many edges in all is
// enough to try a change to every direction and distance in 100 clauses.
const most_edges_tried = 20_000

// Undoes a slip, by putting `phrase` in place of the words at `span`.
pub data Correction { slip: Slip, clause: Size, span: Span, phrase: Text }

data Candidate { correction: Correction, miss: Point }

// Gaps that agree to a hundredth of a foot are as good as each other, so the likelier slip wins.
fn Candidate.rank(self) -> (Int, Int) { (@miss.hundredths(), Int(@correction.slip)) }

// Returns the best first. However long the outline is, there's time to try as many as are `wanted`.
pub fn propose(current: Plat, wanted: Size) -> List<Correction> {
  reported = current.reported()
  outline = reported.outline

  // This only saves time, so it errs toward trying a clause.
  reach = F64(current.tolerance + outline.edges.size + hair)
  var candidates = List<Candidate>()
  for clause in reported.part.outline {
    :call(call) = clause.reading else panic("every clause was readable")
    needed = call.course.step().minus(outline.miss)
    if could_turn_to(call.course, needed, reach) {
      guesses = slips.for_direction(call.direction.of(current.text))
      if best_guess(current, clause, call.direction, guesses, needed) is some(best) {
        candidates.push(best)
      }
    }

    if could_stretch_to(call.course, needed, reach) {
      guesses = slips.for_distance(call.distance.of(current.text))
      if best_guess(current, clause, call.distance, guesses, needed) is some(best) {
        candidates.push(best)
      }
    }
  }

  candidates.sort_by(candidate => candidate.rank())
  most_tried = max(most_edges_tried / outline.edges.size, wanted)
  candidates.first_items(most_tried).map(candidate => copy candidate.correction)
}

// A new direction can only help if the edge already has the length that's needed.
fn could_turn_to(course: Course, needed: Point, reach: F64) -> Bool {
  (needed.length() - F64(course.length)).abs() <= reach
}

// A new distance can only help if the edge already points along the step that's needed.
fn could_stretch_to(course: Course, needed: Point, reach: F64) -> Bool {
  line = Segment { from: Point {}, to: Course { ..course, length: max_length }.step() }

  F64(line.side(needed).abs()) / F64(max_length) <= reach
}

// `needed` is the step that the clause would have to make for the outline to close exactly.
fn best_guess(
  current: Plat,
  clause: Clause,
  span: Span,
  guesses: [Guess],
  needed: Point,
) -> Candidate? {
  walk = clause.walk
  (before, after) = (current.text[walk.start..span.start], current.text[span.end..walk.end])
  edge_count = current.reported().outline.edges.size
  var closing = List<Candidate>()
  for guess in guesses {
    call = calls.read(tokens.split("{before}{guess.phrase}{after}")) catch _ { continue }
    miss = call.course.step().minus(needed)
    if survey.is_within(miss, current.tolerance, edge_count) {
      correction = Correction { slip: guess.slip, clause: clause.index, span, phrase: guess.phrase }
      closing.push(Candidate { correction, miss })
    }
  }

  closing.min_by(candidate => candidate.rank())
}

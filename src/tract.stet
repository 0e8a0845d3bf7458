// A tract is one part of a description, laid out on the ground. The parcel's point of beginning is
// at (0, 0).
import ./clauses { Clause }
import ./parts { Part }
import ./plane { Length, Point }
import ./segments { Segment }
import ./survey { Survey }

// `tie` is measured from `origin`, and `outline` from `start`, where the tie ends. Both leave out a
// clause that can't be read, so that the rest stays in sight while that one is typed.
pub data Tract { part: Part, origin: Point, tie: List<Segment>, start: Point, outline: Survey }

// The line that a clause draws, where it lies on the ground.
pub data Line { clause: Size, segment: Segment }

pub fn Tract.tie_lines(self) -> List<Line> { lines_of(@part.tie, @tie, @origin) }

pub fn Tract.edge_lines(self) -> List<Line> { lines_of(@part.outline, @outline.edges, @start) }

// `walked` has a segment for each of these clauses that can be read.
fn lines_of(found: [Clause], walked: [Segment], from: Point) -> List<Line> {
  var lines = List<Line>()
  for clause in found {
    if clause.reading is :unreadable(_) { continue }
    lines.push(Line { clause: clause.index, segment: walked[lines.size].moved(from) })
  }

  lines
}

// An exception with no clauses takes up no ground. Any other part has to have an area.
pub fn Tract.square_feet(self) -> F64 {
  if not @part.has_clauses() { return 0.0 }
  @outline.square_feet else panic("only an outline that has an area is measured")
}

// The line from where the outline ends back to its start, where it lies on the ground.
pub fn Tract.gap(self) -> Segment { Segment { from: @start.plus(@outline.miss), to: @start } }

// The outline's edges where they lie on the ground, and then its gap.
pub fn Tract.ring(self) -> List<Segment> {
  @outline.edges.map(edge => edge.moved(@start)) + [@gap()]
}

pub fn lay_out(found: [Part], tolerance: Length) -> List<Tract> {
  require found.size >= 1

  claim result.size == found.size
  claim every i in 0..found.size {
    result[i].part == found[i] and is_surveyed(result[i], tolerance)
  }

  commencement = end_of(survey.walk(steps_of(found[0].tie))).negated()
  var tracts = List<Tract>()
  for part in found {
    origin = if part.start is some(:commencement) { commencement } else { Point {} }
    tracts.push(of(part, origin, tolerance))
  }

  tracts
}

fn of(part: Part, origin: Point, tolerance: Length) -> Tract {
  claim result.part == part and is_surveyed(result, tolerance)

  tie = survey.walk(steps_of(part.tie))
  Tract {
    part,
    origin,
    tie,
    start: origin.plus(end_of(tie)),
    outline: survey.of(steps_of(part.outline), tolerance),
  }
}

// The outline's edges, gap and area come from its own clauses, and the tie has no say in them.
pub spec fn is_surveyed(tract: Tract, tolerance: Length) -> Bool {
  survey.of(steps_of(tract.part.outline), tolerance) returns _
    and identical(tract.outline, survey.of(steps_of(tract.part.outline), tolerance))
    and (not tract.part.is_readable() or is_walk_of(tract.outline.edges, tract.part.outline))
    and tract.outline.miss == (tract.outline.edges.last()?.to else Point {})
    and tract.outline.closes == ends_near_start(tract.outline.edges, tolerance)
}

// Every clause can be read, and its edge makes its step from where the one before it ended.
pub spec fn is_walk_of(edges: [Segment], found: [Clause]) -> Bool {
  edges.size == found.size and every i in 0..found.size {
    found[i].course() is some(course)
      and edges[i].from == (if i == 0 { Point {} } else { edges[i - 1].to })
      and edges[i].to.east == edges[i].from.east + course.step().east
      and edges[i].to.north == edges[i].from.north + course.step().north
  }
}

// A millionth of a foot for each edge is allowed for rounding.
pub spec fn ends_near_start(edges: [Segment], tolerance: Length) -> Bool {
  survey.is_near_start(edges.last()?.to else Point {}, tolerance + edges.size)
}

// The outline ends at its start, by its figures or by its words. One with no clauses never leaves.
pub spec fn comes_back(tract: Tract, tolerance: Length) -> Bool {
  last = tract.part.outline.last() else return true
  ends_near_start(tract.outline.edges, tolerance) or last.arrival is not none
}

fn end_of(lines: [Segment]) -> Point { lines.last()?.to else Point {} }

// Returns the step that each clause makes, leaving out those that can't be read.
fn steps_of(found: [Clause]) -> List<Point> {
  claim (result.size == found.size) == found.all(clause => clause.reading is :call(_))
  claim if result.size == found.size {
    every i in 0..found.size {
      found[i].course() is some(course) and result[i] == course.step()
    }
  }

  var steps = List<Point>()
  for index, clause in found {
    invariant if steps.size == index {
      every i in 0..index {
        found[i].course() is some(course) and steps[i] == course.step()
      }
    }

    if clause.course() is some(course) { steps.push(course.step()) }
  }

  steps
}

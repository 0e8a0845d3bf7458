// A plat is all that's worked out from a description: its clauses, its outline and its acreage.
import ./calls { Problem }
import ./clauses { Clause }
import ./plane { Length, Point }
import ./segments { Segment }
import ./survey { Crossing, Survey }

// The outline leaves out a clause that can't be read, so that the rest stays in sight while that
// one is typed. `edge_clauses` has the position of each edge's clause.
pub data Plat {
  text: Text,
  tolerance: Length,
  clauses: List<Clause>,
  edge_clauses: List<Size>,
  outline: Survey,
}

// The area in square feet, or why there's none.
pub type Verdict =
  | area(F64)
  | unreadable(clause: Size, Problem)
  | crosses(Crossing)
  | too_few_edges
  | misses

pub fn of(text: Str, tolerance: Length) -> Plat {
  claim result.text == text and result.tolerance == tolerance
  claim result.clauses == clauses.read(text)
  claim identical(result.outline, survey.of(steps_of(result.clauses).1, tolerance))
  claim result.is_complete() == result.clauses.all(clause => clause.reading is :call(_))

  found = clauses.read(text)
  (edge_clauses, steps) = steps_of(found)
  Plat { text, tolerance, clauses: found, edge_clauses, outline: survey.of(steps, tolerance) }
}

// Returns the positions of the clauses that can be read, and the step that each makes.
fn steps_of(found: [Clause]) -> (List<Size>, List<Point>) {
  claim result.0.size == result.1.size
  claim (result.1.size == found.size) == found.all(clause => clause.reading is :call(_))
  claim if result.1.size == found.size {
    every i in 0..found.size {
      found[i].course() is some(course) and result.1[i] == course.step()
    }
  }

  var edge_clauses = List<Size>(), steps = List<Point>()
  for index, clause in found {
    invariant if steps.size == index {
      every i in 0..index {
        found[i].course() is some(course) and steps[i] == course.step()
      }
    }

    if clause.course() is some(course) {
      edge_clauses.push(index)
      steps.push(course.step())
    }
  }

  (edge_clauses, steps)
}

pub fn Plat.verdict(self) -> Verdict {
  claim (result is :area(_))
    == (@clauses.all(clause => clause.reading is :call(_)) and @outline.square_feet is not none)
  claim if result is :area(square_feet) {
    @outline.square_feet is some(surveyed) and identical(square_feet, surveyed)
  }

  for index, clause in @clauses {
    if clause.reading is :unreadable(problem) { return :unreadable(index, problem) }
  }

  if @outline.square_feet is some(square_feet) { return :area(square_feet) }
  if @outline.crossing is some(crossing) { return :crosses(crossing) }
  if @outline.edges.size < 3 { :too_few_edges } else { :misses }
}

// An acreage is that of the outline that the words describe, and only if that outline closes.
pub proof fn area_is_the_outlines(text: Str, tolerance: Length) {
  claim if of(text, tolerance) returns made and made.verdict() is :area(square_feet) {
    made.clauses == clauses.read(text)
      and made.clauses.size >= 3
      and is_walk_of(made.outline.edges, made.clauses)
      and ends_near_start(made.outline.edges, tolerance)
      and survey.is_area_of(made.outline.edges, square_feet)
  }
}

// Every clause can be read, and its edge makes its step from where the one before it ended.
pub spec fn is_walk_of(edges: [Segment], found: [Clause]) -> Bool {
  edges.size == found.size and every i in 0..found.size {
    found[i].course() is some(course)
      and edges[i].from == (if i == 0 { Point {} } else { edges[i - 1].to })
      and edges[i].to.east == edges[i].from.east + course.step().east
      and edges[i].to.north == edges[i].from.north + course.step().north
  }
}

// A millionth of a foot for each edge is allowed for rounding.
pub spec fn ends_near_start(edges: [Segment], tolerance: Length) -> Bool {
  survey.is_near_start(edges.last()?.to else Point {}, tolerance + edges.size)
}

// Whether every clause can be read.
pub fn Plat.is_complete(self) -> Bool { @edge_clauses.size == @clauses.size }

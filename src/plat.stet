// A plat is all that's worked out from a description: its clauses, its outline and its acreage.
import ./calls { Problem }
import ./clauses { Clause }
import ./plane { Length, Point }
import ./survey { Crossing, Survey }

// The outline leaves out a clause that can't be read, so that the rest stays in sight while that
// one is typed. `edge_clauses` has the position of each edge's clause.
pub data Plat {
  text: Text,
  tolerance: Length,
  clauses: List<Clause>,
  edge_clauses: List<Size>,
  outline: Survey,
}

// The area in square feet, or why there's none.
pub type Verdict =
  | area(F64)
  | unreadable(clause: Size, Problem)
  | crosses(Crossing)
  | too_few_edges
  | misses

pub fn of(text: Str, tolerance: Length) -> Plat {
  found = clauses.read(text)
  var edge_clauses = List<Size>(), steps = List<Point>()
  for index, clause in found {
    if clause.course() is some(course) {
      edge_clauses.push(index)
      steps.push(course.step())
    }
  }

  Plat { text, tolerance, clauses: found, edge_clauses, outline: survey.of(steps, tolerance) }
}

pub fn Plat.verdict(self) -> Verdict {
  for index, clause in @clauses {
    if clause.reading is :unreadable(problem) { return :unreadable(index, problem) }
  }

  if @outline.square_feet is some(square_feet) { return :area(square_feet) }
  if @outline.crossing is some(crossing) { return :crosses(crossing) }
  if @outline.edges.size < 3 { :too_few_edges } else { :misses }
}

// Whether every clause can be read.
pub fn Plat.is_complete(self) -> Bool { @edge_clauses.size == @clauses.size }

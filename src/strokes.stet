// The lines that a sketch draws, which are one for each clause that can be read.
import ./plane { Point }
import ./plat { Plat }
import ./segments { Segment }

pub type Role = tie | parcel | exception

// `line` is where it lies on the ground. Its label goes on the outside of its outline.
pub data Stroke {
  clause: Size,
  role: Role,
  line: Segment,
  is_crossing: Bool = false,
  is_labeled_on_left: Bool = true,
}

pub fn of(plat: Plat) -> List<Stroke> {
  var strokes = List<Stroke>()
  for part, tract in plat.tracts {
    outline = tract.outline
    is_clockwise = outline.edges.sum(edge => F64(edge.side(Point {}))) <= 0.0
    for index, line in tract.edge_lines() {
      strokes.push(Stroke {
        clause: line.clause,
        role: if part == 0 { :parcel } else { :exception },
        line: line.segment,
        is_crossing: outline.crossing is some(pair)
          and (index == pair.first or index == pair.second),
        is_labeled_on_left: is_clockwise,
      })
    }

    for line in tract.tie_lines() {
      strokes.push(Stroke { clause: line.clause, role: :tie, line: line.segment })
    }
  }

  strokes
}

// Measures the ground that two outlines share.
//
// A line from south to north cuts each outline in stretches. Two stretches a..b and c..d share
// (|a - d| + |b - c| - |a - c| - |b - d|) / 2, and a stretch's two ends are on edges that run
// opposite ways. So the shared area is half the total of the areas between each edge of one outline
// and each of the other, with a sign for whether they run the same way. Nothing here decides
// whether a corner is inside, so outlines that touch or run along each other aren't a special case.
import ./plane { foot }
import ./segments { Segment }

// Each ring has to end exactly where it starts, and may go round either way.
pub fn square_feet(one: [Segment], other: [Segment]) -> F64 {
  var doubled = 0.0
  for edge in one {
    for other_edge in other {
      west = max(west_end(edge), west_end(other_edge))
      east = min(east_end(edge), east_end(other_edge))
      if west >= east { continue }

      between = F64(east - west) * mean_distance(
        north_at(edge, west) - north_at(other_edge, west),
        north_at(edge, east) - north_at(other_edge, east),
      )

      doubled += if runs_east(edge) == runs_east(other_edge) { -between } else { between }
    }
  }

  doubled.abs() / F64(2 * foot * foot)
}

fn west_end(edge: Segment) -> Int { min(edge.from.east, edge.to.east) }

fn east_end(edge: Segment) -> Int { max(edge.from.east, edge.to.east) }

fn runs_east(edge: Segment) -> Bool { edge.from.east < edge.to.east }

fn north_at(edge: Segment, east: Int) -> F64 {
  share = F64(east - edge.from.east) / F64(edge.to.east - edge.from.east)
  F64(edge.from.north) + share * F64(edge.to.north - edge.from.north)
}

// How far apart two lines are on average, given how far one is north of the other at each end.
fn mean_distance(west: F64, east: F64) -> F64 {
  if west * east >= 0.0 { return (west + east).abs() / 2.0 }

  // They cross, and make two triangles.
  (west * west + east * east) / (west - east).abs() / 2.0
}

// Walks an outline, and decides whether it encloses an area.
import ./plane { Length, Point, foot }
import ./segments { Segment, hair }

// Two edges that meet where they shouldn't, by their positions. A `second` that's past the last
// edge stands for the gap, from where that edge ends to the start.
pub data Crossing { first: Size, second: Size }

// The walk starts at (0, 0) and ends at `miss`.
pub data Survey {
  edges: List<Segment>,
  miss: Point,
  closes: Bool,
  crossing: Crossing?,
  square_feet: F64?,
}

pub fn of(steps: [Point], tolerance: Length) -> Survey {
  edges = walk(steps)
  miss = edges.last()?.to else Point {}
  closes = is_within(miss, tolerance, edges.size)
  crossing =
    find_crossing(edges, tolerance) else (if closes { find_in_gap(edges, miss) } else { none })
  has_area = edges.size >= 3 and closes and crossing is none
  Survey { edges, miss, closes, crossing, square_feet: if has_area { area(edges) } else { none } }
}

fn walk(steps: [Point]) -> List<Segment> {
  var edges = List<Segment>(), here = Point {}
  for step in steps {
    edges.push(Segment { from: here, to: here.plus(step) })
    here = here.plus(step)
  }

  edges
}

// Each step was rounded by less than a millionth of a foot. That much is allowed for each, or an
// outline that closes perfectly could fail a tolerance of 0.
pub fn is_within(miss: Point, tolerance: Length, edge_count: Size) -> Bool {
  allowed = i128(tolerance) + edge_count
  i128(miss.east) * miss.east + i128(miss.north) * miss.north <= allowed * allowed
}

fn find_crossing(edges: [Segment], tolerance: Length) -> Crossing? {
  for second in 1..edges.size {
    for first in 0..second {
      if clash(edges, first, second, tolerance) { return Crossing { first, second } }
    }
  }

  none
}

// Neighbors share a corner, and so should the first edge and the last. No other two may meet.
fn clash(edges: [Segment], first: Size, second: Size, tolerance: Length) -> Bool {
  require first < second < edges.size

  if second == first + 1 {
    edges[first].is_retraced_by(edges[second])
  } else if first == 0 and second == edges.size - 1 {
    ends_clash(edges[first], edges[second], tolerance)
  } else {
    edges[first].meets(edges[second])
  }
}

// A last edge that overshoots the start often nicks the first. Within the tolerance of both ends,
// that's part of the miss and not a crossing.
fn ends_clash(first: Segment, last: Segment, tolerance: Length) -> Bool {
  if last.is_retraced_by(first) { return true }

  // An edge that only reaches the other may have been rounded to its far side.
  if not first.crosses(last) or first.touches(last.to) or last.touches(first.from) { return false }
  max(first.distance_to_crossing(last), last.reversed().distance_to_crossing(first))
    > F64(tolerance + hair)
}

// The area is measured as if a straight line closed the gap, so no edge may pass through that line.
fn find_in_gap(edges: [Segment], miss: Point) -> Crossing? {
  gap = Segment { from: miss, to: Point {} }
  for first in 1..edges.size - 1 {
    if edges[first].meets(gap) { return Crossing { first, second: edges.size } }
  }

  none
}

// Adds up the triangles between the start and each edge.
fn area(edges: [Segment]) -> F64 {
  var doubled: i128 = 0
  for edge in edges { doubled += edge.side(Point {}) }
  F64(doubled.abs()) / F64(2 * foot * foot)
}

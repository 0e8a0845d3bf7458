// Walks an outline, and decides whether it encloses an area.
part crossing_proofs

import ./plane { Length, Point, foot }
import ./segments { Segment, hair }

// Two edges that meet where they shouldn't, by their positions. A `second` that's past the last
// edge stands for the gap, from where that edge ends to the start.
pub data Crossing { first: Size, second: Size }

// The walk starts at (0, 0) and ends at `miss`.
pub data Survey {
  edges: List<Segment>,
  miss: Point,
  closes: Bool,
  crossing: Crossing?,
  square_feet: F64?,
}

pub fn of(steps: [Point], tolerance: Length) -> Survey {
  claim follows(result.edges, steps)
  claim result.miss.east == steps.sum(step => step.east)
  claim result.miss.north == steps.sum(step => step.north)
  claim result.closes == is_near_start(result.miss, tolerance + steps.size)

  // An outline has an area exactly when it closes and no two edges clash.
  claim (result.square_feet is not none)
    == (steps.size >= 3
      and result.closes
      and has_no_clash(result.edges, tolerance)
      and has_clear_gap(result.edges, result.miss))
  claim if result.square_feet is some(square_feet) { is_area_of(result.edges, square_feet) }

  edges = walk(steps)
  miss = edges.last()?.to else Point {}
  closes = is_within(miss, tolerance, edges.size)
  crossing =
    find_crossing(edges, tolerance) else (if closes { find_in_gap(edges, miss) } else { none })
  has_area = edges.size >= 3 and closes and crossing is none
  Survey { edges, miss, closes, crossing, square_feet: if has_area { area(edges) } else { none } }
}

// Each edge makes its step, from where the one before it ended.
pub spec fn follows(edges: [Segment], steps: [Point]) -> Bool {
  edges.size == steps.size and every i in 0..edges.size {
    edges[i].from == (if i == 0 { Point {} } else { edges[i - 1].to })
      and edges[i].to.east == edges[i].from.east + steps[i].east
      and edges[i].to.north == edges[i].from.north + steps[i].north
  }
}

pub spec fn is_near_start(end: Point, distance: Int) -> Bool {
  end.east * end.east + end.north * end.north <= distance * distance
}

// The shoelace formula gives twice the area, in square millionths of a foot. The line that closes
// the gap ends at (0, 0), so it adds nothing.
pub spec fn shoelace(edges: [Segment]) -> Int {
  edges.sum(edge => edge.from.east * edge.to.north - edge.to.east * edge.from.north)
}

pub spec fn is_area_of(edges: [Segment], square_feet: F64) -> Bool {
  i128.of(shoelace(edges).abs()) is some(doubled) and identical(square_feet, F64(doubled) / 2e12)
}

spec fn has_no_clash(edges: [Segment], tolerance: Length) -> Bool {
  every second in 1..edges.size {
    every first in 0..second { not clash(edges, first, second, tolerance) }
  }
}

spec fn has_clear_gap(edges: [Segment], miss: Point) -> Bool {
  every i in 1..edges.size - 1 { not edges[i].meets(Segment { from: miss, to: Point {} }) }
}

pub fn walk(steps: [Point]) -> List<Segment> {
  claim follows(result, steps)
  claim (result.last()?.to else Point {}).east == steps.sum(step => step.east)
  claim (result.last()?.to else Point {}).north == steps.sum(step => step.north)

  var edges = List<Segment>(), here = Point {}
  for step in steps {
    edges.push(Segment { from: here, to: here.plus(step) })
    here = here.plus(step)
  }

  edges
}

// Each step was rounded by less than a millionth of a foot. That much is allowed for each, or an
// outline that closes perfectly could fail a tolerance of 0.
pub fn is_within(miss: Point, tolerance: Length, edge_count: Size) -> Bool {
  allowed = i128(tolerance) + edge_count
  i128(miss.east) * miss.east + i128(miss.north) * miss.north <= allowed * allowed
}

fn find_crossing(edges: [Segment], tolerance: Length) -> Crossing? {
  claim (result is none) == has_no_clash(edges, tolerance)

  for second in 1..edges.size {
    for first in 0..second {
      invariant every earlier in 0..first { not clash(edges, earlier, second, tolerance) }

      if clash(edges, first, second, tolerance) { return Crossing { first, second } }
    }
  }

  none
}

// Neighbors share a corner, and so should the first edge and the last. No other two may meet.
fn clash(edges: [Segment], first: Size, second: Size, tolerance: Length) -> Bool {
  require first < second < edges.size

  if second == first + 1 {
    edges[first].is_retraced_by(edges[second])
  } else if first == 0 and second == edges.size - 1 {
    ends_clash(edges[first], edges[second], tolerance, edges.size)
  } else {
    edges[first].meets(edges[second])
  }
}

// A last edge that overshoots the start often nicks the first. Within the tolerance of both ends,
// that's part of the miss and not a crossing.
fn ends_clash(first: Segment, last: Segment, tolerance: Length, rounding: Size) -> Bool {
  if last.is_retraced_by(first) { return true }
  if not first.crosses(last) { return false }

  // An edge that only reaches the other may have been rounded to its far side.
  if first.reaches(last.to, rounding) or last.reaches(first.from, rounding) { return false }
  reach = tolerance + hair
  not (first.is_crossed_within(last, reach) and last.reversed().is_crossed_within(first, reach))
}

// The area is measured as if a straight line closed the gap, so no edge may pass through that line.
fn find_in_gap(edges: [Segment], miss: Point) -> Crossing? {
  claim (result is none) == has_clear_gap(edges, miss)

  gap = Segment { from: miss, to: Point {} }
  for first in 1..edges.size - 1 {
    if edges[first].meets(gap) { return Crossing { first, second: edges.size } }
  }

  none
}

// Adds up the triangles between the start and each edge.
fn area(edges: [Segment]) -> F64 {
  claim is_area_of(edges, result)

  var doubled: i128 = 0
  for edge in edges { doubled += edge.side(Point {}) }
  F64(doubled.abs()) / F64(2 * foot * foot)
}

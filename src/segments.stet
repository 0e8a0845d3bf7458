// Whether two straight lines on the ground meet.
part segment_proofs

import ./plane { Point, foot }

// Corners are rounded, so one that's meant to be on a slanting edge lands just beside it. Anything
// within about this distance of an edge is taken to be on it.
pub const hair = foot / 1000

pub data Segment { from: Point, to: Point }

fn Segment.east(self) -> Int { @to.east - @from.east }

fn Segment.north(self) -> Int { @to.north - @from.north }

// Twice the area of the triangle that the point makes with the segment. It's positive if the point
// is on the left.
pub fn Segment.side(self, point: Point) -> i128 {
  i128(@east()) * (point.north - @from.north) - i128(@north()) * (point.east - @from.east)
}

// Whether the boxes around the two are more than a hair apart, as they are for most pairs of edges.
fn Segment.is_far_from(self, other: Segment) -> Bool {
  max(@from.east, @to.east) + hair < min(other.from.east, other.to.east)
    or max(other.from.east, other.to.east) + hair < min(@from.east, @to.east)
    or max(@from.north, @to.north) + hair < min(other.from.north, other.to.north)
    or max(other.from.north, other.to.north) + hair < min(@from.north, @to.north)
}

pub fn Segment.touches(self, point: Point) -> Bool {
  not @is_far_from(Segment { from: point, to: point }) and @is_in_line_with(point, hair)
}

// Whether the point is on the segment, but for having been moved this far on each axis.
pub fn Segment.reaches(self, point: Point, rounding: Size) -> Bool {
  @touches(point) and @is_in_line_with(point, rounding)
}

fn Segment.is_in_line_with(self, point: Point, slack: Size) -> Bool {
  @side(point).abs() <= i128(slack) * (@east().abs() + @north().abs())
}

fn Segment.separates(self, other: Segment) -> Bool {
  (@side(other.from) < 0 and @side(other.to) > 0) or (@side(other.from) > 0 and @side(other.to) < 0)
}

// Whether each passes from one side of the other to its other side.
pub fn Segment.crosses(self, other: Segment) -> Bool { @separates(other) and other.separates(self) }

// Whether they cross, touch or run along each other.
pub fn Segment.meets(self, other: Segment) -> Bool {
  if @is_far_from(other) { return false }
  @crosses(other)
    or @touches(other.from)
    or @touches(other.to)
    or other.touches(@from)
    or other.touches(@to)
}

// Whether the segment that comes next turns right around, and runs back along this one.
pub fn Segment.is_retraced_by(self, next: Segment) -> Bool {
  @touches(next.to) or next.touches(@from)
}

// Whether the other one crosses this segment within `distance` of where this one starts.
pub fn Segment.is_crossed_within(self, other: Segment, distance: Int) -> Bool {
  require other.separates(self)

  before = other.side(@from).abs()
  whole = before + other.side(@to).abs()
  east = share_of(@east().abs(), before, whole)
  north = share_of(@north().abs(), before, whole)
  east * east + north * north <= i128(distance) * distance
}

// It's rounded up, so that a crossing never seems nearer than it is.
fn share_of(length: Int, part: i128, whole: i128) -> i128 {
  require length >= 0, 0 <= part <= whole, whole > 0

  claim 0 <= result <= length and result * whole >= length * part

  i128(length).mul_div(part, whole, :ceiling) else never
}

pub fn Segment.reversed(self) -> Segment { Segment { from: @to, to: @from } }

pub fn Segment.moved(self, step: Point) -> Segment {
  Segment { from: @from.plus(step), to: @to.plus(step) }
}

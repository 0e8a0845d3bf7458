// The proofs that no point that two segments share is missed, or put nearer than it is.
part of segments

// Whether the point that's `i` parts in `parts` along `a` is the one that's `j` parts along `b`.
pub spec fn coincide(a: Segment, i: Int, b: Segment, j: Int, parts: Int) -> Bool {
  parts > 0
    and 0 <= i <= parts
    and 0 <= j <= parts
    and a.from.east * (parts - i) + a.to.east * i == b.from.east * (parts - j) + b.to.east * j
    and a.from.north * (parts - i) + a.to.north * i == b.from.north * (parts - j) + b.to.north * j
}

pub proof fn shared_point_is_found(a: Segment, i: Int, b: Segment, j: Int, parts: Int) {
  require coincide(a, i, b, j, parts)

  claim a.meets(b)

  cross_or_end_on(a, i, b, j, parts)
}

// Unless they cross, one of the four ends is exactly on the other segment.
pub proof fn cross_or_end_on(a: Segment, i: Int, b: Segment, j: Int, parts: Int) {
  require coincide(a, i, b, j, parts)

  claim a.crosses(b)
    or a.reaches(b.from, 0)
    or a.reaches(b.to, 0)
    or b.reaches(a.from, 0)
    or b.reaches(a.to, 0)

  ranges_overlap(a.from.east, a.to.east, i, b.from.east, b.to.east, j, parts)
  ranges_overlap(a.from.north, a.to.north, i, b.from.north, b.to.north, j, parts)
  sides_of_ends(a, i, b, j, parts)
  sides_of_ends(b, j, a, i, parts)
  on_line_is_touched(a, b.from)  // Where b starts may be on a,
  on_line_is_touched(a, b.to)    // and so may where it ends.
  on_line_is_touched(b, a.from)  // These two are the same, the other way about.
  on_line_is_touched(b, a.to)    // That makes all four ends.
}

pub proof fn retracing_is_found(a: Segment, i: Int, next: Segment, j: Int, parts: Int) {
  require coincide(a, i, next, j, parts)

  claim if a.to == next.from and (i != parts or j != 0) { a.is_retraced_by(next) }

  // Both leave the corner the same way, so the shorter one ends on the longer.
  if a.to == next.from {
    if 0 < j and parts - i <= j { ends_on(a.to, next.to, j, a.from, parts - i) }
    if j < parts - i { ends_on(a.to, a.from, parts - i, next.to, j) }
  }
}

proof fn ends_on(corner: Point, near: Point, more: Int, far: Point, fewer: Int) {
  require more > 0, 0 <= fewer <= more
  require (near.east - corner.east) * more == (far.east - corner.east) * fewer
  require (near.north - corner.north) * more == (far.north - corner.north) * fewer

  claim Segment { from: corner, to: far }.touches(near)
  claim Segment { from: far, to: corner }.touches(near)
}

// Whether this many parts of the segment are no longer than `distance`.
pub spec fn share_is_within(line: Segment, share: Int, parts: Int, distance: Int) -> Bool {
  squared((line.to.east - line.from.east) * share)
      + squared((line.to.north - line.from.north) * share)
    <= squared(distance * parts)
}

pub proof fn crossing_is_measured(
  a: Segment,
  i: Int,
  b: Segment,
  j: Int,
  parts: Int,
  distance: Size,
) {
  require coincide(a, i, b, j, parts), b.separates(a)

  claim if a.is_crossed_within(b, distance) returns true { share_is_within(a, i, parts, distance) }

  spec before = b.side(a.from).abs()
  spec whole = before + b.side(a.to).abs()

  // The two sides are in the same ratio as the two pieces of `a`.
  prove before * parts == i * whole
  if a.is_crossed_within(b, distance) returns true {
    spec east = share_of(a.east().abs(), before, whole)
    spec north = share_of(a.north().abs(), before, whole)
    share_is_bounded(a.east(), i, parts, before, whole, east)
    share_is_bounded(a.north(), i, parts, before, whole, north)
    scaled_is_within(east, north, distance, parts)
  }
}

proof fn share_is_bounded(length: Int, i: Int, parts: Int, before: Int, whole: Int, share: Int) {
  require parts > 0, whole > 0, i >= 0, before * parts == i * whole
  require share * whole >= length.abs() * before

  claim squared(length * i) <= squared(share * parts)

  square_grows(length * i, share * parts)
}

proof fn scaled_is_within(east: Int, north: Int, distance: Int, parts: Int) {
  require east * east + north * north <= distance * distance

  claim squared(east * parts) + squared(north * parts) <= squared(distance * parts)
}

proof fn square_grows(small: Int, large: Int) {
  require small.abs() <= large

  claim squared(small) <= squared(large)
}

// Whether a point is in the segment's box, give or take a thousandth of a foot, and no further
// from its line than the diagonal of a square of that size.
pub spec fn is_almost_on(line: Segment, point: Point) -> Bool {
  (east, north) = (line.to.east - line.from.east, line.to.north - line.from.north)
  across = east * (point.north - line.from.north) - north * (point.east - line.from.east)
  min(line.from.east, line.to.east) - 1000 <= point.east <= max(line.from.east, line.to.east) + 1000
    and min(line.from.north, line.to.north) - 1000 <= point.north
    and point.north <= max(line.from.north, line.to.north) + 1000
    and squared(across) <= 2 * squared(1000) * (squared(east) + squared(north))
}

// Whether moving the point by up to `rounding` on each axis could put it in line with the segment.
pub spec fn could_be_in_line(line: Segment, point: Point, rounding: Int) -> Bool {
  (east, north) = (line.to.east - line.from.east, line.to.north - line.from.north)
  across = east * (point.north - line.from.north) - north * (point.east - line.from.east)
  across.abs() <= rounding * (east.abs() + north.abs())
}

pub proof fn touching_is_near(line: Segment, point: Point) {
  claim if line.touches(point) { is_almost_on(line, point) }

  if line.touches(point) {
    square_grows(line.side(point), 1000 * (line.east().abs() + line.north().abs()))
    sum_is_under_diagonal(line.east(), line.north())
  }
}

proof fn sum_is_under_diagonal(east: Int, north: Int) {
  claim squared(1000 * (east.abs() + north.abs()))
    <= 2 * squared(1000) * (squared(east) + squared(north))
}

spec fn squared(x: Int) -> Int { x * x }

// This is 0 if the two are parallel.
spec fn turn(a: Segment, b: Segment) -> Int { a.east() * b.north() - a.north() * b.east() }

spec fn is_between(x: Int, one: Int, other: Int) -> Bool { min(one, other) <= x <= max(one, other) }

// On one axis, the shared point is in the range of both segments.
proof fn ranges_overlap(a0: Int, a1: Int, i: Int, b0: Int, b1: Int, j: Int, parts: Int) {
  require parts > 0, 0 <= i <= parts, 0 <= j <= parts
  require a0 * (parts - i) + a1 * i == b0 * (parts - j) + b1 * j

  claim min(a0, a1) <= max(b0, b1) and min(b0, b1) <= max(a0, a1)
  claim if j == 0 { is_between(b0, a0, a1) }
  claim if j == parts { is_between(b1, a0, a1) }
  claim if i == 0 or a0 == a1 { is_between(a0, b0, b1) }
  claim if i == parts { is_between(a1, b0, b1) }
  claim if b0 == b1 { is_between(b0, a0, a1) }
}

// The ends of `b` are on opposite sides of `a`, unless one is the shared point or they're in line.
proof fn sides_of_ends(a: Segment, i: Int, b: Segment, j: Int, parts: Int) {
  require coincide(a, i, b, j, parts)

  claim if j == 0 or turn(a, b) == 0 { a.side(b.from) == 0 }
  claim if j == parts or turn(a, b) == 0 { a.side(b.to) == 0 }
  claim if 0 < j < parts and turn(a, b) != 0 { a.separates(b) }

  signs_differ(a.side(b.from), turn(a, b), j, parts)
}

proof fn signs_differ(side: Int, change: Int, j: Int, parts: Int) {
  require parts > 0, 0 <= j <= parts, parts * side == -j * change

  claim if j == 0 or change == 0 { side == 0 }
  claim if j == parts { side + change == 0 }
  claim if 0 < j < parts and change > 0 { side < 0 and side + change > 0 }
  claim if 0 < j < parts and change < 0 { side > 0 and side + change < 0 }
}

// A point that's in line with a segment is on it if it's in the segment's range.
proof fn on_line_is_touched(line: Segment, point: Point) {
  claim if line.side(point) == 0 and is_between(point.east, line.from.east, line.to.east) {
    if line.east() != 0 or is_between(point.north, line.from.north, line.to.north) {
      line.touches(point)
    }
  }
}

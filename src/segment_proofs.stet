// The proof that `meets` misses no point that two segments share.
part of segments

// Whether the point that's `i` parts in `parts` along `a` is the one that's `j` parts along `b`.
pub spec fn coincide(a: Segment, i: Int, b: Segment, j: Int, parts: Int) -> Bool {
  parts > 0
    and 0 <= i <= parts
    and 0 <= j <= parts
    and a.from.east * (parts - i) + a.to.east * i == b.from.east * (parts - j) + b.to.east * j
    and a.from.north * (parts - i) + a.to.north * i == b.from.north * (parts - j) + b.to.north * j
}

pub proof fn shared_point_is_found(a: Segment, i: Int, b: Segment, j: Int, parts: Int) {
  require coincide(a, i, b, j, parts)

  claim a.meets(b)

  ranges_overlap(a.from.east, a.to.east, i, b.from.east, b.to.east, j, parts)
  ranges_overlap(a.from.north, a.to.north, i, b.from.north, b.to.north, j, parts)
  sides_of_ends(a, i, b, j, parts)
  sides_of_ends(b, j, a, i, parts)

  // Unless they cross, one of the four ends is on the other segment.
  on_line_is_touched(a, b.from)
  on_line_is_touched(a, b.to)
  on_line_is_touched(b, a.from)
  on_line_is_touched(b, a.to)
}

// This is 0 if the two are parallel.
spec fn turn(a: Segment, b: Segment) -> Int { a.east() * b.north() - a.north() * b.east() }

spec fn is_between(x: Int, one: Int, other: Int) -> Bool { min(one, other) <= x <= max(one, other) }

// On one axis, the shared point is in the range of both segments.
proof fn ranges_overlap(a0: Int, a1: Int, i: Int, b0: Int, b1: Int, j: Int, parts: Int) {
  require parts > 0, 0 <= i <= parts, 0 <= j <= parts
  require a0 * (parts - i) + a1 * i == b0 * (parts - j) + b1 * j

  claim min(a0, a1) <= max(b0, b1) and min(b0, b1) <= max(a0, a1)
  claim if j == 0 { is_between(b0, a0, a1) }
  claim if j == parts { is_between(b1, a0, a1) }
  claim if i == 0 or a0 == a1 { is_between(a0, b0, b1) }
  claim if i == parts { is_between(a1, b0, b1) }
  claim if b0 == b1 { is_between(b0, a0, a1) }

  prove min(b0, b1) * parts <= b0 * (parts - j) + b1 * j <= max(b0, b1) * parts
}

// The ends of `b` are on opposite sides of `a`, unless one is the shared point or they're in line.
proof fn sides_of_ends(a: Segment, i: Int, b: Segment, j: Int, parts: Int) {
  require coincide(a, i, b, j, parts)

  claim if j == 0 or turn(a, b) == 0 { a.side(b.from) == 0 }
  claim if j == parts or turn(a, b) == 0 { a.side(b.to) == 0 }
  claim if 0 < j < parts and turn(a, b) != 0 { a.separates(b) }

  signs_differ(a.side(b.from), turn(a, b), j, parts)
}

proof fn signs_differ(side: Int, change: Int, j: Int, parts: Int) {
  require parts > 0, 0 <= j <= parts, parts * side == -j * change

  claim if j == 0 or change == 0 { side == 0 }
  claim if j == parts { side + change == 0 }
  claim if 0 < j < parts and change > 0 { side < 0 and side + change > 0 }
  claim if 0 < j < parts and change < 0 { side > 0 and side + change < 0 }
}

// A point that's in line with a segment is on it if it's in the segment's range.
proof fn on_line_is_touched(line: Segment, point: Point) {
  claim if line.side(point) == 0 and is_between(point.east, line.from.east, line.to.east) {
    if line.east() != 0 or is_between(point.north, line.from.north, line.to.north) {
      line.touches(point)
    }
  }
}

// On a grid this small, segments often touch, overlap or have no length.
type Feet = Int where 0 <= it <= 3

fn segment(east_1: Int, north_1: Int, east_2: Int, north_2: Int) -> Segment {
  Segment {
    from: Point { east: east_1 * foot, north: north_1 * foot },
    to: Point { east: east_2 * foot, north: north_2 * foot },
  }
}

// Two segments on the grid can only meet at fractions of their lengths whose denominator is at most
// 18, so this tries all of those.
fn share_a_point(a: Segment, b: Segment) -> Bool {
  for parts in 10..=18 {
    for i in 0..=parts {
      for j in 0..=parts {
        if scaled_point(a, i, parts) == scaled_point(b, j, parts) { return true }
      }
    }
  }

  false
}

fn scaled_point(line: Segment, part: Int, parts: Int) -> (Int, Int) {
  (
    line.from.east * (parts - part) + line.to.east * part,
    line.from.north * (parts - part) + line.to.north * part,
  )
}

test "segments meet exactly when they share a point" (a: [Feet; 4], b: [Feet; 4]) {
  first = segment(a[0], a[1], a[2], a[3])
  second = segment(b[0], b[1], b[2], b[3])
  expect first.meets(second) == share_a_point(first, second)
}

test "a point is on a segment if it's within a hair" {
  line = segment(0, 0, 100, 0)
  expect line.touches(Point { east: 50 * foot, north: hair })
  expect not line.touches(Point { east: 50 * foot, north: hair + 1 })
  expect not line.touches(Point { east: 101 * foot })
}

test "turning right around retraces a segment, and going straight on doesn't" {
  expect segment(0, 0, 2, 2).is_retraced_by(each(segment(2, 2, 1, 1), segment(2, 2, -1, -1)))
  expect not segment(0, 0, 2, 2).is_retraced_by(each(segment(2, 2, 3, 3), segment(2, 2, 0, 1)))
}

test "a crossing is measured from the start of the segment" {
  (line, other) = each(
    (segment(0, 0, 20, 0), segment(5, -1, 5, 9)),
    (segment(0, 0, -9, 12), segment(-4, 3, 0, 7)),
  )

  expect line.is_crossed_within(other, 5 * foot) and not line.is_crossed_within(other, 5 * foot - 1)
}

import ./course { Course, degree }

// Surveys the outline from (0, 0) through these corners, which are in feet.
fn through(corners: [(Int, Int)], tolerance: Int = 1) -> Survey {
  var steps = List<Point>(), here = Point {}
  for (east, north) in corners {
    corner = Point { east: east * foot, north: north * foot }
    steps.push(corner.minus(here))
    here = corner
  }

  of(steps, tolerance * foot)
}

// Surveys courses that are each an azimuth in degrees and a distance in feet.
fn along(courses: [(Int, Int)], tolerance: Length) -> Survey {
  of(
    courses.map(((angle, feet)) => Course { azimuth: angle * degree, length: feet * foot }.step()),
    tolerance,
  )
}

test "a closed outline has an area, whichever way it's walked" {
  expect through([(0, 30), (20, 30), (20, 0), (0, 0)]).square_feet == 600.0
  expect through([(20, 0), (20, 10), (10, 10), (10, 30), (0, 30), (0, 0)]).square_feet == 400.0
  expect through([(10, 0), (10, 10), (-10, 10), (-10, 0), (0, 0)]).square_feet == 200.0
}

test "fewer than three edges enclose nothing" {
  expect through([]).square_feet is none and through([(1, 0)], 5).square_feet is none
  expect through([(9, 0), (0, 1)], 5).square_feet is none
}

test "a miss of exactly the tolerance closes, and any more doesn't" {
  block = [(12, 640), (102, 300), (192, 641), (282, 300)]
  expect along(block, foot).square_feet is not none
  expect along(block, foot - 10).square_feet is none
  expect along([(7, 100), (79, 100), (151, 100), (223, 100), (295, 100)], 0).closes
}

test "an outline that crosses or touches itself has no area" {
  bow_tie = through([(10, 10), (10, 0), (0, 10), (0, 0)])
  expect bow_tie.closes and bow_tie.square_feet is none
  expect bow_tie.crossing == Crossing { first: 0, second: 2 }

  // A figure of eight through the start, a corner on an edge, and the same square twice.
  expect through([(5, 5), (5, -5), (0, 0), (-5, 5), (-5, -5), (0, 0)]).square_feet is none
  expect through([(10, 0), (10, 10), (5, 0), (0, 10), (0, 0)]).square_feet is none
  expect through([(0, 5), (5, 5), (5, 0), (0, 0), (0, 5), (5, 5), (5, 0), (0, 0)]).square_feet
    is none
}

test "a slanting edge that's partly retraced is found, however its ends were rounded" {
  angle = each(1..90)
  spike = along([(angle, 700), (angle + 180, 60), (angle + 90, 300)], foot)
  expect spike.crossing == Crossing { first: 0, second: 1 }
}

test "the last edge may nick the first only within the tolerance of the start" {
  expect through([(0, 100), (100, 100), (100, 1), (-1, 1)], 2).square_feet is not none

  // These two cross 50 feet from the start.
  sliver = through([(0, 100), (50, 150), (1, 100), (-1, 0)], 2)
  expect sliver.closes and sliver.crossing == Crossing { first: 0, second: 3 }
}

test "a thin wedge that closes exactly has an area, however its ends were rounded" {
  (angle, turn) = (each(1..90) * degree, each(1, 60) * course.second)
  radians = (F64(turn) / F64(degree)).to_radians()
  base = plane.nearest_int(2.0 * F64(5000 * foot) * radians.sin())
  courses = [
    Course { azimuth: angle - turn, length: 5000 * foot },
    Course { azimuth: angle + 90 * degree, length: base },
    Course { azimuth: angle + turn + 180 * degree, length: 5000 * foot },
  ]

  expect of(courses.map(side => side.step()), 0).square_feet is not none
}

test "no edge may pass between the end and the start" {
  hooked = through([(0, 50), (2, 50), (2, -50), (4, -50), (4, 0)], 5)
  expect hooked.closes and hooked.crossing == Crossing { first: 2, second: 5 }
}

type Coordinate = Int where -4 <= it <= 4

test "walking an outline backward changes neither its area nor its faults" (
  corners: List<(Coordinate, Coordinate)>,
  tolerance: u8,
) {
  some_corners = corners.first_items(6).map(((east, north)) => (Int(east), Int(north)))
  forward = through(some_corners, tolerance % 5)
  steps_back = forward.edges.reversed().map(edge => edge.from.minus(edge.to))
  backward = of(steps_back, tolerance % 5 * foot)
  expect backward.square_feet == forward.square_feet and backward.closes == forward.closes
  expect (backward.crossing is none) == (forward.crossing is none)
}

test "a staircase has the area of its steps" (heights: List<u8>) {
  var corners = List<(Int, Int)>(), expected = 0
  for column, height in heights {
    top = Int(height) * 2 + 1 + column % 2
    corners.extend([(column, top), (column + 1, top)])
    expected += top
  }

  corners.extend([(heights.size, 0), (0, 0)])
  if not heights.is_empty() { expect through(corners, 0).square_feet == F64(expected) }
}

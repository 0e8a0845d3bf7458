import ./plane { foot }

fn step_of(is_north: Bool, degrees: Int, is_east: Bool) -> Point {
  Course { azimuth: azimuth_of(is_north, degrees * degree, is_east), length: 100 * foot }.step()
}

test "each quadrant goes its own way" {
  expect step_of(true, 30, true) == Point { east: 50_000_000, north: 86_602_540 }
  expect step_of(false, 30, true) == Point { east: 50_000_000, north: -86_602_540 }
  expect step_of(false, 30, false) == Point { east: -50_000_000, north: -86_602_540 }
  expect step_of(true, 30, false) == Point { east: -50_000_000, north: 86_602_540 }
  expect step_of(true, 0, false) == Point { north: 100 * foot }
  expect step_of(false, 90, false) == Point { east: -100 * foot }
}

test "a course and its reverse cancel exactly" (course: Course) {
  expect course.step().plus(course.reversed().step()) == Point {}
}

test "a step is as long as its course" (course: Course) {
  expect (course.step().length() - F64(course.length)).abs() < 1.0
}

test "bearings are written as surveyors write them" {
  expect bearing_text(12 * degree) == "N 12° E"
  expect bearing_text(167 * degree + 55 * minute) == "S 12°05' E"
  expect bearing_text(192 * degree + 1_500_000) == `S 12°00'01.5" W`
  expect bearing_text(270 * degree) == "West"
  expect bearing_text(direction_of(Point { east: -3, north: 4 })) == "N 36°52' W"
  expect bearing_text(direction_of(Point { east: -1, north: 100 * foot })) == "North"
}

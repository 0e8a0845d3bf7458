// Points on the ground. Everything is in whole millionths of a foot, so that adding up edges and
// asking which side of one a point is on involve no rounding.

pub const foot = 1_000_000

// The ground is taken to be flat, which is far from true long before a million feet (189 miles).
pub const max_length = 1_000_000 * foot

pub type Length = Int where 0 <= it <= max_length

// This leaves room for the products that compare two edges. An outline would need over two million
// edges of the greatest length, all going one way, to get so far.
pub type Coordinate = Int where -(1 << 61) < it < 1 << 61

// A place, or the step from one place to another.
pub data Point { east: Coordinate = 0, north: Coordinate = 0 }

pub fn Point.plus(self, step: Point) -> Point {
  Point { east: @east + step.east, north: @north + step.north }
}

pub fn Point.minus(self, other: Point) -> Point {
  Point { east: @east - other.east, north: @north - other.north }
}

pub fn Point.negated(self) -> Point { Point { east: -@east, north: -@north } }

pub fn Point.length(self) -> F64 { F64(@east).hypot(F64(@north)) }

// The length, to the nearest hundredth of a foot.
pub fn Point.hundredths(self) -> Int { nearest_int(@length() / F64(foot / 100)) }

pub fn nearest_int(number: F64) -> Int {
  number.round().to_int() else panic("every measurement fits in an Int")
}

// Writes a count of millionths with no more places than it needs, as in 1,320.5.
pub fn millionths_text(millionths: Int) -> Text {
  require millionths >= 0

  whole = (millionths / 1_000_000).with_commas()
  var fraction = (millionths % 1_000_000).zero_pad(6)
  while fraction.ends_with("0") { _ = fraction.pop() }
  if fraction.is_empty() { whole } else { "{whole}.{fraction}" }
}

pub fn feet_text(length: Int) -> Text { "{millionths_text(length)} ft" }

expect feet_text(1_320_500_000) == "1,320.5 ft"
expect feet_text(100 * foot) == "100 ft" and feet_text(1) == "0.000001 ft"

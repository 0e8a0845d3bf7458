// A course is the direction and distance that one clause gives.
import math { tau }
import ./plane { Length, Point, feet_text, millionths_text, nearest_int }

// Angles are in whole millionths of a second of arc, so a written one is held exactly.
pub const second = 1_000_000
pub const minute = 60 * second
pub const degree = 60 * minute
pub const right_angle = 90 * degree
const half_turn = 180 * degree
const full_turn = 360 * degree

// A direction, as an angle clockwise from north.
pub type Azimuth = Int where 0 <= it < full_turn

pub type QuadrantAngle = Int where 0 <= it <= right_angle

pub data Course { azimuth: Azimuth, length: Length }

// Returns the direction of a bearing such as North 12 degrees East.
pub fn azimuth_of(is_north: Bool, angle: QuadrantAngle, is_east: Bool) -> Azimuth {
  match (is_north, is_east) {
    (true, true) => angle
    (false, true) => half_turn - angle
    (false, false) => half_turn + angle
    (true, false) => (full_turn - angle) % full_turn
  }
}

// The same edge, walked the other way.
pub fn Course.reversed(self) -> Course {
  claim result.length == @length and (result.azimuth - @azimuth).abs() == 180 * degree

  Course { azimuth: (@azimuth + half_turn) % full_turn, length: @length }
}

// Returns how far the course goes east and north. Opposite courses are rounded alike, so they
// cancel exactly.
pub fn Course.step(self) -> Point {
  radians = F64(@azimuth % half_turn) / F64(full_turn) * tau
  eastward = Point {
    east: nearest_int(F64(@length) * radians.sin()),
    north: nearest_int(F64(@length) * radians.cos()),
  }

  if @azimuth < half_turn { eastward } else { eastward.negated() }
}

// Returns the direction of a step, to the nearest minute.
pub fn direction_of(step: Point) -> Azimuth {
  turns = F64(step.east).atan2(F64(step.north)) / tau
  (nearest_int(turns * F64(full_turn / minute)) * minute).floor_mod(full_turn)
}

// Writes a direction as a surveyor would, as in N 12°30' E.
pub fn bearing_text(azimuth: Azimuth) -> Text {
  if azimuth % right_angle == 0 {
    return ["North", "East", "South", "West"][azimuth / right_angle]
  }

  match azimuth / right_angle {
    0 => "N {angle_text(azimuth)} E"
    1 => "S {angle_text(half_turn - azimuth)} E"
    2 => "S {angle_text(azimuth - half_turn)} W"
    else => "N {angle_text(full_turn - azimuth)} W"
  }
}

fn angle_text(angle: QuadrantAngle) -> Text {
  var text = "{angle / degree}°"
  if angle % degree != 0 { text += "{(angle % degree / minute).zero_pad(2)}'" }
  seconds = angle % minute
  padding = if seconds < 10 * second { "0" } else { "" }
  if seconds != 0 { text += "{padding}{millionths_text(seconds)}\"" }
  text
}

pub fn Course.summary(self) -> Text { "{bearing_text(@azimuth)} {feet_text(@length)}" }

// The summary, as it's written in a clause.
pub fn Course.words(self) -> Text { "{bearing_text(@azimuth)} {millionths_text(@length)} feet" }

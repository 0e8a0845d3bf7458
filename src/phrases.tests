import ./course { minute, second }
import ./plane { foot }
import ./tokens { split }

fn azimuth(prose: Str) -> Azimuth? {
  (bearing_at(split(prose), 0) else panic("that isn't a bearing")).value
}

fn length(prose: Str) -> Length? {
  (distance_at(split(prose), 0) else panic("that isn't a distance")).value
}

test "a bearing can be written in many ways" {
  expect azimuth(
    each(
      "North 12 degrees 30 minutes East",
      "NORTH 12 DEGREES, 30 MINUTES, 0 SECONDS EAST",
      "north 12 degrees and 30 minutes east",
      "N. 12 deg. 30 min. E.",
      "N12°30'00\"E",
      "N 12º 30′ E",
      "N 12-30 E",
      "N 12.5 E",
    )
  ) == 12 * degree + 30 * minute
  expect azimuth("S 0° 15.5\" W") == 180 * degree + 15 * second + second / 2
  expect azimuth("N 90 W") == 270 * degree and azimuth("N 0 W") == 0
}

test "an impossible angle has no value" {
  expect azimuth(
    each(
      "N 91 E",
      "N 90°0'1\" E",
      "N 12°60' E",
      "N 12.5°30' E",
      "N 30'12° E",
      "N 1 2 3 4 E",
      "N 12,5 E",
    )
  ) is none
}

test "half a bearing isn't one" {
  expect bearing_at(split(each("North 12 degrees", "North East", "North 640 feet East")), 0) is none
}

test "each unit is turned into feet" {
  expect length(
    each(
      "5,280 feet",
      "5280'",
      "1760 yards",
      "1609.344 m",
      "320 rods",
      "80 chains",
      "8000 links",
      "1 mile",
      "63360 inches",
    )
  ) == 5280 * foot
}

test "a distance is more than nothing, and at most a million feet" {
  expect length("1,000,000 ft") == plane.max_length and length("0.000001 ft") == 1
  expect length(each("0 feet", "1000000.000001 ft", "9000000000000 miles")) is none
}

import ./tokens { split }

// Returns the course that the words give, or the name of their problem.
fn reading(prose: Str) -> Text {
  call = read(split(prose)) catch problem { return copy problem.name }
  call.course.summary()
}

// --- Directions and distances ---

test "the bearing and the distance are found among other words" {
  expect reading(
    each(
      "North 12 degrees East 640 feet",
      "N12°E640'",
      "N. 12° E. 640 ft.",
      "640 feet North 12 degrees East",
      "along the north line of Lot 3, North 12° East, a distance of 640 feet, more or less",
      "north along West Road N 12 E 640 feet",
      "along a 20 foot road N 12 E (record N 13 E) 640 feet (195 m)",
    )
  ) == "N 12° E 640 ft"
}

test "a point of the compass is a direction" {
  expect reading(
    each(
      "West 300 feet",
      "W. 300 ft",
      "due west, 300 feet",
      "300 FEET WEST",
      "West along the south line of Lot 3, 300 feet",
      "along Smith's fence west for 300 feet",
      "along Avenue E, West 300 feet",
    )
  ) == "West 300 ft"
  expect reading("southeast 2 chains") == "S 45° E 132 ft"
}

test "a name or a landmark isn't a direction" {
  expect reading(
    each(
      "",
      "along West Road 640 feet",
      "along Avenue E 640 feet",
      "along the north line 640 feet",
      "30 feet south of the well",
      "northerly 640 feet",
    )
  ) == "no_direction"
}

expect reading("640 ft. north") == "North 640 ft"

test "a direction and a distance are read in either order, however each is spelled" {
  direction = each("north", "North", "N.", "due north", "northeast", "N 12 E", "N. 12° E.")
  distance = each("66 feet", "66 ft", "66 ft.", "66 FT.", "66'", "22 yds.", "1 ch.", "100 lks.")
  expected = reading("{direction} 66 feet")
  expect expected.ends_with(" 66 ft")
  for call in ["{direction} {distance}", "{distance} {direction}", "{distance}, {direction}"] {
    expect reading("{call}{each("", " along the canal")}") == expected
  }
}

test "the other problems" {
  expect reading("North 12 degrees East 640") == "no_distance"
  expect reading("North 120 degrees East 640 feet") == "bad_angle"
  expect reading("North 100 feet, East 200 feet") == "two_directions"
  expect reading("North 640 feet 6 inches") == "two_distances"
  expect reading("along a curve whose chord is N 12 E 640 feet") == "curve"
  expect reading("N 12 E 640 feet (about") == "open_parenthesis"
}

// --- Mistyped bearings ---

test "a mistyped bearing isn't read as the half of it that's left" {
  expect reading(
    each(
      "North 12 degrees 640 feet",
      "Nroth 12 degrees East 640 feet",
      "North 12 degrees Eats 640 feet",
      "12 degrees east of north 640 feet",
    )
  ) == "unfinished_bearing"
  expect reading(
    each(
      "Nroth 12 East 640 feet",
      "North 12 degres East 640 feet",
      "North 12, 640 feet",
      "North East 640 feet",
      "north-east 640 feet",
    )
  ) == "no_direction"
}

test "a direction of two compass words isn't read as one of them" {
  expect reading("{each("North by East", "N.E.", "North 12½ degrees East")} 100 feet")
    == "unfinished_bearing"
}

test "a bearing that can't be read isn't taken for its last word" {
  expect reading(
    each(
      "North Twelve (12) degrees East 640 feet",
      "along Elm Road North 12½ degrees East 640 feet",
      "along Elm Road North by East 640 feet",
    )
  ) is "unfinished_bearing" | "no_direction"
}

expect reading("N. 12°.30' E. 640 feet") == "bad_angle"

test "however a bearing's angle is spelled, it's read as that bearing or refused" {
  lead = each("", "along Elm Road ", "along Elm Road, ", "along the canal ", "ALONG THE CANAL ")
  angle = each(
    "12.5 degrees",
    "12½ degrees",
    "12½ deg.",
    "12 1/2 degrees",
    "twelve and a half degrees",
    "Twelve (12.5) degrees",
    "Twelve degrees thirty minutes",
    "12 degrees thirty minutes",
    "I2.5 degrees",
    "12°30'",
    "12°.30'",
    "12°.5",
    "12 deg.30 min.",
  )

  read_as = reading("{lead}{each("North", "N.")} {angle} {each("East", "E.")} 640 feet")
  expect read_as == "N 12°30' E 640 ft" or Wording.from_name(read_as) is not none
}

test "a minus sign isn't dropped, but a hyphen still joins a bearing's parts" {
  expect reading("South -12 degrees East 520 feet") == "negative_angle"
  expect reading("{each("S 12-30 E", "S-12-30-E")} 520 feet") == "S 12°30' E 520 ft"
}

test "a hyphen before the degrees is a minus sign just if a space comes before it and none after" {
  (pole, hyphen) = (each("S", "S.", "South", "SOUTH,"), each("-", "−", "–"))
  (before, after) = (each("", " ", "\n", "\u{a0}"), each("", " "))
  angle = each("12.5 degrees", "12°30'", "12-30", "12 -30")
  expect reading("{pole}{before}{hyphen}{after}{angle} E 520 feet")
    == if before != "" and after == "" { "negative_angle" } else { "S 12°30' E 520 ft" }
}

// --- Mistyped distances, and offsets ---

test "a mistyped distance isn't read as the end of it" {
  expect reading("N 12 E {each("1 320", "640 1/2", "6O5", "-640", "12,5", "0")} feet")
    == "bad_distance"
}

test "a distance that's broken up isn't read as its last piece" {
  expect reading("N 12 E {each("1, 320", "640. 5", "a distance of 1, 320", "six hundred 40")} feet")
    == "bad_distance"
}

test "how far the edge is from something else isn't its length" {
  expect reading("N 12 E along a line 30 feet from the canal") == "no_distance"
  expect reading("N 12 E along a line 30 feet west of the canal, 640 feet") == "N 12° E 640 ft"
}

// --- A second direction ---

test "a bearing doesn't take the place of the edge's own direction" {
  expect reading(
    each("West 300 feet, from which an oak bears N 40 E", "West 300 feet, then N 12 E")
  ) == "two_directions"
}

const points = [
  "north", "northeast", "east", "southeast", "south", "southwest", "west", "northwest",
]

test "a compass word beside a bearing is only passed over if it can be that bearing's drift" {
  (eighths, angle) = (each(0..8), each(0, 12, 45, 46, 90))
  point = points[eighths]
  apart = (eighths * 45 - angle).abs()
  alone = reading("N {angle} E 640 feet")
  expected = if min(apart, 360 - apart) <= 45 { alone } else { "two_directions" }
  expect reading("{point} along the canal, N {angle} E 640 feet") == expected
  expect reading("{point} along the canal, 640 feet, N {angle} E") == expected
  expect reading("N {angle} E 640 feet {point} along the canal") == expected

  // These have said which way and how far before they come to the bearing.
  for call in ["{point} 640 feet", "640 feet {point}", "{point} along the canal 640 feet"] {
    expect reading("{call}, from which an oak bears N {angle} E") == "two_directions"
  }
}

expect reading("southerly along the canal, S 45 E 520 feet") == "S 45° E 520 ft"

test "a word such as “southerly” has to suit the direction, just where a reversal turns it" {
  (eighths, suffix) = (each(0..8), each("erly", "ward"))
  (direction, angle) = each(("North", 0), ("due East", 90), ("N 45 E", 45), ("N 46 W", 314))
  apart = (eighths * 45 - angle).abs()
  alone = reading("{direction} 640 feet")
  if_near = if min(apart, 360 - apart) <= 45 { alone } else { "two_directions" }

  // # is the word, and @ is the direction.
  cases: List<(Str, Str)> = [
    ("# past the barn, @ 640 feet", if_near),
    ("# 640 feet (as fenced), @", if_near),
    ("640 feet #, @", if_near),
    ("@ 640 feet, running # past the barn", if_near),
    ("along the canal in a # direction, @ 640 feet", if_near),
    ("#, at right angles to a line bearing @, 640 feet", if_near),
    ("# 640 feet, from which an oak bears @", "two_directions"),
    ("640 feet # past the barn, leaving the road that runs @", "two_directions"),
    ("along the canal, which flows #, @ 640 feet", alone),
    ("640 feet along the most # row, @", alone),
    ("@ 640 feet along the fence, # 30 feet from the canal", alone),
    ("@ 640 feet, # of the canal", alone),
  ]

  for (words, expected) in cases {
    expect reading(words.replace("#", "{points[eighths]}{suffix}").replace("@", direction))
      == expected
  }
}

test "another call is told from a landmark" {
  expect has_another(split(each("; thense S 78 E", "to a post, West 300 feet")))
  expect not has_another(
    split(
      each(
        "to a pin 30 feet west of the canal",
        "to a pin, from which an oak bears N 12 E 30 feet",
        "to the corner of the north 300 feet of Lot 3",
      )
    )
  )
}

expect has_another(split("; then 300 feet east"))
expect not has_another(split("to a pin 30 feet north and 20 feet west of the well"))

import ./samples {
  block, block_and_lane, block_less_lot, block_with, bow_tie, home, jogged_block, misworded, net,
  plain_block_with, ranch, tied_block, twenty_acres,
}

fn summary(text: Str, tolerance: plane.Length = foot) -> Text {
  made = plat.of(text, tolerance)
  "{acreage(made)} {closure(made)}"
}

// --- Closing and crossing ---

test "an outline that closes has an acreage" {
  expect summary(block)
    == "4.408 acres (192,000 sq ft) Misses the start by 0 ft, within the 1 ft tolerance."

  // A straight line closes the gap, which makes this 641 by 300 feet.
  expect summary(block_with("641 feet"))
    == "4.415 acres (192,300 sq ft) Misses the start by 1 ft, within the 1 ft tolerance."
  expect summary("thence N 1 mile thence E 1 mile thence S 1 mile thence W 1 mile")
    .starts_with("640.000 acres")
}

test "an outline that misses has none, and says how to get back" {
  expect summary(block_with("460 feet"))
    == "No acreage: the outline doesn't close. Misses the start by 180 ft, over the 1 ft tolerance. The way back is S 12° W."
}

test "rounding doesn't put a miss on the wrong side of the tolerance" {
  expect summary(block_with("641.002 feet")).contains("by 1.002 ft, over the 1 ft")
  expect summary(block_with("640.007 feet"), 8_000).contains("by 0.007 ft, within the 0.008 ft")
}

test "an outline that crosses itself has none, though it closes" {
  expect summary(bow_tie)
    == "No acreage: the outline crosses itself, at edges 1 and 3. Misses the start by 0 ft, within the 1 ft tolerance."
}

test "an edge that runs between the end and the start is named" {
  hooked = "thence N 50 ft thence E 2 ft thence S 100 ft thence E 2 ft thence N 50 ft"
  expect summary(hooked, 5 * foot)
    .starts_with("No acreage: the outline crosses itself, since edge 3 runs through the gap.")
}

test "there's no acreage if the last edge crosses the first far away, and ends just beside it" {
  // The last edge crosses the first some 180 feet from the start, and ends 0.0009 feet west of it.
  text = """
    thence North 1000 feet; thence East 300 feet; thence South 200 feet; thence West 299.997 feet;
    thence S 0°0'1" W 800 feet.
    """

  expect summary(text).starts_with("No acreage: the outline crosses itself, at edges 1 and 5.")
}

expect summary("").starts_with("No acreage: an outline needs at least three edges.")

// --- Clauses that can't be read ---

test "a clause that can't be read withholds the acreage, even if the others close" {
  expect summary("{block} thence North").starts_with("No acreage: clause 4 reaches the point of")
  expect summary("{block.replace("point of beginning", "well")} thence North")
    == "No acreage: clause 5 needs a distance, such as “640 feet”, before any “to …”. The edges that can be read end 0 ft from the start."
}

test "there's no acreage if an edge goes on past a marker" {
  text = """
    Beginning at the well;
    thence North 30 feet to an iron pin and continuing 610 feet to the canal;
    thence East 300 feet;
    thence South 30 feet to an iron pin and continuing 610 feet to the road;
    thence West 300 feet to the point of beginning.
    """

  made = plat.of(text, foot)
  expect acreage(made).starts_with("No acreage: clause 1 has a second distance.")
  expect clause(made, 2).starts_with("Clause 3 has a second distance.")
}

test "there's no acreage if an edge goes on past the beginning of something" {
  text = """
    Beginning at the well;
    thence North 30 feet to the beginning of a ditch and continuing 610 feet to the canal;
    thence East 300 feet;
    thence South 30 feet to the beginning of a fence, then 610 feet to a post;
    thence West 300 feet to the point of beginning.
    """

  made = plat.of(text, foot)
  expect acreage(made).starts_with("No acreage: clause 1 has a second distance.")
  expect clause(made, 2).starts_with("Clause 3 has a second distance.")
}

test "there's no acreage if a quoted name is all that an edge has for a length" {
  text = """
    Beginning at the well; thence North 640 feet; thence East along "Road 28" to the canal;
    thence South 640 feet; thence West along "Road 28" to the point of beginning.
    """

  made = plat.of(text, foot)
  expect acreage(made).starts_with("No acreage: clause 2 needs a distance")
  expect clause(made, 3).starts_with("Clause 4 needs a distance")
  expect fixes.suggest(made).fixes.is_empty()
}

test "a clause that's refused for where it stands stops the acreage, and says why" {
  reasons = [
    "clause 1 reaches the point of beginning, but more clauses follow. If it ends a tie, say",
    "clause 1 has a second distance.",
    "in exception 1, clause 6 has no start. Before it, say either “at the point of beginning” or",
    "clause 5 is back at the point of beginning, but more clauses follow. There's only one parcel",
  ]

  for index, text in misworded {
    expect summary(text).starts_with("No acreage: {reasons[index]}")
  }
}

const whole_block = "20.000 acres (871,200 sq ft)"

test "a name such as “SW 1/4” is only passed over in reading if it follows “the”" {
  (words, answer) = each(
    ("South 1320 feet along Lot 4, SW 1/4", "clause 2 has an unfinished bearing"),
    ("S 0 E 1320 feet along Lot 4, W. ½", "clause 2 has a second direction"),
    ("South 1320 feet along Lot 4, the SW 1/4", whole_block),
  )

  expect net(plain_block_with(words)).contains(answer)
}

test "an offset with “due” is passed over at the corner, and not beside the length" {
  (words, answer) = each(
    ("along a line 30 feet west of the canal", whole_block),
    ("to a pin 30 feet due west of the canal", whole_block),
    ("along a line 30 feet due west of the canal", "clause 2 has a second distance"),
  )

  expect net(plain_block_with("South 1320 feet {words}")).contains(answer)
}

test "an ordinal is only a piece of the length if it's also a common fraction" {
  (ordinal, answer) = each(
    ("third", "clause 2 needs one plain number for its distance"),
    ("first", whole_block),
    ("sixth", whole_block),
  )

  expect net(plain_block_with("South 1320 feet, {ordinal} row")).contains(answer)
}

// --- Ties ---

test "a tie adds nothing to the gap or the area, whatever it crosses" {
  text = each(
    copy tied_block,
    tied_block.replace("Commencing", "Beginning"),
    tied_block.replace("30 feet", "5280 feet"),
    tied_block.replace("South 30 feet", "W 500 ft thence NE 99 ft thence S 99 ft thence NW 900 ft"),
    copy jogged_block,
  )

  expect summary(text)
    == "20.000 acres (871,200 sq ft) Misses the start by 0 ft, within the 1 ft tolerance."
}

test "a tie may end at “the said true point of beginning”" {
  text = """
    Commencing at the section corner; thence South 30 feet to the said true point of beginning;
    thence East 660 feet; thence South 1320 feet; thence West 660 feet; thence North 1320 feet to
    the said true point of beginning.
    """

  expect plat.of(text, foot).parcel().tie_lines().map(line => line.clause) == [0]
  expect net(text) == "20.000 acres (871,200 sq ft)"
}

test "a block that's followed by a lot isn't taken for a tie to it" {
  expect net(block_less_lot.replace("North 1320", each("North 1320", "North 1310")))
    .starts_with("No acreage: clause 4 is back at the point of beginning, but more clauses follow.")
  expect net(block_less_lot.replace("North 1320", "North 1309")).starts_with("0.115 acres")
}

// --- Exceptions ---

test "the first part at fault is named, with its gap and its clauses' numbers" {
  (long_block, long_home) =
    (tied_block.replace("North 1320", "North 1350"), home.replace("South 250", "South 520"))
  expect summary(long_block)
    .starts_with("No acreage: the outline doesn't close. Misses the start by 30 ft, over")
  expect summary("{long_block} {long_home}")
    .starts_with("No acreage: the parcel doesn't close. Misses the start by 30 ft, over")
  expect summary("{tied_block} {long_home}")
    .starts_with("No acreage: exception 1 doesn't close. Misses the start by 270 ft, over")

  opening = "{tied_block} Except the road. Except a lot at the point of beginning,"
  expect summary("{opening} {bow_tie}")
    .starts_with("No acreage: exception 2 crosses itself, at edges 6 and 8.")
  expect summary("{opening} thence East 9 feet")
    .starts_with("No acreage: exception 2 needs at least three edges. Misses the start by 9 ft")
}

test "exceptions are taken off, even if they touch the parcel's edges or each other" {
  expect net("{tied_block} {home}") == "18.852 acres (821,200 sq ft): 20.000 less 1.148 excepted"
  expect net(ranch.replace("East 300", each("East 300", "East 200")))
    == "18.737 acres (816,200 sq ft): 20.000 less 1.263 excepted"
}

test "each figure is rounded separately, and the gap is the parcel's" {
  lot = "thence N 12 E 11 ft thence S 78 E 10 ft thence S 12 W 10 ft thence N 78 W 10 ft"
  expect summary("{block_with("639.9 feet")} Except at the point of beginning {lot}", 2 * foot)
    .starts_with(
      "4.405 acres (191,870 sq ft): 4.407 less 0.002 excepted Misses the start by 0.1 ft"
    )
  expect net("{block} Except at the point of beginning {lot}", 2 * foot)
    == "4.405 acres (191,900 sq ft): 4.408 less 0.002 excepted"
}

test "no ground is taken off twice" {
  expect net(ranch.replace("East 300", "East 190"))
    == "No acreage: exception 2 shares 1,000 sq ft with exception 1, over the 101 sq ft allowed."
  expect net("{tied_block} {home} {home}").starts_with("No acreage: exception 2 shares 50,000 sq")
}

test "no ground is taken off from outside the parcel, beyond the allowance" {
  text = "{tied_block} {home.replace("true point of beginning", "point of commencement")}"
  expect net(text)
    == "No acreage: exception 1 has 6,000 sq ft outside the parcel, over the 251 sq ft allowed."
  expect net(text, each(23 * foot, 23_995_999)).starts_with("No acreage: exception 1 has 6,000")
  expect net(text, each(24 * foot, 23_996_000)).starts_with("18.852 acres")
}

test "what's outside and what's shared are added together" {
  text =
    ranch.replace("East 300", "East 199.5").replace("30 feet to an iron", "28.5 feet to an iron")
  expect net(text)
    == "No acreage: exception 2 has 75 sq ft outside the parcel and shares 49.25 sq ft with exception 1, over the 101 sq ft allowed."
}

test "an exception that strays is at fault before a later one that misses" {
  text = "{tied_block} {home} {home} {home.replace("South 250", "South 520")}"
  expect summary(text).starts_with("No acreage: exception 2 shares")
  expect summary(text).contains("by 0 ft") and fixes.suggest(plat.of(text, foot)).fixes.is_empty()
}

test "there's no acreage if nothing is left" {
  text = "{tied_block} Except, beginning at the point of beginning;"
  expect net("{text} {twenty_acres}").starts_with("No acreage: nothing is left")
  expect net("{text} {twenty_acres.replace("1320", "1320.5")}")
    .starts_with("No acreage: nothing is left")
  expect net("{text} {twenty_acres.replace("1320", "1319.999")}")
    .starts_with("0.000 acres (1 sq ft)")
}

test "an exception with no clauses isn't taken off, and keeps its number" {
  strip = "EXCEPTING the north 30 feet."
  expect net("{jogged_block} {strip}") == "20.000 acres (871,200 sq ft)"
  expect not_taken_off(plat.of("{jogged_block} {strip}", foot))
    == "Exception 1 isn't taken off, since it has no clauses."

  made = plat.of("{tied_block} {strip} {home} {strip} {strip}", foot)
  expect acreage(made).starts_with("18.852 acres")
  expect not_taken_off(made)
    == "Exceptions 1, 3 and 4 aren't taken off, since they have no clauses."
  expect not_taken_off(plat.of(ranch, foot)) is none
}

test "an easement isn't taken off because something else was excepted" {
  words = each(
    "EXCEPTING all oil and gas. SUBJECT TO a road easement:",
    "EXCEPTING all oil and gas, and subject to a road easement:",
    "Tenant pays all costs except taxes. The lease includes the lane:",
  )

  expect net(block_and_lane(words))
    == "No acreage: in exception 1, clause 5 and those after it may not be what's excepted. If "
      + "they are, write “EXCEPTING the lane: Beginning …” as one sentence, with no “subject to”."
}

test "clauses that follow on from their “except” are taken off" {
  text = each(
    block_and_lane("EXCEPTING the lane."),
    block_and_lane("EXCEPTING AND RESERVING the lane (subject to a survey):"),
    block_and_lane("EXCEPTING all oil and gas. ALSO EXCEPTING the lane:"),
    block_and_lane("EXCEPTING the lane:").replace("; thence East 60 ", ". Thence East 60 "),
  )

  expect net(text) == "18.182 acres (792,000 sq ft): 20.000 less 1.818 excepted"
}

// --- Limits ---

test "README.md's limits are misread as it says, and what it says to write instead isn't" {
  (words, read_as, mended, then) = each(
    ("N - 12 E 9 feet", "N 12° E 9 ft", "N 12 W 9 feet", "N 12° W 9 ft"),
    ("S. Twelve E. 9 feet", "South 9 ft", "S 12 E 9 feet", "S 12° E 9 ft"),
    ("N 9 feet to a post on a curve", "North 9 ft", "N 9 feet to a post along a curve", "a curve"),
    (
      "North along an existing 20 ft. Road to the canal",
      "North 20 ft",
      "North 9 feet along an existing (20 ft.) Road to the canal",
      "North 9 ft",
    ),
    (
      "North 30 feet to a pin and 610 feet upstream",
      "North 30 ft",
      "North 640 feet to a post (610 feet upstream of a pin)",
      "North 640 ft",
    ),
    (
      "North, crossing the ditch at 30 feet, to the canal",
      "North 30 ft",
      "North 640 feet, crossing the ditch (at 30 feet), to the canal",
      "North 640 ft",
    ),
    ("north past it, S 0 E 9 feet", "South 9 ft", "north, past it, S 0 E 9 feet", "second"),
    (
      "South along a line 30 feet, more or less, from the canal",
      "South 30 ft",
      "South 9 feet along a line (30 feet, more or less, from the canal)",
      "South 9 ft",
    ),
    (
      "along the canal southerly, 9 feet, from which an oak bears N 80 E",
      "N 80° E 9 ft",
      "along the canal, South 9 feet to a post, from which an oak bears N 80 E",
      "South 9 ft",
    ),
  )

  expect clause(plat.of("thence {words}", foot), 0) == "Clause 1: {read_as}"
  expect clause(plat.of("thence {mended}", foot), 0).contains(then)
}

test "README.md's easements that the rule misses are still taken off" {
  words = each(
    "EXCEPTING all oil and gas; together with an easement:",
    "EXCEPTING ALL OIL AND GAS. TENANT HAS AN EASEMENT:",
    "EXCEPTING all oil and gas. West Side Water has an easement:",
  )

  expect net(block_and_lane(words)).starts_with("18.182 acres")
}

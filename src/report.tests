import ./samples { block, block_with, bow_tie, home, jogged_block, misworded, tied_block }

fn summary(text: Str, tolerance: plane.Length = foot) -> Text {
  made = plat.of(text, tolerance)
  "{acreage(made)} {closure(made)}"
}

test "an outline that closes has an acreage" {
  expect summary(block)
    == "4.408 acres (192,000 sq ft) Misses the start by 0 ft, within the 1 ft tolerance."

  // A straight line closes the gap, which makes this 641 by 300 feet.
  expect summary(block_with("641 feet"))
    == "4.415 acres (192,300 sq ft) Misses the start by 1 ft, within the 1 ft tolerance."
  expect summary("thence N 1 mile thence E 1 mile thence S 1 mile thence W 1 mile")
    .starts_with("640.000 acres")
}

test "an outline that misses has none, and says how to get back" {
  expect summary(block_with("460 feet"))
    == "No acreage: the outline doesn't close. Misses the start by 180 ft, over the 1 ft tolerance. The way back is S 12° W."
}

test "rounding doesn't put a miss on the wrong side of the tolerance" {
  expect summary(block_with("641.002 feet")).contains("by 1.002 ft, over the 1 ft")
  expect summary(block_with("640.007 feet"), 8_000).contains("by 0.007 ft, within the 0.008 ft")
}

test "an outline that crosses itself has none, though it closes" {
  expect summary(bow_tie)
    == "No acreage: the outline crosses itself, at edges 1 and 3. Misses the start by 0 ft, within the 1 ft tolerance."
}

test "a clause that can't be read withholds the acreage, even if the others close" {
  expect summary("{block} thence North").starts_with("No acreage: clause 4 reaches the point of")
  expect summary("{block.replace("point of beginning", "well")} thence North")
    == "No acreage: clause 5 needs a distance, such as “640 feet”, before any “to …”. The edges that can be read end 0 ft from the start."
}

expect summary("").starts_with("No acreage: an outline needs at least three edges.")

test "there's no acreage if an edge goes on past a marker" {
  text = """
    Beginning at the well;
    thence North 30 feet to an iron pin and continuing 610 feet to the canal;
    thence East 300 feet;
    thence South 30 feet to an iron pin and continuing 610 feet to the road;
    thence West 300 feet to the point of beginning.
    """

  made = plat.of(text, foot)
  expect acreage(made).starts_with("No acreage: clause 1 has a second distance.")
  expect clause(made, 2).starts_with("Clause 3 has a second distance.")
}

test "an edge that runs between the end and the start is named" {
  hooked = "thence N 50 ft thence E 2 ft thence S 100 ft thence E 2 ft thence N 50 ft"
  expect summary(hooked, 5 * foot)
    .starts_with("No acreage: the outline crosses itself, since edge 3 runs through the gap.")
}

test "there's no acreage if the last edge crosses the first far away, and ends just beside it" {
  // The last edge crosses the first some 180 feet from the start, and ends 0.0009 feet west of it.
  text = """
    thence North 1000 feet; thence East 300 feet; thence South 200 feet; thence West 299.997 feet;
    thence S 0°0'1" W 800 feet.
    """

  expect summary(text).starts_with("No acreage: the outline crosses itself, at edges 1 and 5.")
}

test "there's no acreage if a quoted name is all that an edge has for a length" {
  text = """
    Beginning at the well; thence North 640 feet; thence East along "Road 28" to the canal;
    thence South 640 feet; thence West along "Road 28" to the point of beginning.
    """

  made = plat.of(text, foot)
  expect acreage(made).starts_with("No acreage: clause 2 needs a distance")
  expect clause(made, 3).starts_with("Clause 4 needs a distance")
  expect fixes.suggest(made).is_empty()
}

test "there's no acreage if an edge goes on past the beginning of something" {
  text = """
    Beginning at the well;
    thence North 30 feet to the beginning of a ditch and continuing 610 feet to the canal;
    thence East 300 feet;
    thence South 30 feet to the beginning of a fence, then 610 feet to a post;
    thence West 300 feet to the point of beginning.
    """

  made = plat.of(text, foot)
  expect acreage(made).starts_with("No acreage: clause 1 has a second distance.")
  expect clause(made, 2).starts_with("Clause 3 has a second distance.")
}

test "a tie adds nothing to the gap or the area, whatever it crosses" {
  text = each(
    copy tied_block,
    tied_block.replace("Commencing", "Beginning"),
    tied_block.replace("30 feet", "5280 feet"),
    tied_block.replace("South 30 feet", "W 500 ft thence NE 99 ft thence S 99 ft thence NW 900 ft"),
    copy jogged_block,
  )

  expect summary(text)
    == "20.000 acres (871,200 sq ft) Misses the start by 0 ft, within the 1 ft tolerance."
}

test "the first part at fault is named, with its gap and its clauses' numbers" {
  (long_block, long_home) =
    (tied_block.replace("North 1320", "North 1350"), home.replace("South 250", "South 520"))
  expect summary(long_block)
    .starts_with("No acreage: the outline doesn't close. Misses the start by 30 ft, over")
  expect summary("{long_block} {long_home}")
    .starts_with("No acreage: the parcel doesn't close. Misses the start by 30 ft, over")
  expect summary("{tied_block} {long_home}")
    .starts_with("No acreage: exception 1 doesn't close. Misses the start by 270 ft, over")

  opening = "{tied_block} Except the road. Except a lot at the point of beginning,"
  expect summary("{opening} {bow_tie}")
    .starts_with("No acreage: exception 2 crosses itself, at edges 6 and 8.")
  expect summary("{opening} thence East 9 feet")
    .starts_with("No acreage: exception 2 needs at least three edges. Misses the start by 9 ft")
}

test "a clause that's refused for where it stands stops the acreage, and says why" {
  reasons = [
    "clause 1 reaches the point of beginning, but more clauses follow. If it ends a tie, say",
    "clause 1 has a second distance.",
    "in exception 1, clause 6 has no start. Before it, say either “at the point of beginning” or",
    "clause 5 is back at the point of beginning, but more clauses follow. There's only one parcel",
  ]

  for index, text in misworded {
    expect summary(text).starts_with("No acreage: {reasons[index]}")
  }
}

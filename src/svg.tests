import ./plane { foot }
import ./samples { block, block_with, bow_tie, jogged_block, ranch }

fn page(text: Str) -> Text { of(plat.of(text, foot)).replace("&#39;", "'") }

test "the page has the outline to scale, its acreage and its courses" {
  square = page("thence N 660 ft thence E 330 ft thence S 660 ft thence W 330 ft")
  expect square.contains(`points="285.0,530.0 285.0,70.0 515.0,70.0 515.0,530.0 285.0,530.0"`)
  expect square.contains(">5.000 acres (217,800 sq ft)<")
  expect square.contains(">Clause 2: East 330 ft<") and square.contains("1 ft tolerance")
}

test "a page has no acreage or shading if the screen has none" {
  refused = page(each("", bow_tie, block_with("460 feet"), "{block} thence"))
  expect refused.contains("No acreage") and not refused.contains("acres")
  expect not refused.contains("<polygon")
}

test "ties, the parcel and exceptions each have their own dashes, and a key" {
  drawn = page(ranch)
  for (dashes, count) in [("14 4 2 4", 3 + 1), ("none", 4), ("2 3", 8 + 1)] {
    expect drawn.count("dasharray=\"{dashes}\"") == count
  }

  expect drawn.contains(">Tie<") and drawn.contains(">Exception<")
  expect not page(block).contains(each(">Tie<", "Exception"))

  // The 1,350 feet from the section corner to the south line are 460 pixels.
  expect drawn.contains(`<line x1="287.6" y1="70.0" x2="287.6" y2="80.2"`)
  expect drawn.contains(`"389.8,80.2 406.8,80.2 406.8,114.3 389.8,114.3 389.8,80.2" fill="white"`)
}

test "the page says what's taken off, and what isn't" {
  drawn = page("{ranch} EXCEPTING the north 30 feet.")
  expect drawn.contains(">18.737 acres (816,200 sq ft): 20.000 less 1.263 excepted<")
  expect drawn.contains(
    ">Exception 1 is taken off: 1.148 acres (50,000 sq ft), within edges 6 to 9.<"
  )
  expect drawn.contains(
    ">Exception 2 is taken off: 0.115 acres (5,000 sq ft), within edges 12 to 15.<"
  )
  expect drawn.contains(">Exception 3 isn't taken off, since it has no clauses.<")
  expect page("{jogged_block} EXCEPTING the north 30 feet.").contains("Exception 1 isn't taken off")

  refused = page(ranch.replace("East 300", "East 190"))
  expect refused.contains("Exception 1 isn't taken off") and not refused.contains("acres")
}

import ./plane { foot }
import ./samples { block, block_with, bow_tie }

fn page(text: Str) -> Text { of(plat.of(text, foot)) }

test "the page has the outline to scale, its acreage and its courses" {
  square = page("thence N 660 ft thence E 330 ft thence S 660 ft thence W 330 ft")
  expect square.contains(`points="285.0,530.0 285.0,70.0 515.0,70.0 515.0,530.0 285.0,530.0"`)
  expect square.contains(">5.000 acres (217,800 sq ft)<")
  expect square.contains(">Clause 2: East 330 ft<") and square.contains("1 ft tolerance")
}

test "a page has no acreage or shading if the screen has none" {
  refused = page(each("", bow_tie, block_with("460 feet"), "{block} thence"))
  expect refused.contains("No acreage") and not refused.contains("acres")
  expect not refused.contains("<polygon")
}

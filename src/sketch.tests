import ./plane { foot }
import ./samples { block, bow_tie }

fn drawn(text: Str, current: Size?, size: (Int, Int) = (32, 10)) -> Text {
  var frame = Frame.new(size)
  draw(edit frame, plat.of(text, foot), current)
  frame.text()
}

const three_sides = "thence N 100 ft; thence E 200 ft; thence S 100 ft"

test "an open outline, with the caret in its second clause" {
  expect drawn(three_sides, 1).lines() == [
    "               2→",
    "     ⣀⣀⣀⣀⣀⣀⣀⣀⣀⣀⣀⣀⣀⣀⣀⣀⣀⣀⣀⣀⣀⣀⡀",
    "     ⡏⠉⠉⠉⠉⠉⠉⠉⠉⠉⠉⠉⠉⠉⠉⠉⠉⠉⠉⠉⠉⠉⡇",
    "     ⡇                     ⡇",
    "  1  ⡇                     ⡇  3",
    "     ⡇                     ⡇",
    "     ⡇                     ⡇",
    "     ●⠐ ⠐ ⠐ ⠐ ⠐ ⠂ ⠂ ⠂ ⠂ ⠂ ⠂×",
    "",
    " ↑N  ● start  ├─────┤ 50 ft",
  ]
}

test "only the current clause's edge is in its ink" {
  made = plat.of(three_sides, foot)
  view = viewport.fit(made.parcel().outline, 120.0, 120.0, margin)
  current = each(0..3)
  cells = draw_lines(made, view, current)
  for index, edge in made.parcel().outline.edges {
    middle = view.beside(edge, 0.0)
    cell = cells.get(cell_for(middle, "x")) else panic("an edge passes through its middle")
    expect (cell.ink is :current) == (index == current)
  }
}

test "edges keep their clauses' numbers when one clause can't be read" {
  text = "thence N 100 ft; thence oops; thence E 200 ft"
  expect drawn(text, 2).contains("3→")
  expect not drawn(text, 1).contains("→") and not drawn(text, 1).contains("↑1")
}

test "any outline can be drawn in any room" {
  text = each("", block, bow_tie, "thence N .000001 ft", "thence W 1000000 ft thence N .000001 ft")
  (columns, rows) = (each(0, 1, 5, 300), each(0, 1, 2, 100))
  picture = drawn(text, none, (columns, rows))
  if columns == 300 and rows == 100 { expect picture.count("●") == 2 }
}

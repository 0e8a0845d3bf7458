import ./plane { foot }
import ./samples { block, bow_tie, tied_block }

fn drawn(text: Str, current: Size?, size: (Int, Int) = (32, 10)) -> Text {
  var frame = Frame.new(size)
  draw(
    edit frame,
    plat.of(text, foot),
    if current is some(index) { :clause(index) } else { :opening(0) },
  )
  frame.text()
}

const three_sides = "thence N 100 ft; thence E 200 ft; thence S 100 ft"

test "an open outline, with the caret in its second clause" {
  expect drawn(three_sides, 1).lines() == [
    "               2→",
    "     ⣀⣀⣀⣀⣀⣀⣀⣀⣀⣀⣀⣀⣀⣀⣀⣀⣀⣀⣀⣀⣀⣀⡀",
    "     ⡏⠉⠉⠉⠉⠉⠉⠉⠉⠉⠉⠉⠉⠉⠉⠉⠉⠉⠉⠉⠉⠉⡇",
    "     ⡇                     ⡇",
    "  1  ⡇                     ⡇  3",
    "     ⡇                     ⡇",
    "     ⡇                     ⡇",
    "     ●⠐ ⠐ ⠐ ⠐ ⠐ ⠂ ⠂ ⠂ ⠂ ⠂ ⠂×",
    "",
    " ↑N  ● start  ├─────┤ 50 ft",
  ]
}

test "only the current clause's edge is in its ink" {
  made = plat.of(three_sides, foot)
  all = strokes.of(made)
  view = viewport.fit(all, 120.0, 120.0, margin)
  current = each(0..3)
  cells = draw_lines(made, all, view, current)
  for index, edge in all {
    middle = view.beside(edge, 0.0)
    cell = cells.get(cell_for(middle, "x")) else panic("an edge passes through its middle")
    expect (cell.ink is :current) == (index == current)
  }
}

test "edges keep their clauses' numbers when one clause can't be read" {
  text = "thence N 100 ft; thence oops; thence E 200 ft"
  expect drawn(text, 2).contains("3→")
  expect not drawn(text, 1).contains("→") and not drawn(text, 1).contains("↑1")
}

test "any outline can be drawn in any room" {
  text = each("", block, bow_tie, "thence N .000001 ft", "thence W 1000000 ft thence N .000001 ft")
  (columns, rows) = (each(0, 1, 5, 300), each(0, 1, 2, 100))
  picture = drawn(text, none, (columns, rows))
  if columns == 300 and rows == 100 { expect picture.count("●") == 2 }
}

const with_lot = """
  Commencing at a pin; thence E 80 ft to the point of beginning; thence N 100 ft; thence E 200 ft;
  thence S 100 ft; thence W 200 ft. Except, commencing at the point of beginning; thence N 70 E 80 ft
  to the point of beginning; thence N 50 ft; thence E 90 ft; thence S 50 ft; thence W 90 ft.
  """

test "a tie is dashed, the parcel is solid and an exception is dotted" {
  expect drawn(with_lot, 0, (48, 12)).lines() == [
    "                              3",
    "               ⣀⣀⣀⣀⣀⣀⣀⣀⣀⣀⣀⣀⣀⣀⣀⣀⣀⣀⣀⣀⣀⣀⣀⣀⣀⣀⣀⣀⣀⣀",
    "               ⡇                 8          ⢸",
    "               ⡇          ⠄⠄⠄⠄⠄⠄⠄⠄⠄⠄⠄⠄⠄⠤    ⢸",
    "               ⡇          ⠅            ⠨    ⢸",
    "            2  ⡇       7  ⠅            ⠨  9 ⢸  4",
    "               ⡇    6     ⠅            ⠨    ⢸",
    "         1→    ⡇      ⢀ ⠤⠔⠃⠂⠂⠂⠂⠂⠂⠂⠂⠂⠂⠂⠂⠊    ⢸",
    "               ⡇  ⡠⠤ ⠉⠁         10          ⢸",
    "   ⠰⠶ ⠶⠶ ⠶⠶ ⠶⠶ ●⠛⠒⠒⠒⠒⠒⠒⠒⠒⠒⠒⠒⠒⠒⠒⠒⠒⠒⠒⠒⠒⠒⠒⠒⠒⠒⠒⠒⠚",
    "                              5",
    " ↑N  ● start  ├──────┤ 50 ft",
  ]
}

test "an exception shows, however small it is" {
  lot = "thence S 1 ft thence E 1 ft thence N 1 ft thence W 1 ft"
  tie = "thence S {each(15..25)} E {each(500, 540)} ft to the true point of beginning"
  made = plat.of("{tied_block} Except at the point of beginning {tie} {lot}", foot)
  all = strokes.of(made)
  cells = draw_lines(made, all, viewport.fit(all, 76.0, 52.0, margin), none)
  expect cells.values().any(cell => cell.ink is :exception)
}

test "a tie runs out of sight in any direction, however long it is, and leaves the last row alone" {
  way = each("N", "NE", "E", "SE", "S", "SW", "W", "NW")
  room = (38, 13)
  outline = each(three_sides, "thence N .000001 ft", "thence oops")
  tie = "thence E 1000000 ft thence {way} 1000000 ft to the true point of beginning"
  picture = drawn("{tie} {outline}", 2, room)
  expect picture.lines()[12] == drawn(outline, 0, room).lines()[12]
  expect picture.chars.any(char => char is '\u{2801}'..='\u{28ff}')
}

test "ties count toward the scale while the caret is in any, even in a clause that can't be read" {
  text = with_lot.replace("N 70 E", "oops thence N 70 E")
  for clause in 0..11 {
    expect drawn(text, clause, (32, 20)).ends_with("100 ft") == (clause is 0 | 5 | 6)
  }
}

// Draws a plat on the terminal. Its lines are braille, which has 2 by 4 dots in a cell, and those
// are about as far apart across as down.
import math { tau }
import extra/tui { Frame, Style }
import ./plane { Point, feet_text, nearest_int }
import ./plat { Plat }
import ./segments { Segment }
import ./viewport { Spot, Viewport }

// A cell has only one color, which is that of the last line drawn through it.
table Ink  | style: Style {
  gap      | Style { color: :red }
  edge     | Style { color: :cyan }
  crossing | Style { color: :red, bold: true }
  current  | Style { color: :yellow, bold: true }
}

data Cell { dots: u8 = 0, ink: Ink = :edge }

// The bit for each dot of a braille character, by its row and column.
const dot_bits: [[u8; 2]; 4] = [[0x01, 0x08], [0x02, 0x10], [0x04, 0x20], [0x40, 0x80]]
const blank_braille = 0x2800

// These are in dots.
const margin = 7.0
const label_distance = 5.5

// `current` is the clause whose edge is highlighted. With none, it's the starting point that is.
pub fn draw(edit frame: Frame, plat: Plat, current: Size?) {
  if frame.columns == 0 or frame.rows < 2 { return }

  // The last row is for the scale.
  view =
    viewport.fit(plat.parcel().outline, F64(frame.columns * 2), F64((frame.rows - 1) * 4), margin)
  current_edge = if current is some(clause) {
    plat.parcel().edge_clauses.find(clause)
  } else {
    none
  }

  for (column, row), cell in draw_lines(plat, view, current_edge) {
    braille = Char.of(blank_braille + u32(cell.dots)) else panic("braille is a block of Unicode")
    frame.put(column, row, "{braille}", cell.ink.style)
  }

  draw_labels(edit frame, plat, view, current_edge)
  if not plat.parcel().outline.closes {
    put(edit frame, view.place(plat.parcel().outline.miss), "×", Ink.gap.style)
  }

  start_style = if current is none { Ink.current.style } else { Style { color: :green } }
  put(edit frame, view.place(Point {}), "●", start_style)

  legend = Style { dim: true }
  frame.put(1, frame.rows - 1, "↑N  ● start", legend)
  if not plat.parcel().outline.edges.is_empty() {
    (length, dots) = view.scale_bar(F64(frame.columns) * 0.6)
    bar = "├{"─".repeat(max(nearest_int(dots / 2.0) - 1, 0))}┤"
    frame.append("  {bar} {feet_text(length)}", legend)
  }
}

type Cells = Map<(Int, Int), Cell>

fn draw_lines(plat: Plat, view: Viewport, current_edge: Size?) -> Cells {
  edges = plat.parcel().outline.edges
  var cells = Map<(Int, Int), Cell>()
  draw_line(edit cells, view, Segment { from: plat.parcel().outline.miss, to: Point {} }, :gap)
  for edge in edges { draw_line(edit cells, view, edge, :edge) }
  if plat.parcel().outline.crossing is some(crossing) {
    for index in [crossing.first, crossing.second] {
      if edges.get(index) is some(edge) { draw_line(edit cells, view, edge, :crossing) }
    }
  }

  if current_edge is some(index) { draw_line(edit cells, view, edges[index], :current) }
  cells
}

// The gap is dotted and the current edge is thick, so that neither depends on color.
fn draw_line(edit cells: Cells, view: Viewport, line: Segment, ink: Ink) {
  (from, to) = (view.place(line.from), view.place(line.to))
  (across, down) = (to.x - from.x, to.y - from.y)
  steps = nearest_int(max(across.abs(), down.abs())) + 1
  for step in 0..=steps {
    if ink is :gap and step % 4 != 2 { continue }
    part = F64(step) / F64(steps)
    (x, y) = (nearest_int(from.x + across * part), nearest_int(from.y + down * part))
    set_dot(edit cells, x, y, ink)
    if ink is :current {
      if across.abs() > down.abs() {
        set_dot(edit cells, x, y + 1, ink)
      } else {
        set_dot(edit cells, x + 1, y, ink)
      }
    }
  }
}

fn set_dot(edit cells: Cells, x: Int, y: Int, ink: Ink) {
  edit cell = cells.get_or_insert((x.floor_div(2), y.floor_div(4)), Cell {})
  cell.dots |= dot_bits[y.floor_mod(4)][x.floor_mod(2)]
  cell.ink = ink
}

// Numbers each edge by its clause, where there's room. The current one always has its number, with
// an arrow that shows which way it's walked.
fn draw_labels(edit frame: Frame, plat: Plat, view: Viewport, current_edge: Size?) {
  edges = plat.parcel().outline.edges
  var taken = Set<(Int, Int)>()
  if current_edge is some(index) {
    label = "{plat.parcel().edge_clauses[index] + 1}{arrow(edges[index])}"
    spot = view.beside(edges[index], label_distance)
    _ = reserve(edit taken, spot, label)
    put(edit frame, spot, label, Style { ..Ink.current.style, reverse: true })
  }

  for index, edge in edges {
    (from, to) = (view.place(edge.from), view.place(edge.to))
    if index == current_edge or (to.x - from.x).hypot(to.y - from.y) < label_distance { continue }
    label = "{plat.parcel().edge_clauses[index] + 1}"
    spot = view.beside(edge, label_distance)
    if reserve(edit taken, spot, label) { put(edit frame, spot, label, Style {}) }
  }
}

fn arrow(edge: Segment) -> Str {
  step = edge.to.minus(edge.from)
  eighths = nearest_int(F64(step.east).atan2(F64(step.north)) / tau * 8.0)
  ["↑", "↗", "→", "↘", "↓", "↙", "←", "↖"][eighths.floor_mod(8)]
}

// Takes a label's cells, unless it would run into another label.
fn reserve(edit taken: Set<(Int, Int)>, spot: Spot, label: Str) -> Bool {
  (first, row) = cell_for(spot, label)
  end = first + label.char_count()
  for column in first - 1..=end {
    if taken.has((column, row)) { return false }
  }

  for column in first..end { taken.add((column, row)) }
  true
}

// Returns the column and row at which text starts, for it to be centered on a spot.
fn cell_for(spot: Spot, text: Str) -> (Int, Int) {
  (nearest_int(spot.x - F64(text.char_count() - 1)).floor_div(2), nearest_int(spot.y).floor_div(4))
}

fn put(edit frame: Frame, spot: Spot, text: Str, style: Style) {
  (column, row) = cell_for(spot, text)
  frame.put(column, row, text, style)
}

// Draws a plat on the terminal. Its lines are braille, which has 2 by 4 dots in a cell, and those
// are about as far apart across as down.
import math { tau }
import extra/tui { Frame, Style }
import ./plane { Point, feet_text, nearest_int }
import ./plat { Caret, Plat }
import ./segments { Segment }
import ./strokes { Role, Stroke }
import ./tract { Tract }
import ./viewport { Spot, Viewport }

// A cell has only one color, which is the last here of those that are drawn through it.
table Ink   | style: Style {
  gap       | Style { color: :red }
  tie       | Style { dim: true }
  edge      | Style { color: :cyan }
  exception | Style { color: :magenta }
  crossing  | Style { color: :red, bold: true }
  current   | Style { color: :yellow, bold: true }
}

data Cell { dots: u8 = 0, ink: Ink = :gap }

// The bit for each dot of a braille character, by its row and column.
const dot_bits: [[u8; 2]; 4] = [[0x01, 0x08], [0x02, 0x10], [0x04, 0x20], [0x40, 0x80]]
const blank_braille = 0x2800

// These are in dots.
const margin = 7.0
const label_distance = 5.5

// The title has a key to the lines, since there's no room for one beside the scale.
pub fn title(plat: Plat) -> Text {
  var text = "Sketch"
  if plat.tracts.any(tract => not tract.tie.is_empty()) { text += "  - - tie" }
  if plat.tracts[1..].any(tract => tract.part.has_clauses()) { text += "  ··· exception" }
  text
}

// It highlights the edge of the caret's clause, or the point that its opening words name.
pub fn draw(edit frame: Frame, plat: Plat, caret: Caret) {
  if frame.columns == 0 or frame.rows < 2 { return }
  current = caret.clause_index()

  // A long tie would shrink the block, so ties run out of sight unless the caret is in one.
  all = strokes.of(plat)
  is_in_tie = current is some(clause) and plat.tracts.any(tract => tract.part.has_in_tie(clause))
  fitted = all.filter(stroke => is_in_tie or stroke.role is not :tie)

  // The last row is for the scale.
  view = viewport.fit(fitted, F64(frame.columns * 2), F64((frame.rows - 1) * 4), margin)
  shown = all.filter_map(stroke => Stroke { ..stroke, line: try view.clip(stroke.line) })
  cells = draw_lines(plat, shown, view, current)
  for (column, row), cell in cells {
    braille = Char.of(blank_braille + u32(cell.dots)) else panic("braille is a block of Unicode")
    frame.put(column, row, "{braille}", cell.ink.style)
  }

  draw_labels(edit frame, shown, view, current, cells)
  for tract in plat.tracts {
    if not tract.outline.closes {
      put(edit frame, view.place(tract.gap().from), "×", Ink.gap.style)
    }
  }

  put(edit frame, view.place(Point {}), "●", Style { color: :green })
  if caret is :opening(part) { highlight_origin(edit frame, view, plat.tracts[part]) }

  frame.put(0, frame.rows - 1, " ".repeat(frame.columns), Style {})  // A tie may reach this row.
  legend = Style { dim: true }
  frame.put(1, frame.rows - 1, "↑N  ● start", legend)
  if not fitted.is_empty() {
    (length, dots) = view.scale_bar(F64(frame.columns) * 0.6)
    bar = "├{"─".repeat(max(nearest_int(dots / 2.0) - 1, 0))}┤"
    frame.append("  {bar} {feet_text(length)}", legend)
  }
}

fn highlight_origin(edit frame: Frame, view: Viewport, tract: Tract) {
  origin = tract.origin
  if tract.part.start is none or view.clip(Segment { from: origin, to: origin }) is none { return }
  put(
    edit frame,
    view.place(origin),
    if origin == (Point {}) { "●" } else { "○" },
    Ink.current.style,
  )
}

type Cells = Map<(Int, Int), Cell>

fn draw_lines(plat: Plat, all: [Stroke], view: Viewport, current: Size?) -> Cells {
  var cells = Map<(Int, Int), Cell>()
  for part, tract in plat.tracts {
    draw_line(edit cells, view, tract.gap(), :gap, :sparse)

    // A very small exception could fall between the dots of its pattern.
    if part > 0 and not tract.outline.edges.is_empty() {
      start = view.place(tract.start)
      set_dot(edit cells, nearest_int(start.x), nearest_int(start.y), :exception)
    }
  }

  for stroke in all {
    ink = ink_of(stroke.clause == current, stroke.is_crossing, stroke.role)
    draw_line(edit cells, view, stroke.line, ink, pattern_of(stroke.role))
  }

  cells
}

table ink_of(is_current: Bool, is_crossing: Bool, role: Role) -> Ink {
  true | _    | _          => :current
  _    | true | _          => :crossing
  _    | _    | :tie       => :tie
  _    | _    | :parcel    => :edge
  _    | _    | :exception => :exception
}

// Each kind of line has its own pattern, so that none depends on color. The gap's is `sparse`.
type Pattern = solid | dashed | dotted | sparse

table pattern_of(role: Role) -> Pattern {
  :tie       => :dashed
  :parcel    => :solid
  :exception => :dotted
}

// Dashes and dots go by the dot's column or row, so that two lines that run along each other don't
// fill in each other's spaces. A sparse line is counted from its own start, in `draw_line`.
fn has_dot(pattern: Pattern, position: Int) -> Bool {
  match pattern {
    :solid | :sparse => true
    :dashed => position.floor_mod(6) < 4
    :dotted => position.floor_mod(2) == 0
  }
}

// The current edge is thick, so that it doesn't depend on color either.
fn draw_line(edit cells: Cells, view: Viewport, line: Segment, ink: Ink, pattern: Pattern) {
  (from, to) = (view.place(line.from), view.place(line.to))
  (across, down) = (to.x - from.x, to.y - from.y)
  is_level = across.abs() > down.abs()
  steps = nearest_int(max(across.abs(), down.abs())) + 1
  for step in 0..=steps {
    if pattern is :sparse and step % 4 != 2 { continue }
    part = F64(step) / F64(steps)
    (x, y) = (nearest_int(from.x + across * part), nearest_int(from.y + down * part))

    // However short the current edge is, some of it shows.
    is_current_end = ink is :current and (step == 0 or step == steps)
    if not has_dot(pattern, if is_level { x } else { y }) and not is_current_end { continue }
    set_dot(edit cells, x, y, ink)
    if ink is :current {
      if is_level { set_dot(edit cells, x, y + 1, ink) } else { set_dot(edit cells, x + 1, y, ink) }
    }
  }
}

fn set_dot(edit cells: Cells, x: Int, y: Int, ink: Ink) {
  edit cell = cells.get_or_insert((x.floor_div(2), y.floor_div(4)), Cell {})
  cell.dots |= dot_bits[y.floor_mod(4)][x.floor_mod(2)]
  if Int(ink) > Int(cell.ink) { cell.ink = ink }
}

// Numbers each edge by its clause, where there's room. The current one always has its number, with
// an arrow that shows which way it's walked.
fn draw_labels(edit frame: Frame, all: [Stroke], view: Viewport, current: Size?, cells: Cells) {
  var taken = Set<(Int, Int)>()
  if all.first_where(stroke => stroke.clause == current) is some(stroke) {
    label = "{stroke.clause + 1}{arrow(stroke.line)}"
    spot = view.beside(stroke, label_distance)
    _ = reserve(edit taken, spot, label)
    put(edit frame, spot, label, Style { ..Ink.current.style, reverse: true })
  }

  for stroke in all {
    (from, to) = (view.place(stroke.line.from), view.place(stroke.line.to))
    if stroke.clause == current or (to.x - from.x).hypot(to.y - from.y) < label_distance {
      continue
    }

    label = "{stroke.clause + 1}"
    spot = view.beside(stroke, label_distance)

    // One label inside the parcel could hide the whole of a small exception.
    if stroke.role is not :parcel and covers_line(cells, spot, label) { continue }
    if reserve(edit taken, spot, label) { put(edit frame, spot, label, Style {}) }
  }
}

fn covers_line(cells: Cells, spot: Spot, label: Str) -> Bool {
  (first, row) = cell_for(spot, label)
  for column in first..first + label.char_count() {
    if cells.has((column, row)) { return true }
  }

  false
}

fn arrow(edge: Segment) -> Str {
  step = edge.to.minus(edge.from)
  eighths = nearest_int(F64(step.east).atan2(F64(step.north)) / tau * 8.0)
  ["↑", "↗", "→", "↘", "↓", "↙", "←", "↖"][eighths.floor_mod(8)]
}

// Takes a label's cells, unless it would run into another label.
fn reserve(edit taken: Set<(Int, Int)>, spot: Spot, label: Str) -> Bool {
  (first, row) = cell_for(spot, label)
  end = first + label.char_count()
  for column in first - 1..=end {
    if taken.has((column, row)) { return false }
  }

  for column in first..end { taken.add((column, row)) }
  true
}

// Returns the column and row at which text starts, for it to be centered on a spot.
fn cell_for(spot: Spot, text: Str) -> (Int, Int) {
  (nearest_int(spot.x - F64(text.char_count() - 1)).floor_div(2), nearest_int(spot.y).floor_div(4))
}

fn put(edit frame: Frame, spot: Spot, text: Str, style: Style) {
  (column, row) = cell_for(spot, text)
  frame.put(column, row, text, style)
}

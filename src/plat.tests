// Draws outlines on a small grid, where edges often cross, touch or run along each other. Each is
// turned by some angle and written out in words, and its verdict is compared with that of a model,
// which follows "Closing and crossing" in NOTES.md and uses none of the program's geometry.
import random
import ./choices { one_of }
import ./plane { foot }
import ./reversal

// The side of one of the grid's squares, in feet.
const spacing = 100

data Peg { x: Int, y: Int }
data Line { from: Peg, to: Peg }

fn Line.dx(self) -> Int { @to.x - @from.x }

fn Line.dy(self) -> Int { @to.y - @from.y }

fn Line.has(self, peg: Peg) -> Bool {
  (x, y) = (peg.x - @from.x, peg.y - @from.y)
  if @from == @to { return peg == @from }
  x * @dy() == y * @dx() and 0 <= x * @dx() + y * @dy() <= @dx() * @dx() + @dy() * @dy()
}

// Returns the ends of either line that are on the other.
fn shared_ends(a: Line, b: Line) -> List<Peg> {
  [a.from, a.to, b.from, b.to].filter(peg => a.has(peg) and b.has(peg))
}

// Returns where two lines cross away from their ends, by Cramer's rule.
fn crossing_of(a: Line, b: Line) -> (F64, F64)? {
  (x, y) = (b.from.x - a.from.x, b.from.y - a.from.y)
  determinant = a.dx() * b.dy() - a.dy() * b.dx()
  if determinant == 0 { return none }

  along_a = F64(x * b.dy() - y * b.dx()) / F64(determinant)
  along_b = F64(x * a.dy() - y * a.dx()) / F64(determinant)
  if not (0.0 < along_a < 1.0 and 0.0 < along_b < 1.0) { return none }
  (F64(a.from.x) + along_a * F64(a.dx()), F64(a.from.y) + along_a * F64(a.dy()))
}

// The lines start at (0, 0), and the tolerance is in feet.
data Drawing { lines: List<Line>, tolerance: Int }

fn Drawing.gap(self) -> Line {
  Line { from: @lines[@lines.size - 1].to, to: Peg { x: 0, y: 0 } }
}

fn Drawing.is_near(self, x: F64, y: F64, peg: Peg) -> Bool {
  (x - F64(peg.x)).hypot(y - F64(peg.y)) * F64(spacing) <= F64(@tolerance)
}

fn Drawing.closes(self) -> Bool { @is_near(0.0, 0.0, @gap().from) }

// Whether two edges meet where they mustn't. The one after the last is the gap.
fn Drawing.is_fault(self, first: Int, second: Int) -> Bool {
  last = @lines.size - 1
  if second > last and (first == 0 or first == last or not @closes()) { return false }

  (a, b) = (@lines[first], if second > last { @gap() } else { @lines[second] })
  (ends, crossing) = (shared_ends(a, b), crossing_of(a, b))
  if second == first + 1 { return ends.any(peg => peg != a.to) }
  if first > 0 or second != last { return not ends.is_empty() or crossing is not none }

  // The last edge may nick the first, or end on it, or run on past the start.
  ends.has(a.to)
    or ends.has(b.from)
    or (crossing is some((x, y)) and not (@is_near(x, y, a.from) and @is_near(x, y, b.to)))
}

fn Drawing.has_fault(self) -> Bool {
  for second in 1..=@lines.size {
    for first in 0..second {
      if @is_fault(first, second) { return true }
    }
  }

  false
}

// Adds up the width that's inside the outline, halfway up each row of squares.
fn Drawing.square_feet(self) -> F64 {
  var squares = 0.0
  for row in -reach..reach {
    y = F64(row) + 0.5
    var sides = (@lines + [@gap()])
      .filter(line => (F64(line.from.y) < y) != (F64(line.to.y) < y))
      .map(line => F64(line.from.x) + (y - F64(line.from.y)) * F64(line.dx()) / F64(line.dy()))
    sides.sort_by(x => x)
    for at in 0..sides.size by 2 { squares += sides[at + 1] - sides[at] }
  }

  squares * F64(spacing * spacing)
}

fn Drawing.description(self, turn: F64) -> Text { "Beginning at the well{words_for(@lines, turn)}" }

fn words_for(lines: [Line], turn: F64) -> Text {
  var text = ""
  for line in lines {
    radians = F64(line.dx()).atan2(F64(line.dy())) + turn
    (east, north) = (radians.sin(), radians.cos())
    seconds = plane.nearest_int(east.abs().atan2(north.abs()).to_degrees() * 3600.0 * 1e6)
    angle = "{seconds / 3_600_000_000}°{seconds / 60_000_000 % 60}'"
      + "{plane.millionths_text(seconds % 60_000_000)}\""
    feet = F64(line.dx()).hypot(F64(line.dy())) * F64(spacing)
    (pole, side) = (if north < 0.0 { "S" } else { "N" }, if east < 0.0 { "W" } else { "E" })
    text += "; thence {pole} {angle} {side} {feet.to_fixed(6)} feet"
  }

  text
}

// No peg is further than this from the start, either way.
const reach = 4

// Most of these end at the start or near it. No miss is exactly the tolerance.
fn drawing(edit rng: random.Rng) -> Drawing {
  var lines = List<Line>(), here = Peg { x: 0, y: 0 }
  count = rng.between(3, 7)
  while lines.size < count {
    most = if lines.size == count - 1 { rng.below(3) } else { reach }
    next = Peg { x: rng.between(-most, most), y: rng.between(-most, most) }
    if next != here { lines.push(Line { from: here, to: next }) }
    here = next
  }

  Drawing { lines, tolerance: rng.below(4) * spacing + 1 }
}

test "a drawn outline has the model's verdict and area, both ways round" (seed: u64) {
  var rng = random.new(seed)
  for _ in 0..50 {
    drawn = drawing(edit rng)
    text = drawn.description(if rng.chance(0.25) { 0.0 } else { rng.float() * 7.0 })
    verdict = of(text, drawn.tolerance * foot).verdict()
    backward = of(reversal.reverse(text), drawn.tolerance * foot).verdict()
    if drawn.has_fault() {
      expect verdict is :crosses(pair) and drawn.is_fault(pair.first, pair.second)
      expect backward is :crosses(_)
    } else if not drawn.closes() {
      expect verdict is :misses and backward is :misses
    } else if crossing_of(drawn.lines[0], drawn.lines[drawn.lines.size - 1]) is none {
      expect verdict is :area(square_feet) and (square_feet - drawn.square_feet()).abs() < 0.01
      expect backward == verdict
    } else {
      // A nick leaves a small loop, which has no one right area.
      expect verdict is :area(_) and backward == verdict
    }
  }
}

// A rectangle of the grid's squares, less a square notch in the corner that's furthest from `peg`.
data Lot { peg: Peg, width: Int, height: Int, notch: Int }

fn Lot.squares(self) -> Set<Peg> {
  var squares = Set<Peg>()
  for x in 0..@width {
    for y in 0..@height {
      if x < @width - @notch or y < @height - @notch {
        squares.add(Peg { x: @peg.x + x, y: @peg.y + y })
      }
    }
  }

  squares
}

fn lines_through(pegs: [Peg]) -> List<Line> {
  List
    .filled_by(pegs.size - 1, i => Line { from: pegs[i], to: pegs[i + 1] })
    .filter(line => line.from != line.to)
}

fn any_peg(edit rng: random.Rng) -> Peg { Peg { x: rng.between(-9, 9), y: rng.between(-9, 9) } }

// The clauses of a tie from `origin`, if it takes one, and then those of the outline.
fn Lot.words(self, origin: Peg, turn: F64, edit rng: random.Rng) -> Text {
  tie = lines_through([origin, if rng.chance(0.5) { origin } else { any_peg(edit rng) }, @peg])
  (w, h, n) = (@width, @height, @notch)
  var pegs = [(0, 0), (w, 0), (w, h - n), (w - n, h - n), (w - n, h), (0, h), (0, 0)].map(
    ((x, y)) => Peg { x: @peg.x + x, y: @peg.y + y }
  )
  if rng.chance(0.5) { pegs.reverse() }

  arrival = if tie.is_empty() { "" } else { " to the true point of beginning" }
  "{words_for(tie, turn)}{arrival}{words_for(lines_through(pegs), turn)}."
}

// Returns the first exception that's over its allowance, by counting squares.
fn first_astray(parcel: Lot, exceptions: [Lot], tolerance: Int) -> Size? {
  for index, lot in exceptions {
    squares = lot.squares().difference(parcel.squares()).size
      + exceptions[..index].sum(earlier => earlier.squares().intersection(lot.squares()).size)
    if squares * spacing * spacing > 1 + tolerance * max(lot.width, lot.height) * spacing {
      return index + 1
    }
  }

  none
}

test "ties and exceptions leave the squares that the model counts, both ways round" (seed: u64) {
  var rng = random.new(seed)
  for _ in 0..30 {
    turn = if rng.chance(0.25) { 0.0 } else { rng.float() * 7.0 }
    (side, commencement) = (rng.between(2, 9), any_peg(edit rng))
    parcel = Lot { peg: Peg { x: 0, y: 0 }, width: side, height: side, notch: rng.below(side) }
    var text = "Beginning at the well{parcel.words(commencement, turn, edit rng)}"
    var exceptions = List<Lot>()
    for _ in 0..rng.between(0, 4) {
      peg = Peg { x: rng.between(-1, side - 1), y: rng.between(0, side - 2) }
      (width, height) = (rng.between(1, 3), rng.between(1, 3))
      lot = Lot { peg, width, height, notch: rng.below(min(width, height)) }
      (name, origin) = one_of(edit rng, [("beginning", parcel.peg), ("commencement", commencement)])
      text += " Except a lot at the point of {name}{lot.words(origin, turn, edit rng)}"
      exceptions.push(lot)
    }

    tolerance = one_of(edit rng, [1, 50, 100, 199])
    left = parcel.squares().size - exceptions.sum(lot => lot.squares().size)
    for words in [text, reversal.reverse(text)] {
      made = of(words, tolerance * foot)
      if first_astray(parcel, exceptions, tolerance) is some(part) {
        expect made.verdict() is :strays(_) and made.reported_part() == part
      } else if left <= 0 {
        expect made.verdict() is :nothing_left
      } else {
        expect made.verdict() is :area(net) and (net - F64(left * spacing * spacing)).abs() < 0.01
      }
    }

    expect reversal.reverse(reversal.reverse(text)) == text
  }
}

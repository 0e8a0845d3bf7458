import random
import ./plane { Point, nearest_int }

// The ring through these corners, which are in feet, once it's turned by an angle about (0, 0).
fn ring(corners: [(Int, Int)], turn: F64 = 0.0) -> List<Segment> {
  points = corners.map(((x, y)) => Point {
    east: nearest_int(F64(x * foot) * turn.cos() - F64(y * foot) * turn.sin()),
    north: nearest_int(F64(x * foot) * turn.sin() + F64(y * foot) * turn.cos()),
  })

  List.filled_by(points.size, i => Segment { from: points[i], to: points[(i + 1) % points.size] })
}

fn square(x: Int, y: Int, side: Int) -> List<Segment> {
  ring([(x, y), (x + side, y), (x + side, y + side), (x, y + side)])
}

test "squares that are the same, nested, overlapping, touching or apart" {
  (x, y, side, expected) = each(
    (0, 0, 10, 100.0),
    (2, 3, 4, 16.0),
    (0, 0, 4, 16.0),
    (7, -8, 10, 6.0),
    (10, 0, 10, 0.0),
    (3, 10, 4, 0.0),
    (10, 10, 4, 0.0),
    (0, 50, 10, 0.0),
  )

  expect square_feet(square(0, 0, 10), square(x, y, side)) == expected
  expect square_feet(square(x, y, side), square(0, 0, 10)) == expected
}

test "ground is shared though no corner is inside, and not across a notch though all of them are" {
  diamond = ring([(5, -2), (12, 5), (5, 12), (-2, 5)])
  expect (square_feet(square(0, 0, 10), diamond) - 82.0).abs() < 1e-9

  notched = ring([(0, 0), (10, 0), (10, 10), (6, 10), (6, 1), (4, 1), (4, 10), (0, 10)])
  expect square_feet(notched, square(2, 2, 6)) == 24.0
}

// Columns that are 10 feet wide stand side by side, from (x, y) eastward.
data Skyline { x: Int, y: Int, heights: List<Int> }

fn skyline(edit rng: random.Rng) -> Skyline {
  heights = List.filled_by(rng.between(1, 6), _ => rng.between(1, 6))
  Skyline { x: rng.between(-3, 3), y: rng.between(-3, 3), heights }
}

fn Skyline.corners(self, is_backward: Bool) -> List<(Int, Int)> {
  var corners: List<(Int, Int)> = [(@heights.size, 0), (0, 0)]
  for column, height in @heights { corners.extend([(column, height), (column + 1, height)]) }
  if is_backward { corners.reverse() }
  corners.map(((x, y)) => ((@x + x) * 10, (@y + y) * 10))
}

fn Skyline.cells(self) -> Set<(Int, Int)> {
  var cells = Set<(Int, Int)>()
  for column, height in @heights {
    for row in 0..height { cells.add((@x + column, @y + row)) }
  }

  cells
}

test "at any slant, and either way round, two shapes share the cells that both cover" (seed: u64) {
  var rng = random.new(seed)
  for _ in 0..50 {
    (one, other) = (skyline(edit rng), skyline(edit rng))
    turn = if rng.chance(0.25) { 0.0 } else { rng.float() * 7.0 }
    one_ring = ring(one.corners(rng.chance(0.5)), turn)
    other_ring = ring(other.corners(rng.chance(0.5)), turn)
    expected = F64(one.cells().intersection(other.cells()).size * 100)
    expect (square_feet(one_ring, other_ring) - expected).abs() < 0.001
  }
}

// Fits an outline into a picture, with north up and the same scale both ways.
import ./plane { Point, foot }
import ./segments { Segment }
import ./survey { Survey }

// A place in a picture, from its top left corner.
pub data Spot { x: F64, y: F64 }

// `scale` is the picture's units for each of the ground's.
pub type Viewport { start: Spot, scale: F64, is_clockwise: Bool }

// Centers the outline in a picture of this size, with `margin` to spare on each side.
pub fn fit(outline: Survey, width: F64, height: F64, margin: F64) -> Viewport {
  var west = 0, east = 0, south = 0, north = 0, winding = 0.0
  for edge in outline.edges {
    (west, east) = (min(west, edge.to.east), max(east, edge.to.east))
    (south, north) = (min(south, edge.to.north), max(north, edge.to.north))
    winding += F64(edge.side(Point {}))
  }

  // A straight line has no width, so it's only its length that sets the scale.
  scale = min(
    max(width - 2.0 * margin, 1.0) / F64(max(east - west, 1)),
    max(height - 2.0 * margin, 1.0) / F64(max(north - south, 1)),
  )

  start = Spot {
    x: (width - F64(east + west) * scale) / 2.0,
    y: (height + F64(north + south) * scale) / 2.0,
  }

  Viewport { start, scale, is_clockwise: winding <= 0.0 }
}

pub fn Viewport.place(self, point: Point) -> Spot {
  Spot { x: @start.x + F64(point.east) * @scale, y: @start.y - F64(point.north) * @scale }
}

// Returns the spot that's this far outside the middle of an edge, for its label.
pub fn Viewport.beside(self, edge: Segment, distance: F64) -> Spot {
  (from, to) = (@place(edge.from), @place(edge.to))
  step = edge.to.minus(edge.from)
  to_left = (if @is_clockwise { distance } else { -distance }) / max(step.length(), 1.0)
  Spot {
    x: (from.x + to.x) / 2.0 - F64(step.north) * to_left,
    y: (from.y + to.y) / 2.0 - F64(step.east) * to_left,
  }
}

// Returns the longest round length that fits in `room`, and its size in the picture.
pub fn Viewport.scale_bar(self, room: F64) -> (Int, F64) {
  var length = 1, power = 1
  while power <= 1_000_000_000 * foot {
    for multiple in [1, 2, 5] {
      if F64(multiple * power) * @scale <= room { length = multiple * power }
    }

    power *= 10
  }

  (length, F64(length) * @scale)
}

test "an outline is centered, with north up and its labels outside" {
  outline = survey.of([Point { north: 40 }, Point { east: 10 }], 0)
  view = fit(outline, 200.0, 100.0, 10.0)
  expect view.place(Point {}) == Spot { x: 90.0, y: 90.0 }
  expect view.place(outline.miss) == Spot { x: 110.0, y: 10.0 }
  expect view.beside(outline.edges[0], 5.0) == Spot { x: 85.0, y: 50.0 }
  expect view.scale_bar(50.0) == (20, 40.0)
}

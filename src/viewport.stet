// Fits a sketch into a picture, with north up and the same scale both ways.
import ./plane { Point, foot, nearest_int }
import ./segments { Segment }
import ./strokes { Stroke }
import ./survey

// A place in a picture, from its top left corner.
pub data Spot { x: F64, y: F64 }

// `scale` is the picture's units for each of the ground's.
pub type Viewport { start: Spot, scale: F64, width: F64, height: F64 }

// Centers these strokes and the point of beginning in a picture of this size, with `margin` to
// spare on each side.
pub fn fit(shown: [Stroke], width: F64, height: F64, margin: F64) -> Viewport {
  var west = 0, east = 0, south = 0, north = 0
  for stroke in shown {
    for end in [stroke.line.from, stroke.line.to] {
      (west, east) = (min(west, end.east), max(east, end.east))
      (south, north) = (min(south, end.north), max(north, end.north))
    }
  }

  // A straight line has no width, so it's only its length that sets the scale.
  scale = min(
    max(width - 2.0 * margin, 1.0) / F64(max(east - west, 1)),
    max(height - 2.0 * margin, 1.0) / F64(max(north - south, 1)),
  )

  start = Spot {
    x: (width - F64(east + west) * scale) / 2.0,
    y: (height + F64(north + south) * scale) / 2.0,
  }

  Viewport { start, scale, width, height }
}

pub fn Viewport.place(self, point: Point) -> Spot {
  Spot { x: @start.x + F64(point.east) * @scale, y: @start.y - F64(point.north) * @scale }
}

// Returns the part of a line that's in the picture, if any is.
pub fn Viewport.clip(self, line: Segment) -> Segment? {
  (from, to) = (@place(line.from), @place(line.to))
  var enters = 0.0, leaves = 1.0
  for (start, end, size) in [(from.x, to.x, @width), (from.y, to.y, @height)] {
    if max(start, end) < 0.0 or min(start, end) > size { return none }
    if start == end { continue }
    (near, far) = (-start / (end - start), (size - start) / (end - start))
    (enters, leaves) = (max(enters, min(near, far)), min(leaves, max(near, far)))
  }

  if enters > leaves { return none }
  Segment { from: point_along(line, enters), to: point_along(line, leaves) }
}

fn point_along(line: Segment, share: F64) -> Point {
  step = line.to.minus(line.from)
  line.from.plus(Point {
    east: nearest_int(F64(step.east) * share),
    north: nearest_int(F64(step.north) * share),
  })
}

// Returns the spot that's this far outside the middle of an edge, for its label.
pub fn Viewport.beside(self, stroke: Stroke, distance: F64) -> Spot {
  edge = stroke.line
  (from, to) = (@place(edge.from), @place(edge.to))
  step = edge.to.minus(edge.from)
  to_left = (if stroke.is_labeled_on_left { distance } else { -distance }) / max(step.length(), 1.0)
  Spot {
    x: (from.x + to.x) / 2.0 - F64(step.north) * to_left,
    y: (from.y + to.y) / 2.0 - F64(step.east) * to_left,
  }
}

// Returns the longest round length that fits in `room`, and its size in the picture.
pub fn Viewport.scale_bar(self, room: F64) -> (Int, F64) {
  var length = 1, power = 1
  while power <= 1_000_000_000 * foot {
    for multiple in [1, 2, 5] {
      if F64(multiple * power) * @scale <= room { length = multiple * power }
    }

    power *= 10
  }

  (length, F64(length) * @scale)
}

test "an outline is centered, with north up and its labels outside" {
  edges = survey.walk([Point { north: 40 }, Point { east: 10 }])
  shown = edges.map(line => Stroke { clause: 0, role: :parcel, line })
  view = fit(shown, 200.0, 100.0, 10.0)
  expect view.place(Point {}) == Spot { x: 90.0, y: 90.0 }
  expect view.place(edges[1].to) == Spot { x: 110.0, y: 10.0 }
  expect view.beside(shown[0], 5.0) == Spot { x: 85.0, y: 50.0 }
  expect view.scale_bar(50.0) == (20, 40.0)
}

// Draws a plat as an SVG page: its ties and outlines with their edges numbered, and under them the
// acreage, the miss, and a line for each exception and each clause.
import markup
import unicode/wrapping
import ./plane { Point, feet_text }
import ./plat { Plat }
import ./report
import ./strokes { Role, Stroke }
import ./viewport { Spot, Viewport }

// These are in pixels.
const width = 800
const map_height = 600
const margin = 70.0
const text_left = 40
const line_height = 22

// A line of this many characters fits across the page.
const line_length = 90

pub fn of(plat: Plat) -> Text {
  all = strokes.of(plat)
  view = viewport.fit(all, F64(width), F64(map_height), margin)
  lines = caption(plat)
  height = map_height + (lines.size + 2) * line_height
  page: Html = """
    <svg xmlns="http://www.w3.org/2000/svg" width="{width}" height="{height}" viewBox="0 0 {width} {height}" font-family="sans-serif" font-size="14">
    <rect width="{width}" height="{height}" fill="white"/>
    {ground(plat, all, view)}{legend(all, view)}{lines}</svg>

    """

  page.xml()
}

table color_of(role: Role) -> Str {
  :tie       => "#666666"
  :parcel    => "#222222"
  :exception => "#7b1fa2"
}

table dashes_of(role: Role) -> Str {
  :tie       => "14 4 2 4"
  :parcel    => "none"
  :exception => "2 3"
}

fn ground(plat: Plat, all: [Stroke], view: Viewport) -> List<Html> {
  var shapes = if plat.verdict() is :area(_) { shading(plat, view) } else { [] }
  for tract in plat.tracts {
    gap = tract.gap()
    shapes.push(line(view.place(gap.from), view.place(gap.to), "#c62828", "6 6"))
  }

  for stroke in all {
    (from, to) = (view.place(stroke.line.from), view.place(stroke.line.to))
    color = if stroke.is_crossing { "#c62828" } else { color_of(stroke.role) }
    shapes.push(line(from, to, color, dashes_of(stroke.role)))
    shapes.push(dot(to, 3, color_of(stroke.role)))
    shapes.push(label(view.beside(stroke, 16.0), "{stroke.clause + 1}"))
  }

  shapes.push(dot(view.place(Point {}), 6, "#2e7d32"))
  shapes
}

// Only the ground that's in the acreage is left shaded.
fn shading(plat: Plat, view: Viewport) -> List<Html> {
  var shapes = List<Html>()
  for part, tract in plat.tracts {
    if not tract.part.has_clauses() { continue }
    corners =
      tract.ring().map(edge => view.place(edge.from)).map(spot => "{px(spot.x)},{px(spot.y)}")
    fill = if part == 0 { "#e6f2dc" } else { "white" }
    shapes.push("<polygon points=\"{corners.join(" ")}\" fill=\"{fill}\"/>\n")
  }

  shapes
}

fn legend(all: [Stroke], view: Viewport) -> List<Html> {
  y = F64(map_height - 12)
  var shapes: List<Html> = [
    "<path d=\"M 40 30 l 8 28 l -8 -7 l -8 7 z\" fill=\"#222222\"/>\n",
    label(Spot { x: 40.0, y: 18.0 }, "N"),
    dot(Spot { x: 630.0, y }, 6, "#2e7d32"),
    label(Spot { x: 710.0, y }, "Point of beginning"),
  ]

  if not all.is_empty() {
    (length, size) = view.scale_bar(200.0)
    bar = "M {text_left} {px(y - 3.0)} v 6 h {px(size)} v -6"
    shapes.push("<path d=\"{bar}\" fill=\"none\" stroke=\"#222222\"/>\n")
    shapes.push(label(Spot { x: F64(text_left) + size / 2.0, y: y - 14.0 }, feet_text(length)))
  }

  for (role, name, x) in [(Role.tie, "Tie", 310.0), (Role.exception, "Exception", 430.0)] {
    if not all.any(stroke => stroke.role == role) { continue }
    shapes.push(line(Spot { x, y }, Spot { x: x + 80.0, y }, color_of(role), dashes_of(role)))
    shapes.push(label(Spot { x: x + 40.0, y: y - 14.0 }, name))
  }

  shapes
}

fn caption(plat: Plat) -> List<Html> {
  var sentences: List<(Text, Str)> = [
    (report.acreage(plat), "bold"),
    (report.closure(plat), "normal"),
  ]
  for part in 1..plat.tracts.size { sentences.push((report.exception(plat, part), "normal")) }
  for index in 0..plat.clauses.size { sentences.push((report.clause(plat, index), "normal")) }

  var lines = List<Html>()
  for (sentence, weight) in sentences {
    for words in wrapping.at_spaces(sentence, F64(line_length), part => F64(part.char_count())) {
      y = map_height + (lines.size + 2) * line_height - 10
      lines.push("<text x=\"{text_left}\" y=\"{y}\" font-weight=\"{weight}\">{words}</text>\n")
    }
  }

  lines
}

fn line(from: Spot, to: Spot, color: Str, dashes: Str) -> Html {
  """
    <line x1="{px(from.x)}" y1="{px(from.y)}" x2="{px(to.x)}" y2="{px(to.y)}" stroke="{color}" stroke-width="2" stroke-dasharray="{dashes}"/>

    """
}

fn dot(center: Spot, radius: Int, color: Str) -> Html {
  "<circle cx=\"{px(center.x)}\" cy=\"{px(center.y)}\" r=\"{radius}\" fill=\"{color}\"/>\n"
}

// Text is placed by its baseline, which is a little below its center.
fn label(center: Spot, words: Str) -> Html {
  "<text x=\"{px(center.x)}\" y=\"{px(center.y + 5.0)}\" text-anchor=\"middle\">{words}</text>\n"
}

fn px(coordinate: F64) -> Text { coordinate.to_fixed(1) }

// Draws a plat as an SVG page: the outline with its edges numbered, and under it the acreage, the
// miss and a line for each clause.
import markup
import unicode/wrapping
import ./plane { Point, feet_text }
import ./plat { Plat }
import ./report
import ./segments { Segment }
import ./viewport { Spot, Viewport }

// These are in pixels.
const width = 800
const map_height = 600
const margin = 70.0
const text_left = 40
const line_height = 22

// A line of this many characters fits across the page.
const line_length = 90

pub fn of(plat: Plat) -> Text {
  view = viewport.fit(plat.parcel().outline, F64(width), F64(map_height), margin)
  lines = caption(plat)
  height = map_height + (lines.size + 2) * line_height
  page: Html = """
    <svg xmlns="http://www.w3.org/2000/svg" width="{width}" height="{height}" viewBox="0 0 {width} {height}" font-family="sans-serif" font-size="14">
    <rect width="{width}" height="{height}" fill="white"/>
    {outline(plat, view)}{legend(plat, view)}{lines}</svg>

    """

  page.xml()
}

fn outline(plat: Plat, view: Viewport) -> List<Html> {
  var shapes = List<Html>()
  edges = plat.parcel().outline.edges
  start = view.place(Point {})
  if plat.verdict() is :area(_) {
    corners =
      ([start] + edges.map(edge => view.place(edge.to))).map(spot => "{px(spot.x)},{px(spot.y)}")
    shapes.push("<polygon points=\"{corners.join(" ")}\" fill=\"#e6f2dc\"/>\n")
  }

  shapes.push(
    line(view, Segment { from: plat.parcel().outline.miss, to: Point {} }, "#c62828", "6 6")
  )
  for index, edge in edges {
    is_crossing =
      plat.parcel().outline.crossing is some(pair) and (index == pair.first or index == pair.second)
    shapes.push(line(view, edge, if is_crossing { "#c62828" } else { "#222222" }, "none"))
    shapes.push(dot(view.place(edge.to), 3, "#222222"))
    shapes.push(label(view.beside(edge, 16.0), "{plat.parcel().edge_clauses[index] + 1}"))
  }

  shapes.push(dot(start, 6, "#2e7d32"))
  shapes
}

fn legend(plat: Plat, view: Viewport) -> List<Html> {
  y = F64(map_height - 12)
  var shapes: List<Html> = [
    "<path d=\"M 40 30 l 8 28 l -8 -7 l -8 7 z\" fill=\"#222222\"/>\n",
    label(Spot { x: 40.0, y: 18.0 }, "N"),
    dot(Spot { x: 630.0, y }, 6, "#2e7d32"),
    label(Spot { x: 710.0, y }, "Point of beginning"),
  ]

  if not plat.parcel().outline.edges.is_empty() {
    (length, size) = view.scale_bar(200.0)
    bar = "M {text_left} {px(y - 3.0)} v 6 h {px(size)} v -6"
    shapes.push("<path d=\"{bar}\" fill=\"none\" stroke=\"#222222\"/>\n")
    shapes.push(label(Spot { x: F64(text_left) + size / 2.0, y: y - 14.0 }, feet_text(length)))
  }

  shapes
}

fn caption(plat: Plat) -> List<Html> {
  var sentences: List<(Text, Str)> = [
    (report.acreage(plat), "bold"),
    (report.closure(plat), "normal"),
  ]
  for index in 0..plat.clauses.size { sentences.push((report.clause(plat, index), "normal")) }

  var lines = List<Html>()
  for (sentence, weight) in sentences {
    for words in wrapping.at_spaces(sentence, F64(line_length), part => F64(part.char_count())) {
      y = map_height + (lines.size + 2) * line_height - 10
      lines.push("<text x=\"{text_left}\" y=\"{y}\" font-weight=\"{weight}\">{words}</text>\n")
    }
  }

  lines
}

fn line(view: Viewport, segment: Segment, color: Str, dashes: Str) -> Html {
  (from, to) = (view.place(segment.from), view.place(segment.to))
  """
    <line x1="{px(from.x)}" y1="{px(from.y)}" x2="{px(to.x)}" y2="{px(to.y)}" stroke="{color}" stroke-width="2" stroke-dasharray="{dashes}"/>

    """
}

fn dot(center: Spot, radius: Int, color: Str) -> Html {
  "<circle cx=\"{px(center.x)}\" cy=\"{px(center.y)}\" r=\"{radius}\" fill=\"{color}\"/>\n"
}

// Text is placed by its baseline, which is a little below its center.
fn label(center: Spot, words: Str) -> Html {
  "<text x=\"{px(center.x)}\" y=\"{px(center.y + 5.0)}\" text-anchor=\"middle\">{words}</text>\n"
}

fn px(coordinate: F64) -> Text { coordinate.to_fixed(1) }

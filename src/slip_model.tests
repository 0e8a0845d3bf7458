// A model of NOTES.md's slips, on the parts of a clause. It uses none of the program's code to
// read, measure or change one.
import random
import ./choices { one_of }

// `degrees` and `minutes` are as they're written, and `minutes` may be empty.
pub data Bearing { is_north: Bool, degrees: Text, minutes: Text, is_east: Bool, form: Form }
pub data Distance { number: Text, unit: Unit }
pub data Edge { bearing: Bearing, distance: Distance }

// A bearing of 45 degrees may be written as "North 45° East", "Northeast" or "NE".
pub type Form = angle | word | letters

pub table Unit | in_feet: F64 {
  feet         | 1.0
  yards        | 3.0
  meters       | 1.0 / 0.3048
  rods         | 16.5
  chains       | 66.0
  links        | 0.66
  miles        | 5280.0
  inches       | 1.0 / 12.0
}

// Each of these is undone by one of them, so they also give what might have been meant.
pub type Slip =
  | wrong_way
  | swapped_digits
  | wrong_digit
  | dropped_digit
  | added_digit
  | moved_point
  | wrong_unit
  | wrong_axis

pub type Part = direction | distance

fn value_of(number: Str) -> F64 { "0{number}".to_float() else panic("{number} isn't a number") }

fn Bearing.angle(self) -> F64 { value_of(@degrees) + value_of(@minutes) / 60.0 }

fn Distance.feet(self) -> F64 { value_of(@number) * @unit.in_feet }

fn Edge.can_be_read(self) -> Bool {
  @bearing.angle() <= 90.0
    and value_of(@bearing.minutes) < 60.0
    and (@bearing.minutes.is_empty() or not @bearing.degrees.has('.'))
    and 0.0 < @distance.feet() <= 1e6
    and (@distance.number.cut('.').1 else "").size <= 6
}

fn Bearing.words(self) -> Text {
  (pole, side) = (if @is_north { "North" } else { "South" }, if @is_east { "East" } else { "West" })
  minutes = if @minutes.is_empty() { "" } else { "{@minutes}'" }
  match @form {
    :angle => "{pole} {@degrees}°{minutes} {side}"
    :word => "{pole}{side.lower_ascii()}"
    :letters => "{pole[..1]}{side[..1]}"
  }
}

fn Edge.words(self) -> Text {
  "{@bearing.words()} {@distance.number} {@distance.unit.name}"
}

pub fn description(edges: [Edge]) -> Text {
  "Beginning at the well; {edges.map(edge => "thence {edge.words()} to a post;").join(" ")}"
}

// How far east and north of the start the edges end, in feet.
fn end_of(edges: [Edge]) -> (F64, F64) {
  var east = 0.0, north = 0.0
  for edge in edges {
    (radians, feet) = (edge.bearing.angle().to_radians(), edge.distance.feet())
    east += radians.sin() * if edge.bearing.is_east { feet } else { -feet }
    north += radians.cos() * if edge.bearing.is_north { feet } else { -feet }
  }

  (east, north)
}

pub fn gap(edges: [Edge]) -> F64 {
  (east, north) = end_of(edges)
  east.hypot(north)
}

fn numbers_after(slip: Slip, number: Str) -> List<Text> {
  var found = List<Text>()
  bare = number.replace(".", "")
  for at in 0..=number.size {
    (before, rest) = (number[..at], number[at..])
    has_digit = not rest.is_empty() and rest[0] != '.'
    match slip {
      :swapped_digits if has_digit and rest.size > 1 and rest[1] != '.' =>
        found.push("{before}{rest[1..2]}{rest[..1]}{rest[2..]}")
      :wrong_digit if has_digit => for digit in 0..10 { found.push("{before}{digit}{rest[1..]}") }
      :dropped_digit if has_digit => found.push("{before}{rest[1..]}")
      :added_digit => for digit in 0..10 { found.push("{before}{digit}{rest}") }
      :moved_point if at <= bare.size => found.push("{bare[..at]}.{bare[at..]}")
      else => {}
    }
  }

  if slip is :added_digit and not number.has('.') {
    for digit in 0..10 { found.push("{number}.{digit}") }
  }

  found.map(each => copy each.trim_suffix(".")).filter(each => not each.is_empty())
}

// Returns what the edge may become by this slip in this part, if that can still be read.
pub fn Edge.after(self, slip: Slip, part: Part) -> List<Edge> {
  edges = match part {
    :direction => @bearing.after(slip).map(bearing => Edge { ..self, bearing })
    :distance => @distance.after(slip).map(distance => Edge { ..self, distance })
  }

  edges.filter(edge => edge.can_be_read())
}

fn Bearing.after(self, slip: Slip) -> List<Bearing> {
  if @form is not :angle and slip is not :wrong_way { return [] }

  var found = numbers_after(slip, @degrees).map(degrees => Bearing { ..self, degrees })
  if not @minutes.is_empty() {
    // Minutes that start with a point are refused, so they're written with a zero before it.
    found += numbers_after(slip, @minutes)
      .map(minutes => if minutes.starts_with(".") { "0{minutes}" } else { copy minutes })
      .map(minutes => Bearing { ..self, minutes })
  }

  if slip is :wrong_way {
    found.push(Bearing { ..self, is_north: not @is_north })
    found.push(Bearing { ..self, is_east: not @is_east })
    found.push(Bearing { ..self, is_north: not @is_north, is_east: not @is_east })
  }

  if slip is :wrong_axis and @minutes.is_empty() {
    places = (@degrees.cut('.').1 else "").size
    found.push(Bearing { ..self, degrees: (90.0 - @angle()).to_fixed(places) })
  }

  found
}

fn Distance.after(self, slip: Slip) -> List<Distance> {
  if slip is :wrong_unit { return Unit.all.map(unit => Distance { ..self, unit }) }
  numbers_after(slip, @number).map(number => Distance { ..self, number })
}

// Returns an outline of three to six edges that closes to within half a foot.
pub fn closed_outline(edit rng: random.Rng) -> List<Edge> {
  loop {
    var edges = List.filled_by(rng.between(2, 5), _ => any_edge(edit rng))
    (east, north) = end_of(edges)
    minutes = (east.abs().atan2(north.abs()).to_degrees() * 60.0).round().to_int_clamped(0, 5400)
    edges.push(Edge {
      bearing: Bearing {
        is_north: north < 0.0,
        degrees: "{minutes / 60}",
        minutes: (minutes % 60).zero_pad(2),
        is_east: east < 0.0,
        form: :angle,
      },
      distance: Distance { number: east.hypot(north).to_fixed(2), unit: :feet },
    })

    rng.shuffle(edit edges)
    if gap(edges) < 0.5 and edges.all(edge => edge.can_be_read()) { return edges }
  }
}

fn any_edge(edit rng: random.Rng) -> Edge {
  style = rng.below(4)
  form = if style < 3 { Form.angle } else if rng.chance(0.5) { Form.word } else { Form.letters }
  degrees = if form is :angle { rng.float() * 89.0 } else { 45.0 }
  unit = if rng.chance(0.5) { Unit.feet } else { one_of(edit rng, Unit.all) }
  places = if unit is :miles { 2 } else { rng.below(3) }
  Edge {
    bearing: Bearing {
      is_north: rng.chance(0.5),
      degrees: degrees.to_fixed(if style == 0 { 1 } else { 0 }),
      minutes: if style == 1 { rng.below(60).zero_pad(2) } else { "" },
      is_east: rng.chance(0.5),
      form,
    },
    distance: Distance {
      number: ((40.0 + rng.float() * 1500.0) / unit.in_feet).to_fixed(places),
      unit,
    },
  }
}

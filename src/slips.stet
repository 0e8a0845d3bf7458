// The single slips that a writer makes, and what a phrase might have been before each of them.
import ./phrases { Unit, compass_point }
import ./plane { millionths_text }
import ./reversal { opposite }
import ./tokens { Span, Token }

// The likelier slips come first.
pub table Slip    | label: Str {
  wrong_way       | "the wrong way"
  swapped_digits  | "swapped digits"
  extra_at_front  | "an extra digit"
  misplaced_point | "a misplaced point"
  wrong_digit     | "a wrong digit"
  missing_digit   | "a missing digit"
  extra_digit     | "an extra digit"
  wrong_unit      | "the wrong unit"
  wrong_axis      | "measured from east or west"
}

pub data Guess { slip: Slip, phrase: Text }

const digits = "0123456789"

// `phrase` is a direction, such as "North 12 degrees East" or "West".
pub fn for_direction(phrase: Str) -> List<Guess> {
  words = tokens.split(phrase)
  var guesses = List<Guess>(), backward = copy phrase
  for word in words {
    if compass_point(word.text) is none { continue }

    // A word and its opposite have the same length, so the spans stay right.
    turned = opposite(word.span.of(phrase))
    guesses.push(Guess { slip: :wrong_way, phrase: replaced(phrase, word.span, turned) })
    backward = replaced(backward, word.span, turned)
    for half in halves_of(word) {
      half_turned = replaced(phrase, half, opposite(half.of(phrase)))
      guesses.push(Guess { slip: :wrong_way, phrase: half_turned })
    }
  }

  guesses.push_unique(Guess { slip: :wrong_way, phrase: backward })
  numbers = words.filter(word => word.kind is :number)
  for number in numbers { guesses.append(for_number(phrase, number)) }
  if numbers is [degrees]
      and tokens.millionths(degrees.text) is some(angle)
      and angle <= 90_000_000 {
    complement = millionths_text(90_000_000 - angle)
    guesses.push(Guess { slip: :wrong_axis, phrase: replaced(phrase, degrees.span, complement) })
  }

  guesses
}

// Returns where the halves of a word such as "northeast" or "NE" are. "North" has none.
fn halves_of(word: Token) -> List<Span> {
  middle = word.span.start + match word.text {
    "northeast" | "northwest" | "southeast" | "southwest" => "north".size
    "ne" | "nw" | "se" | "sw" => 1
    else => return []
  }

  [Span { ..word.span, end: middle }, Span { ..word.span, start: middle }]
}

// `phrase` is a distance, such as "640 feet".
pub fn for_distance(phrase: Str) -> List<Guess> {
  number = tokens.split(phrase)[0]
  for_number(phrase, number)
    + Unit.all.map(unit => Guess { slip: :wrong_unit, phrase: "{number.text} {unit.name}" })
}

pub fn replaced(text: Str, span: Span, replacement: Str) -> Text {
  "{text[..span.start]}{replacement}{text[span.end..]}"
}

fn for_number(phrase: Str, number: Token) -> List<Guess> {
  var guesses = List<Guess>()
  for (slip, meant) in numbers_near(number.text.replace(",", "")) {
    if in_style_of(number.text, meant) is some(written) and written != number.text {
      // A zero in front isn't written, so 1640 to 0640, or 604 to 064, takes a digit away.
      is_shortened = slip is :wrong_digit | :swapped_digits
        and has_leading_zero(meant)
        and not has_leading_zero(number.text)
      named = if is_shortened { Slip.extra_at_front } else { slip }
      guesses.push(Guess { slip: named, phrase: replaced(phrase, number.span, written) })
    }
  }

  guesses
}

fn has_leading_zero(number: Str) -> Bool {
  number.size > 1 and number[0] == '0' and number[1] != '.'
}

fn numbers_near(number: Str) -> List<(Slip, Text)> {
  var near = List<(Slip, Text)>()
  for at in 0..=number.size {
    (before, rest) = (number[..at], number[at..])
    for digit in digits.chars { near.push((:missing_digit, "{before}{digit}{rest}")) }
    if rest.is_empty() or rest[0] == '.' { continue }

    near.push((:extra_digit, "{before}{rest[1..]}"))
    for digit in digits.chars { near.push((:wrong_digit, "{before}{digit}{rest[1..]}")) }
    if rest.size >= 2 and rest[1] != '.' {
      near.push((:swapped_digits, "{before}{rest[1..2]}{rest[..1]}{rest[2..]}"))
    }
  }

  // A number that loses its one decimal place loses its point too.
  if not number.has('.') {
    for digit in digits.chars { near.push((:missing_digit, "{number}.{digit}")) }
  }

  bare = number.replace(".", "")
  for at in 0..=bare.size { near.push((:misplaced_point, "{bare[..at]}.{bare[at..]}")) }
  near
}

// Tidies a number, with commas or a leading zero only where the writer uses them.
fn in_style_of(original: Str, number: Str) -> Text? {
  (whole, fraction) = number.cut('.')
  amount = try "0{whole}".to_int()
  width = if original.size == 2 and original[0] == '0' { 2 } else { 1 }
  start = if original.has(',') { amount.with_commas() } else { amount.zero_pad(width) }
  if fraction is some(places) and not places.is_empty() { "{start}.{places}" } else { start }
}

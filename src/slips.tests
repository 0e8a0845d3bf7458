fn phrases_for(guesses: [Guess], slip: Slip) -> List<Text> {
  guesses.filter(guess => guess.slip == slip).map(guess => copy guess.phrase)
}

test "a direction may have either word wrong, or both, or its angle" {
  guesses = for_direction("North 12° E")
  expect phrases_for(guesses, :wrong_way) == ["South 12° E", "North 12° W", "South 12° W"]
  expect phrases_for(guesses, :swapped_digits) == ["North 21° E"]
  expect phrases_for(guesses, :wrong_axis) == ["North 78° E"]
  expect phrases_for(for_direction("west"), :wrong_way) == ["east"]
  expect phrases_for(for_direction("N 7°05' E"), :wrong_digit).has("N 7°08' E")
}

test "a distance may have one digit, its point or its unit wrong" {
  guesses = for_distance("1,320.5 ft")
  expect phrases_for(guesses, :swapped_digits) == ["3,120.5 ft", "1,230.5 ft", "1,302.5 ft"]
  expect phrases_for(guesses, :misplaced_point)
    == ["0.13205 ft", "1.3205 ft", "13.205 ft", "132.05 ft", "13,205 ft"]
  expect phrases_for(guesses, :extra_digit)
    == ["320.5 ft", "120.5 ft", "130.5 ft", "132.5 ft", "1,320 ft"]
  expect phrases_for(guesses, :wrong_digit).size == 5 * 9 - 1
  expect phrases_for(guesses, :extra_at_front) == ["320.5 ft"]
  expect phrases_for(guesses, :missing_digit).has("13,320.5 ft")
  expect phrases_for(guesses, :wrong_unit).has("1,320.5 yards")
}

// The numbers that are left when one digit is struck out.
fn shortened(number: Str) -> List<Int?> {
  List.filled_by(number.size, at => tokens.millionths("0{number[..at]}{number[at + 1..]}"))
}

fn places_that_differ(was: Str, now: Str) -> List<Int> {
  List.filled_by(min(was.size, now.size), at => at).filter(at => was[at] != now[at])
}

fn is_true_of(label: Str, was: Str, now: Str) -> Bool {
  changed = places_that_differ(was, now)
  match label {
    "a wrong digit" => was.size == now.size and changed.size == 1
    "swapped digits" => was.size == now.size
      and changed is [left, right]
      and (right, was[left], was[right]) == (left + 1, now[right], now[left])
    "an extra digit" => shortened(was).has(tokens.millionths(now))
    "a missing digit" => shortened(now).has(tokens.millionths(was))
    "a misplaced point" =>
      was.replace(".", "").trim_chars("0") == now.replace(".", "").trim_chars("0")
    else => false
  }
}

test "a slip's name is true of the change that's shown" (whole: u16, hundredths: u8?) {
  was = if hundredths is some(places) { "{whole}.{places % 100}" } else { "{whole}" }
  for guess in for_distance("{was} feet") + for_direction("N {was} E") {
    if guess.slip is :wrong_unit | :wrong_way | :wrong_axis { continue }
    now = tokens.split(guess.phrase).first_where(token => token.kind is :number)
      else panic("a guess has a number")
    expect is_true_of(guess.slip.label, was, now.text)
  }
}

// Writes the letters that `capitals` has a bit for in upper case.
fn in_capitals(word: Str, capitals: u16) -> Text {
  List
    .filled_by(word.size, at => {
      letter = word[at..at + 1]
      if (capitals >> at) & 1 == 1 { letter.upper_ascii() } else { copy letter }
    })
    .join("")
}

test "a compass word may be any other of its group, in the same form and capitals" (capitals: u16) {
  for group in [
    "north south",
    "east west",
    "n s",
    "e w",
    "northeast northwest southeast southwest",
    "ne nw se sw",
  ] {
    words = group.words().map(word => in_capitals(word, capitals))
    for written in words {
      guesses = for_direction(written)
      expect guesses.all(guess => guess.slip is :wrong_way)
      expect phrases_for(guesses, :wrong_way).sorted()
        == words.filter(word => word != written).sorted()
    }
  }
}

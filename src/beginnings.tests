import ./clauses

fn arrival_in(words: Str) -> Arrival? { clauses.read("thence South 30 feet{words}")[0].arrival }

test "a clause arrives in any of these words, and in any capitals" {
  lead = each(" to", " to a pin at", " to a pin and", "; the same being", " to a pin,")
  says_true = each(false, true)
  article = each("the", "said", "the said")
  name = "{article}{if says_true { " true" } else { "" }} {each("point", "place")}"
  words = "{lead}{" {name} of beginning".replace(" ", each(" ", "\n", " (as staked) (twice) "))}"
  for written in [words, words.upper_ascii(), "{words} of this tract; and"] {
    expect arrival_in(written) == Arrival { says_true, goes_on: false }
  }
}

test "other talk of the point of beginning isn't an arrival" {
  words = each(
    " to a point due south of the point of beginning",
    " to a pin 30 feet from the true point of beginning",
    " to a pin (being the true point of beginning)",
    " along a fence that ends at the point of beginning",
    " parallel to the point of beginning",
    ", the point of beginning",
    " to a pin; the point of beginning is in sight",
    " to a point of beginning",
    " to the beginning",
    " to the point of commencement",
    " to said the point of beginning",
    ` to the said "Point of Beginning"`,
    ` to the "True Point of Beginning"`,
  )

  expect arrival_in(words) is none
}

test "only the name that a clause arrives at can say “true”" {
  plain = " to the point of beginning"
  expect arrival_in("{plain}, being the true point of beginning")?.says_true == true
  expect arrival_in("{plain}, north of the true point of beginning")?.says_true == false
  expect arrival_in(" along the true line{plain}, a true corner")?.says_true == false
}

test "an arrival goes on if there's a measure between a word that says so and the next “to”" {
  (verb, name) = (each("continuing", "continues", "THEN"), "the true point of beginning")
  (words, goes_on) = each(
    (" to {name} and {verb} 610 feet", true),
    (" to a pin, {verb} at {name} 610 feet upstream", true),
    (" to {name}, {verb} to a 2 inch pipe", false),
    (" to {name} ({verb} 610 feet)", false),
    (" to {name}, on a 20 foot road that {verb} south", false),
  )

  expect arrival_in(words)?.goes_on == goes_on
}

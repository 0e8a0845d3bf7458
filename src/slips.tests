fn phrases_for(guesses: [Guess], slip: Slip) -> List<Text> {
  guesses.filter(guess => guess.slip == slip).map(guess => copy guess.phrase)
}

test "a direction may have either word wrong, or both, or its angle" {
  guesses = for_direction("North 12° E")
  expect phrases_for(guesses, :wrong_way) == ["South 12° E", "North 12° W", "South 12° W"]
  expect phrases_for(guesses, :swapped_digits) == ["North 21° E"]
  expect phrases_for(guesses, :wrong_axis) == ["North 78° E"]
  expect phrases_for(for_direction("west"), :wrong_way) == ["east"]
  expect phrases_for(for_direction("N 7°05' E"), :wrong_digit).has("N 7°08' E")
}

test "a distance may have one digit, its point or its unit wrong" {
  guesses = for_distance("1,320.5 ft")
  expect phrases_for(guesses, :swapped_digits) == ["3,120.5 ft", "1,230.5 ft", "1,302.5 ft"]
  expect phrases_for(guesses, :misplaced_point)
    == ["0.13205 ft", "1.3205 ft", "13.205 ft", "132.05 ft", "13,205 ft"]
  expect phrases_for(guesses, :extra_digit)
    == ["320.5 ft", "120.5 ft", "130.5 ft", "132.5 ft", "1,320 ft"]
  expect phrases_for(guesses, :wrong_digit).size == 5 * 9
  expect phrases_for(guesses, :missing_digit).has("13,320.5 ft")
  expect phrases_for(guesses, :wrong_unit).has("1,320.5 yards")
}

// Another compass word about an edge may only give its direction's drift, as in "north along the
// canal, N 12 E". Otherwise it's a second direction.
part of calls

// The kinds of word that are held to the direction. A plain one that a reversal leaves alone, as in
// "which flows north", has to suit the edge both ways round. A rough one may stand between the
// length and the direction, as in "300 feet northerly, due North".
table Drift        | may_be_opposite: Bool | may_stand_between: Bool {
  plain_turned     | false                 | false
  plain_left_alone | true                  | false
  rough_turned     | false                 | true
}

// `points` are the compass words that could be directions by themselves.
fn Edge.has_second_direction(self, points: [Phrase<Azimuth>], turned: [Phrase<Azimuth>]) -> Bool {
  for point in points {
    is_turned = turned.any(word => word.first <= point.first < word.end)
    kind = if is_turned { Drift.plain_turned } else { Drift.plain_left_alone }
    if point != @direction and not @is_drift(point, kind) { return true }
  }

  turned.any(word => is_rough(@tokens, word) and not @is_drift(word, :rough_turned))
}

fn Edge.is_drift(self, word: Phrase<Azimuth>, kind: Drift) -> Bool {
  @suits_direction(word, kind) and not @is_call_without_direction(word, kind)
}

fn Edge.suits_direction(self, word: Phrase<Azimuth>, kind: Drift) -> Bool {
  (some(roughly), some(exactly)) = (word.value, @direction.value) else panic("both are angles")
  turn = (roughly - exactly).abs()
  apart = min(turn, 360 * degree - turn)
  apart <= 45 * degree or (kind.may_be_opposite and apart >= 135 * degree)
}

// Whether the word and the length have said it all, and other words then lead to the direction, as
// in "north 300 feet, from which an oak bears N 12 E".
fn Edge.is_call_without_direction(self, word: Phrase<Azimuth>, kind: Drift) -> Bool {
  if @direction.first < max(word.first, @length.first) { return false }
  @tokens[@length.end..@direction.first].any(token => {
    is_about_way = token.text == "due" or is_compass_word(token.text)
    token.kind is :word and not (kind.may_stand_between and is_about_way)
  })
}

// Finds the compass words that a reversal turns, by the rule under "Reversing" in README.md.
// Which way a word points has no say in this, so a second reversal finds the same ones.
part of calls

// Returns them in order, with the edge's own direction among them.
fn Edge.turned_words(self) -> List<Phrase<Azimuth>> {
  // Words that are joined by "and" are turned together.
  var runs = List<List<Phrase<Azimuth>>>(), joined_at: Size? = none
  for word in @compass_words() {
    if word != @direction and @is_left_alone(word) { continue }
    if word.first != joined_at { runs.push([]) }
    runs[runs.size - 1].push(word)
    joined_at = @after_and(word.end)
  }

  runs
    .filter(run => run.any(word => word == @direction or @is_led(word) or @leads(word)))
    .flat_map(run => copy run)
}

fn Edge.compass_words(self) -> List<Phrase<Azimuth>> {
  var words = List<Phrase<Azimuth>>(), at: Size = 0
  while at < @tokens.size {
    limit = if at < @direction.first { @direction.first } else { @tokens.size }
    found = if at == @direction.first { @direction } else { compass_word_at(@tokens[..limit], at) }
    if found is some(word) { words.push(word) }
    at = found?.end else (at + 1)
  }

  words
}

// The position of what's straight before `first`, which is -1 for the clause's "thence".
fn Edge.before(self, first: Int) -> Int { asides.skip_back_with_dots(@tokens, first - 1) }

fn Edge.after(self, end: Size) -> Size { asides.skip_with_dots(@tokens, end) }

fn Edge.after_and(self, end: Size) -> Size? {
  next = @after(end)
  if @text(next) == "and" { @after(next + 1) } else { none }
}

fn Edge.is_led(self, word: Phrase<Azimuth>) -> Bool {
  previous = @before(word.first)
  starts_walking(@tokens, previous)
    or @text(previous) is "due" | ","
    or previous + 1 == @direction.end
    or previous + 1 == @length.end
}

fn starts_walking(tokens: [Token], at: Int) -> Bool {
  at < 0 or text_at(tokens, at) is "running" | "continuing"
}

fn Edge.leads(self, word: Phrase<Azimuth>) -> Bool {
  next = @after(word.end)
  @text(next) == "direction"
    or next == @length.first
    or next == @direction.first
    or (@text(next) == "due" and next + 1 == @direction.first)
}

fn Edge.is_left_alone(self, word: Phrase<Azimuth>) -> Bool {
  around = @neighbors(word)
  @places_something(around) or @is_name_when_reversed(word, around)
}

// What's straight before a compass word and any "due", and what's straight after it. `is_walked` is
// for a word that follows "thence", "running" or "continuing".
data Neighbors { previous: Int, next: Size, is_walked: Bool }

// Both words have "of" next in "a line, north and west of the barn". The first doesn't in "thence
// north and west of the barn".
fn Edge.neighbors(self, word: Phrase<Azimuth>) -> Neighbors {
  var previous = @before(word.first)
  if @text(previous) == "due" { previous = @before(previous) }
  is_walked = starts_walking(@tokens, previous)
  next = @after(if is_walked { word.end } else { @end_of_run(word) })
  Neighbors { previous, next, is_walked }
}

// As in "lying westerly", "westerly of the canal" or "a line, westerly from the canal".
fn Edge.places_something(self, around: Neighbors) -> Bool {
  @text(around.previous) is "being" | "distant" | "lies" | "located" | "lying" | "situated"
    or @text(around.next) == "of"
    or (@text(around.next) == "from" and not around.is_walked)
    or offsets.follows_compass_word(@tokens, around.next)
}

// Where the compass words end that are joined to this one by "and".
fn Edge.end_of_run(self, word: Phrase<Azimuth>) -> Size {
  var end = word.end
  while @after_and(end) is some(next) and compass_word_at(@tokens, next) is some(other) {
    end = other.end
  }

  end
}

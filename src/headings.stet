// Finds the compass words that say which way an edge is walked, by README.md's rule for reversing.
// Which way a word points has no say in this, so a second reversal finds the same ones.
part of calls

// Returns them in order, with the edge's own direction among them.
fn find_headings(
  tokens: [Token],
  direction: Phrase<Azimuth>,
  length: Phrase<Length>,
) -> List<Phrase<Azimuth>> {
  edge = Edge { tokens, direction, length }

  // Words that are joined by "and" are turned together.
  var runs = List<List<Phrase<Azimuth>>>(), joined_at: Size? = none
  for word in edge.compass_words() {
    if word != direction and edge.names_or_places(word) { continue }
    if word.first != joined_at { runs.push([]) }
    runs[runs.size - 1].push(word)
    joined_at = edge.after_and(word.end)
  }

  runs
    .filter(run => run.any(word => word == direction or edge.is_led(word) or edge.leads(word)))
    .flat_map(run => copy run)
}

// The words about an edge, and those of them that were read.
data Edge { tokens: [Token], direction: Phrase<Azimuth>, length: Phrase<Length> }

fn Edge.text(self, at: Int) -> Str { text_at(@tokens, at) }

fn Edge.compass_words(self) -> List<Phrase<Azimuth>> {
  var words = List<Phrase<Azimuth>>(), at: Size = 0
  while at < @tokens.size {
    limit = if at < @direction.first { @direction.first } else { @tokens.size }
    found = if at == @direction.first { @direction } else { compass_word_at(@tokens[..limit], at) }
    if found is some(word) { words.push(word) }
    at = found?.end else (at + 1)
  }

  words
}

// The position of what's straight before `first`, which is -1 for the clause's "thence".
fn Edge.before(self, first: Int) -> Int { asides.skip_back_with_dots(@tokens, first - 1) }

fn Edge.after(self, end: Size) -> Size { asides.skip_with_dots(@tokens, end) }

fn Edge.after_and(self, end: Size) -> Size? {
  next = @after(end)
  if @text(next) == "and" { @after(next + 1) } else { none }
}

fn Edge.is_led(self, word: Phrase<Azimuth>) -> Bool {
  previous = @before(word.first)
  starts_walking(@tokens, previous)
    or @text(previous) is "due" | ","
    or previous + 1 == @direction.end
    or previous + 1 == @length.end
}

fn starts_walking(tokens: [Token], at: Int) -> Bool {
  at < 0 or text_at(tokens, at) is "running" | "continuing"
}

fn Edge.leads(self, word: Phrase<Azimuth>) -> Bool {
  next = @after(word.end)
  @text(next) == "direction"
    or next == @length.first
    or next == @direction.first
    or (@text(next) == "due" and next + 1 == @direction.first)
}

fn Edge.names_or_places(self, word: Phrase<Azimuth>) -> Bool {
  var previous = @before(word.first)
  if @text(previous) == "due" { previous = @before(previous) }
  if @text(previous) is "being" | "distant" | "lies" | "located" | "lying" | "situated" {
    return true
  }

  // Both words place something in "a line, north and west of the barn", and so does the one in "a
  // line, westerly from the canal". The first doesn't if it follows "thence".
  is_walked = starts_walking(@tokens, previous)
  next = @after(if is_walked { word.end } else { @end_of_run(word) })
  if @text(next) == "direction" { return false }

  @text(next) == "of"
    or (@text(next) == "from" and not is_walked)
    or offsets.follows_compass_word(@tokens, next)
    or nouns.has(@text(next).trim_suffix("s"))
    or (@text(next) == "right" and @text(next + 1) is "of" | "-")
    or @text(previous) is "the" | "said" | "its" | "most"
    or (is_quoted(@tokens, word.first) and not is_quoted(@tokens, @direction.first))
    or @is_numbered_name(word)
    or @starts_name(word)
    or @ends_name(word)
}

// Where the compass words end that are joined to this one by "and".
fn Edge.end_of_run(self, word: Phrase<Azimuth>) -> Size {
  var end = word.end
  while @after_and(end) is some(next) and compass_word_at(@tokens, next) is some(other) {
    end = other.end
  }

  end
}

// As in "SW 1/4", "East 14th Street" or "E-4", but not "thence south 3 rows".
fn Edge.is_numbered_name(self, word: Phrase<Azimuth>) -> Bool {
  previous = @before(word.first)
  if starts_walking(@tokens, previous) or @text(previous) == "due" { return false }
  not is_rough(@tokens, word) and is_bare_number_next(@tokens, word.end)
}

// As in "West Side Canal", "W. E. Smith" or "West and Jones", but not "WEST ALONG THE CANAL".
fn Edge.starts_name(self, word: Phrase<Azimuth>) -> Bool {
  var next = word.end
  while @text(next) is "." | "-" | "&" | "and" or is_compass_word(@text(next)) { next += 1 }
  is_verb = is_rough(@tokens, word) and @text(next).ends_with("ing")
  @tokens[word.first].is_capitalized and @is_name(next) and not is_verb
}

// As in "row E", "rows D, E", "sold by West", "Smith and West" or "Highway 4 West".
fn Edge.ends_name(self, word: Phrase<Azimuth>) -> Bool {
  previous = @before(word.first)
  if @text(previous) == "," { return @is_letter(word.first) and @is_letter(previous - 1) }
  if @is_led(word) or is_rough(@tokens, word) { return false }

  name = if @text(previous) is "&" | "and" or is_number_at(@tokens, previous) {
    @before(previous)
  } else {
    previous
  }

  is_label(@tokens, word.first)
    or (@tokens[word.first].is_capitalized and (@text(previous) is "by" | "of" or @is_name(name)))
}

fn Edge.is_letter(self, at: Int) -> Bool { @text(at).size == 1 and @tokens[at].kind is :word }

fn Edge.is_name(self, at: Int) -> Bool {
  word = @text(at)
  is_proper_noun(@tokens, at)
    and not (is_compass_word(word) or is_linking_word(word) or way_words.has(word))
}

// A compass word before one of these says which, as in "westerly fence".
const nouns = word_set("""
  avenue bank boundary canal corner creek ditch edge end fence fork half lane line margin part
  portion property quarter road row section side street wall
  """)

// Like the linking words, these aren't names even in capitals, as in "WEST PAST THE BARN".
const way_words = word_set("""
  above against alongside around away back behind below beneath beside between beyond by continuing
  crossing direction directly down downhill downstream due from generally in inside into near next
  onto out outside passing past perpendicular right running straight toward towards under up uphill
  upon upstream via within
  """)

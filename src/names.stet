// Whether a compass word is part of a name, as in "the west line" or "West Road". There are two
// tests, since they're used differently:
//
// - Reading excuses a name that isn't the direction. Any other such word may be what's left of a
//   mistyped bearing, as "North 12" is, so `is_name_when_read` takes few.
// - A reversal must never change a name, so `Edge.is_name_when_reversed` takes many more.
part of calls

// A compass word before one of these nouns says which, as in "west line". Reading only knows the
// first list, and only in the singular.
const boundary_nouns = word_set("bank boundary corner edge line side")

const other_nouns = word_set("""
  avenue canal creek ditch end fence fork half lane margin part portion property quarter road row
  section street wall
  """)

// Whether a letter is a name, as in "along row E" or "along rows D and E". In "along the row E", it
// would be a direction.
fn is_label(tokens: [Token], at: Size) -> Bool {
  is_second = text_at(tokens, at - 1) == "and" and text_at(tokens, at - 2).size == 1
  noun = if is_second { at - 3 } else { at - 1 }
  tokens[at].text.size == 1
    and tokens.get(noun)?.kind is some(:word)
    and text_at(tokens, noun - 1) is "along" | "beside" | "following" | "of" | "on" | "said"
      | "with"
}

fn is_proper_noun(tokens: [Token], at: Int) -> Bool {
  tokens.get(at) is some(token) and token.is_capitalized and compass_point(token.text) is none
}

// --- In reading ---

// The "south" of "south of the well" places something, and is excused too.
fn is_name_when_read(tokens: [Token], at: Size) -> Bool {
  next = text_at(tokens, at + 1)
  follows_article(tokens, at)
    or is_label(tokens, at)
    or next == "of"
    or boundary_nouns.has(next)
    or is_proper_noun(tokens, at - 1)
    or is_proper_noun(tokens, at + 1)
}

// --- In a reversal ---

fn Edge.is_name_when_reversed(self, word: Phrase<Azimuth>, around: Neighbors) -> Bool {
  // Even after "the", this is the way that the edge is walked.
  if @text(around.next) == "direction" { return false }

  @says_which(around)
    or @is_quoted_name(word)
    or @is_numbered_name(word)
    or @starts_proper_name(word)
    or @ends_proper_name(word)
}

// As in "the most westerly", "westerly fence" or "westerly right of way".
fn Edge.says_which(self, around: Neighbors) -> Bool {
  noun = @text(around.next).trim_suffix("s")
  @text(around.previous) is "the" | "said" | "its" | "most"
    or boundary_nouns.has(noun)
    or other_nouns.has(noun)
    or (@text(around.next) == "right" and @text(around.next + 1) is "of" | "-")
}

// Quotation marks make no name if the direction is inside some too.
fn Edge.is_quoted_name(self, word: Phrase<Azimuth>) -> Bool {
  is_quoted(@tokens, word.first) and not is_quoted(@tokens, @direction.first)
}

// As in "SW 1/4", "East 14th Street" or "E-4", but not "thence south 3 rows".
fn Edge.is_numbered_name(self, word: Phrase<Azimuth>) -> Bool {
  previous = @before(word.first)
  if starts_walking(@tokens, previous) or @text(previous) == "due" { return false }
  not is_rough(@tokens, word) and is_bare_number_next(@tokens, word.end)
}

// As in "West Side Canal", "W. E. Smith" or "West and Jones", but not "WEST ALONG THE CANAL".
fn Edge.starts_proper_name(self, word: Phrase<Azimuth>) -> Bool {
  var next = word.end
  while @text(next) is "." | "-" | "&" | "and" or is_compass_word(@text(next)) { next += 1 }
  is_verb = is_rough(@tokens, word) and @text(next).ends_with("ing")
  @tokens[word.first].is_capitalized and @is_name_word(next) and not is_verb
}

// As in "row E", "rows D, E", "sold by West", "Smith and West" or "Highway 4 West".
fn Edge.ends_proper_name(self, word: Phrase<Azimuth>) -> Bool {
  previous = @before(word.first)
  if @text(previous) == "," { return @is_letter(word.first) and @is_letter(previous - 1) }
  if @is_led(word) or is_rough(@tokens, word) { return false }

  name = if @text(previous) is "&" | "and" or is_number_at(@tokens, previous) {
    @before(previous)
  } else {
    previous
  }

  is_label(@tokens, word.first)
    or (@tokens[word.first].is_capitalized
      and (@text(previous) is "by" | "of" or @is_name_word(name)))
}

fn Edge.is_letter(self, at: Int) -> Bool { @text(at).size == 1 and @tokens[at].kind is :word }

fn Edge.is_name_word(self, at: Int) -> Bool {
  word = @text(at)
  is_proper_noun(@tokens, at)
    and not (is_compass_word(word) or is_linking_word(word) or way_words.has(word))
}

// Like the linking words, these aren't names even in capitals, as in "WEST PAST THE BARN".
const way_words = word_set("""
  above against alongside around away back behind below beneath beside between beyond by continuing
  crossing direction directly down downhill downstream due from generally in inside into near next
  onto out outside passing past perpendicular right running straight toward towards under up uphill
  upon upstream via within
  """)

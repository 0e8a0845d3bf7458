// Splits one part of a description into clauses. Each runs from one "thence" to the next, and is
// read on its own here. Whether it may stand where it does is up to its part.
//
//     thence along the canal, North 12 degrees East 640 feet to an iron pin; and
//           └──────────────────── walk ────────────────────┘└─── corner ──┘
import ./asides
import ./beginnings { Arrival }
import ./calls { Call, is_about_curve }
import ./course { Course }
import ./dots
import ./measures
import ./phrases { text_at }
import ./refusals { Problem, Wording }
import ./tokens { Span, Token }

pub type Reading = call(Call) | unreadable(Problem)

// `walk` has the words about the edge, and `corner` has those about where it ends, if there are
// any. Each includes the space before it, and the dot of a last word such as "ft.", but no other
// punctuation after it. `index` is the clause's position in the whole description.
pub data Clause {
  index: Size,
  span: Span,
  walk: Span,
  corner: Span,
  reading: Reading,
  arrival: Arrival?,
}

pub fn Clause.course(self) -> Course? {
  if @reading is :call(call) { call.course } else { none }
}

// The words about the corner, without the punctuation around them.
pub fn Clause.corner_words(self, text: Str) -> Str {
  corner = @corner.of(text)
  first = tokens.split(corner).first_where(word => not joins_clauses(word)) else return ""
  corner[first.span.start..].trim_suffix(".")
}

// Returns where in the text the clause's first sentence ends, before the punctuation after it. The
// "save and" of "save and except" belongs with the exception that follows.
pub fn Clause.sentence_end(self, text: Str, precedes_exception: Bool) -> Size {
  words = tokens.split(@span.of(text))
  var stop: Size = 1
  while stop < words.size and not dots.ends_sentence_in_clause(words, stop) { stop += 1 }

  var size = trimmed_size(words[..stop])
  if precedes_exception and stop == words.size {
    while leads_to_exception(words, size - 1) { size = trimmed_size(words[..size - 1]) }
  }

  // Words that can only be read together stay together, as in "20 ft. Due west of the well".
  cut = read_clause(@index, words[..size], words[size - 1].span.end)
  if cut.reading is :call(_) { @span.start + cut.span.end } else { @corner.end }
}

fn leads_to_exception(words: [Token], at: Size) -> Bool {
  words[at].text is "also" | "but" | "reserving" | "save" | "saving"
    or (words[at].text == "less" and text_at(words, at - 1) != "or")
}

pub fn read(text: Str) -> List<Clause> { among(tokens.split(text), 0, text.size) }

// `part_end` is where the last clause ends in the text.
pub fn among(all: [Token], first_index: Size, part_end: Size) -> List<Clause> {
  var starts = List<Size>()
  for at, token in all {
    if token.text == "thence" { starts.push(at) }
  }

  var clauses = List<Clause>()
  for index, start in starts {
    next = starts.get(index + 1) else all.size
    end = if next < all.size { all[next].span.start } else { part_end }
    runs_on = next < all.size and not all[next].is_capitalized
    clauses.push(read_clause(first_index + index, all[start..next], end, runs_on))
  }

  clauses
}

// `words` begins with the clause's "thence". It `runs_on` if the next "thence" has no capital.
fn read_clause(index: Size, words: [Token], end: Size, runs_on: Bool = false) -> Clause {
  var stop: Size = 1
  while stop < words.size and not ends_walk(words, stop) { stop += 1 }

  walk_end = trimmed_size(words[..stop])
  walk = Span { start: words[0].span.end, end: end_with_dot(words, walk_end, runs_on) }
  said = words[..trimmed_size(words)]

  // What leads on to the next clause stays behind in a reversal, so it has no say in the reading.
  rest = said[min(stop, said.size)..]
  Clause {
    index,
    span: Span { start: words[0].span.start, end },
    walk,
    corner: Span { start: walk.end, end: end_with_dot(words, said.size, runs_on) },
    reading: reading_of(words[1..walk_end], rest),
    arrival: beginnings.arrival(rest),
  }
}

// Returns where the first `size` words end in the text, with the last one's own dot.
fn end_with_dot(words: [Token], size: Size, runs_on: Bool) -> Size {
  words[if dots.belongs_to_word(words, size, runs_on) { size } else { size - 1 }].span.end
}

fn reading_of(walk: [Token], rest: [Token]) -> Reading {
  :call(call_of(walk, rest) catch wording { return :unreadable(:wording(wording)) })
}

fn call_of(walk: [Token], rest: [Token]) -> Call {
  call = calls.read(walk)
  if follows_curve(rest) { fail Wording.curve }
  if calls.has_another(rest) { fail Wording.two_directions }
  if measures.has_further_length(rest) { fail Wording.two_distances }
  call
}

// Whether the words about a corner say that the edge follows a curve, and doesn't just end at one.
fn follows_curve(corner: [Token]) -> Bool {
  // A whole lease may follow the last corner, so its words aren't copied without need.
  if not corner.any(word => is_about_curve(word.text)) { return false }
  words = asides.tokens_outside(corner)
  for at, word in words {
    if word.text == "curving" and text_at(words, at - 1) is "," | "and" { return true }
    if is_about_curve(word.text) and is_followed(words, at) { return true }
  }

  false
}

// Whether a word such as "along" leads up to the curve that's named here.
fn is_followed(words: [Token], curve: Size) -> Bool {
  if words[..curve].last_items(3).any(word => says_to_follow(word) or word.text == "with") {
    return true
  }

  for at in reverse 0..curve {
    if says_to_follow(words[at]) { return true }
    if at == 0 or words[at].text is "to" | "beginning" or dots.ends_sentence_in_clause(words, at) {
      break
    }
  }

  false
}

fn says_to_follow(word: Token) -> Bool { word.text is "along" | "following" | "around" }

pub fn ends_walk(words: [Token], at: Size) -> Bool {
  match words[at].text {
    ";" | "containing" => true
    "to" => words[at - 1].text is not "parallel" | "perpendicular" | "angles" | "adjacent" | "next"
    "." => dots.ends_sentence(words, at)
    else => words[at].kind is :blank_line
  }
}

// Returns how many words are left without those at the end that only lead on to the next clause.
fn trimmed_size(words: [Token]) -> Size {
  (words.find_last_where(word => not joins_clauses(word)) else panic("a clause begins with thence"))
    + 1
}

// What may come between two clauses, as in "to a post; and running thence".
fn joins_clauses(word: Token) -> Bool {
  word.kind is :blank_line or word.text is "." | "," | ";" | ":" | "and" | "running"
}

// Returns every clause's course, or none if any clause can't be read.
pub fn courses(clauses: [Clause]) -> List<Course>? {
  claim (result is none) == clauses.any(clause => clause.reading is :unreadable(_))
  claim if result is some(found) {
    found.size == clauses.size and every i in 0..found.size { clauses[i].course() == found[i] }
  }

  var found = List<Course>()
  for clause in clauses { found.push(try clause.course()) }
  found
}

// Returns the clause that the caret is in. At the border between two, that's the later one.
pub fn index_at(clauses: [Clause], caret: Size) -> Size? {
  clauses.find_last_where(clause => clause.span.start <= caret)
}

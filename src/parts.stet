// Splits a description into its parts, which are the parcel and then each exception.
//
//     EXCEPTING a lot: Commencing at …; thence … to the point of beginning; thence …; thence …
//     └────────── opening ────────────┘ └─────────────── tie ─────────────┘ └─── outline ────┘
import ./asides
import ./beginnings { Start }
import ./clauses { Clause }
import ./dots
import ./plane { Point, foot }
import ./refusals { Placement, Problem }
import ./survey
import ./tokens { Span, Token }

// `start` is where the first clause starts, or none for an exception that doesn't plainly say.
pub data Part { opening: Span, start: Start?, tie: List<Clause>, outline: List<Clause> }

pub fn Part.clauses(self) -> List<Clause> { @tie + @outline }

pub fn Part.has_clauses(self) -> Bool { @tie.size + @outline.size > 0 }

pub fn Part.has_in_tie(self, clause: Size) -> Bool {
  @tie.first() is some(first) and first.index <= clause < first.index + @tie.size
}

pub fn Part.is_readable(self) -> Bool {
  @tie.all(clause => clause.reading is :call(_))
    and @outline.all(clause => clause.reading is :call(_))
}

pub fn read(text: Str) -> List<Part> {
  claim result.size >= 1

  all = tokens.split(text)
  var parts = List<Part>(), first: Size = 0, start: Size = 0, clause_count: Size = 0
  for next in exception_starts(all) {
    end = all[next].span.start
    part = read_part(all[first..next], Span { start, end }, parts.is_empty(), clause_count)
    clause_count += part.tie.size + part.outline.size
    parts.push(part)
    (first, start) = (next, end)
  }

  parts.push(
    read_part(all[first..], Span { start, end: text.size }, parts.is_empty(), clause_count)
  )
  parts
}

// "Except" starts no exception in the parcel's opening words, or in the words about an edge.
fn exception_starts(all: [Token]) -> List<Size> {
  var starts = List<Size>(), thence: Size? = none, is_past_walk = false
  for at, token in all {
    if token.text == "thence" {
      (thence, is_past_walk) = (at, false)
    } else if is_past_walk {
      if token.text is "except" | "excepting" { starts.push(at) }
    } else if thence is some(first) {
      is_past_walk = clauses.ends_walk(all[first..], at - first)
    }
  }

  starts
}

fn read_part(words: [Token], span: Span, is_parcel: Bool, first_index: Size) -> Part {
  opening = words[..words.find_where(word => word.text == "thence") else words.size]
  start = if is_parcel { Start.commencement } else { beginnings.start_named(opening) }
  var found = clauses.among(words, first_index, span.end)
  if not is_parcel and not found.is_empty() {
    if is_parted(opening) { refuse(edit found[0], :placement(:parted)) }
    if start is none { refuse(edit found[0], :placement(:no_start)) }
  }

  var tie_size = size_of_tie(found, opening)
  for index in 0..found.size - 1 {
    some(arrival) = found[index].arrival else continue
    if index >= tie_size {
      placement: Placement = if tie_size == 0 { :early_arrival } else { :second_arrival }
      refuse(edit found[index], :placement(placement))
    } else if arrival.goes_on {
      refuse(edit found[index], :wording(:two_distances))
    }
  }

  if is_really_outline(found[..tie_size]) {
    refuse(edit found[tie_size - 1], :placement(:second_arrival))
    tie_size = 0
  }

  opening_end = found.first()?.span.start else span.end
  outline = found.split_off(tie_size)
  Part { opening: Span { ..span, end: opening_end }, start, tie: found, outline }
}

// Whether an exception's opening words move on to something else, which its clauses may be about.
fn is_parted(opening: [Token]) -> Bool {
  var words = asides.tokens_outside(opening)
  words.retain(word => word.quote is none)

  var starts_sentence = false, follows_subject = false
  for at, word in words {
    if word.kind is :word {
      if follows_subject and word.text == "to" { return true }
      if starts_sentence and word.text is not "beginning" | "commencing" { return true }
      (starts_sentence, follows_subject) = (false, word.text == "subject")
    } else if dots.ends_sentence_in_opening(words, at) {
      starts_sentence = true
    }
  }

  false
}

fn size_of_tie(found: [Clause], opening: [Token]) -> Size {
  for index in 0..found.size - 1 {
    some(arrival) = found[index].arrival else continue
    ends_tie = arrival.says_true or opening.any(word => word.text == "commencing")
    return if ends_tie { index + 1 } else { 0 }
  }

  0
}

// Whether a tie comes back to its own start. Where it ends isn't known while a clause is refused.
fn is_really_outline(tie: [Clause]) -> Bool {
  courses = clauses.courses(tie) else return false
  var end = Point {}
  for course in courses { end = end.plus(course.step()) }
  courses.size >= 3 and survey.is_within(end, 10 * foot, courses.size)
}

// What's wrong with a clause's own words is told first.
fn refuse(edit clause: Clause, problem: Problem) {
  if clause.reading is :call(_) { clause.reading = :unreadable(problem) }
}

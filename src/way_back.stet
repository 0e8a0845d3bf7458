// Writes the way back to the start as a last clause, for the outline that's reported.
import ./course { Course, direction_of }
import ./plane { Length, foot }
import ./plat { Plat }

// Adds `phrase` to the text at `at`. `new_clause` is the position that it takes among the clauses.
pub data WayBack { course: Course, at: Size, phrase: Text, new_clause: Size }

// It's none if the last clause says that it arrives, or if the miss is too long to be a distance.
pub fn propose(current: Plat) -> WayBack? {
  reported = current.reported()
  last = reported.part.outline.last() else panic("an outline that misses has clauses")
  if last.arrival is not none { return none }

  miss = reported.outline.miss
  length = try Length.of(miss.hundredths() * (foot / 100))
  course = Course { azimuth: direction_of(miss.negated()), length }
  says_true = reported.part.tie.last()?.arrival?.says_true == true
  name = if says_true { "the true point of beginning" } else { "the point of beginning" }

  at = last.sentence_end(current.text, current.reported_part() + 1 < current.tracts.size)
  space = if current.text.get(at) is some(next) and next.is_letter() { " " } else { "" }
  WayBack {
    course,
    at,
    phrase: "; thence {course.words()} to {name}{space}",
    new_clause: last.index + 1,
  }
}

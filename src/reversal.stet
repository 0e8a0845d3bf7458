// Rewrites a description so that it walks the same boundary the other way round.
//
// The clauses' walks go in the opposite order, each with its compass words turned around. No number
// is ever rewritten. A corner is now reached by another edge, so the words about corners move
// separately, and those of the last clause, which lead back to the start, stay where they are.
import ./calls { Call }
import ./clauses { Clause }
import ./course { Course }

pub table Refusal | message: Str {
  no_clauses      | "There's nothing to reverse yet."
  unreadable      | "Every clause has to be readable before the description can be reversed."
  misread         | "Not reversed, since the moved words would run together. Check the punctuation."
}

pub fn reverse(text: Str) -> Text {
  // This holds because the new words are read again, and refused if they say anything else.
  claim if succeeds {
    courses_in(text) is some(forward) and courses_in(result) == walked_back(forward)
  }

  found = clauses.read(text)
  before = clauses.courses(found) else fail Refusal.unreadable
  if before.is_empty() { fail Refusal.no_clauses }

  reversed = rearrange(text, found)
  if courses_in(reversed) != walked_back(before) { fail Refusal.misread }
  reversed
}

fn courses_in(text: Str) -> List<Course>? { clauses.courses(clauses.read(text)) }

// Reversing twice restores every bearing and distance exactly.
pub fn restores_every_course(text: Str) -> Bool {
  claim if succeeds { result }

  courses_in(reverse(reverse(text))) == courses_in(text)
}

fn walked_back(courses: [Course]) -> List<Course> {
  claim result.size == courses.size
  claim every i in 0..courses.size { result[i] == courses[courses.size - 1 - i].reversed() }

  courses.reversed().map(each => each.reversed())
}

fn rearrange(text: Str, found: [Clause]) -> Text {
  var out = "", copied_to = 0
  last = found.size - 1
  for index, clause in found {
    edge = found[last - index]
    :call(call) = edge.reading else panic("every clause was readable")
    corner = found[if index == last { last } else { last - index - 1 }].corner

    out += text[copied_to..clause.walk.start]
    out += turned_walk(text, edge, call)
    out += text[clause.walk.end..clause.corner.start]
    out += corner.of(text)
    copied_to = clause.corner.end
  }

  out + text[copied_to..]
}

fn turned_walk(text: Str, clause: Clause, call: Call) -> Text {
  var out = "", copied_to = clause.walk.start
  for word in call.compass_words {
    turned = opposite(word.of(text))
    out += with_article_for(text[copied_to..word.start], turned)
    out += turned
    copied_to = word.end
  }

  out + text[copied_to..clause.walk.end]
}

// The reverse of "in a westerly direction" is "in an easterly direction".
fn with_article_for(words: Str, next: Str) -> Text {
  if next.starts_with("east") and words.strip_suffix(" a ") is some(rest) { return "{rest} an " }
  if next.starts_with("west") and words.strip_suffix(" an ") is some(rest) { return "{rest} a " }
  words
}

// Turns a word such as "North", "NE" or "southwesterly" around, and keeps its capitals.
pub fn opposite(word: Str) -> Text {
  pairs = if word.size <= 2 {
    [("n", "s"), ("e", "w")]
  } else {
    [("north", "south"), ("east", "west")]
  }

  var turned = word.lower_ascii()
  for (one, other) in pairs {
    turned = if turned.contains(one) {
      turned.replace(one, other)
    } else {
      turned.replace(other, one)
    }
  }

  in_case_of(word, turned)
}

fn in_case_of(model: Str, word: Str) -> Text {
  var out = ""
  for at, letter in word.bytes {
    out += if model[at] is 'A'..='Z' { word[at..at + 1].upper_ascii() } else { "{Char(letter)}" }
  }

  out
}

// Rewrites a description so that it walks each outline the other way round. Ties, opening words and
// the order of the parts are left alone.
//
// The clauses' walks go in the opposite order, each with its compass words turned around. No number
// is ever rewritten. A corner is now reached by another edge, so the words about corners move
// separately, and those of the last clause, which lead back to the start, stay where they are.
import ./calls { Call }
import ./clauses { Clause }
import ./course { Course }
import ./parts { Part }
import ./phrases { text_at }
import ./refusals { NotReversed }
import ./tokens

pub fn reverse(text: Str) -> Text {
  // This holds because the new words are read again, and refused if they say anything else.
  claim if succeeds {
    routes_in(text) is some(forward) and routes_in(result) == turned_round(forward)
  }

  found = parts.read(text)
  before = routes_of(found, text) else fail NotReversed.unreadable
  if not found[0].has_clauses() { fail NotReversed.no_clauses }

  reversed = rearrange(text, found)
  if routes_in(reversed) != turned_round(before) { fail NotReversed.misread }
  reversed
}

// What one part says. `lead` is all of its words before its outline.
data Route { lead: Text, tie: List<Course>, outline: List<Course>, corners: List<Text> }

fn routes_in(text: Str) -> List<Route>? { routes_of(parts.read(text), text) }

// Returns none if any clause is refused.
fn routes_of(found: [Part], text: Str) -> List<Route>? {
  claim if result is some(routes) {
    routes.size == found.size and every i in 0..found.size {
      clauses.courses(found[i].tie) == routes[i].tie
        and clauses.courses(found[i].outline) == routes[i].outline
    }
  }

  var routes = List<Route>()
  for part in found {
    routes.push(Route {
      lead: text[part.opening.start..part.outline.first()?.span.start else part.opening.end],
      tie: try clauses.courses(part.tie),
      outline: try clauses.courses(part.outline),
      corners: part.outline.map(clause => copy clause.corner_words(text)),
    })
  }

  routes
}

fn courses_in(text: Str) -> List<Course>? {
  (try routes_in(text)).flat_map(route => route.tie + route.outline)
}

fn corners_in(text: Str) -> List<Text>? {
  (try routes_in(text)).flat_map(route => copy route.corners)
}

// Reversing twice restores every bearing and distance exactly.
pub fn restores_every_course(text: Str) -> Bool {
  claim if succeeds { result }

  courses_in(reversed_twice(text)) == courses_in(text)
}

// Reversing twice brings the words about each corner back to that corner.
pub fn restores_every_corner(text: Str) -> Bool {
  claim if succeeds { result }

  corners_in(reversed_twice(text)) == corners_in(text)
}

fn reversed_twice(text: Str) -> Text {
  claim if succeeds { routes_in(result) == routes_in(text) }

  reverse(reverse(text))
}

fn turned_round(routes: [Route]) -> List<Route> {
  claim result.size == routes.size
  claim every i in 0..routes.size {
    result[i].lead == routes[i].lead
      and result[i].tie == routes[i].tie
      and result[i].outline == walked_back(routes[i].outline)
      and result[i].corners == met_backward(routes[i].corners)
  }

  routes.map(route => {
    Route { ..route, outline: walked_back(route.outline), corners: met_backward(route.corners) }
  })
}

fn walked_back(courses: [Course]) -> List<Course> {
  claim result.size == courses.size
  claim every i in 0..courses.size { result[i] == courses[courses.size - 1 - i].reversed() }

  courses.reversed().map(each => each.reversed())
}

// The last corner is the start, which is reached last whichever way round the walk goes.
fn met_backward(corners: [Text]) -> List<Text> {
  claim result.size == corners.size and result.last() == corners.last()
  claim every i in 0..corners.size - 1 { result[i] == corners[corners.size - 2 - i] }

  last = corners.size - 1
  List.filled_by(corners.size, i => copy corners[if i == last { last } else { last - 1 - i }])
}

fn rearrange(text: Str, found: [Part]) -> Text {
  var out = "", copied_to = 0
  for number, part in found {
    last = part.outline.size - 1
    for index, clause in part.outline {
      edge = part.outline[last - index]
      :call(call) = edge.reading else panic("every clause was readable")
      walk = turned_walk(text, edge, call)
      corner = part.outline[if index == last { last } else { last - index - 1 }].corner

      out += text[copied_to..clause.walk.start]
      if index == last and found.get(number + 1) is some(next) {
        // Like a corner's words, the next part's "except" mustn't be read as more of the walk.
        copied_to = next.opening.end
        out += joined(walk, text[corner.start..copied_to])
      } else {
        copied_to = clause.corner.end
        out += without_second_dot(joined(walk, corner.of(text)), text[copied_to..])

        // The next word needed no space before it in "5'thence", but it may now.
        if text.get(copied_to) is some(next) and next.is_letter() { out += " " }
      }
    }
  }

  out + text[copied_to..]
}

// A semicolon keeps the corner's words apart from the walk where they'd be read as more of it, as
// in "along Elm Rd. Iron pin set here".
fn joined(walk: Str, corner: Str) -> Text {
  plain = "{without_second_dot(walk, corner)}{corner}"
  clause = "thence{plain}"
  read_as = clauses.read(clause)[0].walk.of(clause)
  if read_as.trim_suffix(".") == walk.trim_suffix(".") { return plain }
  "{walk};{corner.trim_prefix(".")}"
}

// Where "ft." comes to end a sentence, the sentence's dot does for both.
fn without_second_dot(words: Str, next: Str) -> Text {
  if next.starts_with(".") { words.trim_suffix(".") } else { words }
}

fn turned_walk(text: Str, clause: Clause, call: Call) -> Text {
  var out = "", copied_to = clause.walk.start
  for word in call.turned_words {
    turned = opposite(word.of(text))
    out += with_article_for(text[copied_to..word.start], turned)
    out += turned
    copied_to = word.end
  }

  out + text[copied_to..clause.walk.end]
}

// The reverse of "in a westerly direction" is "in an easterly direction". A capital A is only taken
// for the article after "in".
fn with_article_for(words: Str, next: Str) -> Text {
  before = tokens.split(words)
  article = before.last() else return words
  if article.is_capitalized and text_at(before, before.size - 2) != "in" { return words }

  (start, rest) = (article.span.start, words[article.span.end..])
  match article.text {
    "a" if article.is_capitalized and next.starts_with("EAST") => "{words[..start + 1]}N{rest}"
    "a" if next.lower_ascii().starts_with("east") => "{words[..start + 1]}n{rest}"
    "an" if next.lower_ascii().starts_with("west") => "{words[..start + 1]}{rest}"
    else => words
  }
}

// Turns a word such as "North", "NE" or "southwesterly" around, and keeps its capitals.
pub fn opposite(word: Str) -> Text {
  pairs = if word.size <= 2 {
    [("n", "s"), ("e", "w")]
  } else {
    [("north", "south"), ("east", "west")]
  }

  var turned = word.lower_ascii()
  for (one, other) in pairs {
    turned = if turned.contains(one) {
      turned.replace(one, other)
    } else {
      turned.replace(other, one)
    }
  }

  in_case_of(word, turned)
}

fn in_case_of(model: Str, word: Str) -> Text {
  var out = ""
  for at, letter in word.bytes {
    out += if model[at] is 'A'..='Z' { word[at..at + 1].upper_ascii() } else { "{Char(letter)}" }
  }

  out
}

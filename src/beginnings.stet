// Recognizes the words that name the point of beginning, and the point of commencement.
import ./asides
import ./measures
import ./tokens { Token }

// A clause's arrival at the point of beginning. `goes_on` is for "and continuing 610 feet".
pub data Arrival { says_true: Bool, goes_on: Bool }

pub fn arrival(corner: [Token]) -> Arrival? {
  names = names_after(["to", "at", "and", "being", ","], corner)
  says_true = names.has(:true_beginning)
  if not says_true and not names.has(:beginning) { return none }
  Arrival { says_true, goes_on: measures.goes_on_anywhere(corner) }
}

// The parcel's outline starts at the point of `beginning`, and its first clause at the point of
// `commencement`.
pub type Start = beginning | commencement

// Returns where an exception's opening words say that it starts, or none for neither or both.
pub fn start_named(opening: [Token]) -> Start? {
  names = names_after(["at"], opening)
  match (names.has(:beginning) or names.has(:true_beginning), names.has(:commencement)) {
    (true, false) => :beginning
    (false, true) => :commencement
    else => none
  }
}

type Name = beginning | true_beginning | commencement

// Returns the names that come straight after one of `leads`, passing over parentheses.
fn names_after(leads: [Str], tokens: [Token]) -> List<Name> {
  words = asides.texts_outside(tokens)
  var names = List<Name>()
  for at, word in words {
    if leads.has(word) and name_at_start(words[at + 1..]) is some(name) { names.push(name) }
  }

  names
}

fn name_at_start(words: [Str]) -> Name? {
  match words {
    ["the", "said", ..] => name_at_start(words[1..])
    ["the" | "said", "point" | "place", "of", "beginning", ..] => :beginning
    ["the" | "said", "true", "point" | "place", "of", "beginning", ..] => :true_beginning
    ["the" | "said", "point" | "place", "of", "commencement", ..] => :commencement
    else => none
  }
}

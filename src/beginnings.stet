// Recognizes the words that name the point of beginning, and the point of commencement.
import ./measures
import ./tokens { Token }

// A clause's arrival at the point of beginning. `goes_on` is for "and continuing 610 feet".
pub data Arrival { says_true: Bool, goes_on: Bool }

pub fn arrival(corner: [Token]) -> Arrival? {
  names = names_after(["to", "at", "and", "being", ","], corner)
  says_true = names.has(:true_beginning)
  if not says_true and not names.has(:beginning) { return none }
  Arrival { says_true, goes_on: measures.goes_on_anywhere(corner) }
}

type Name = beginning | true_beginning | commencement

// Returns the names that come straight after one of `leads`, passing over parentheses.
fn names_after(leads: [Str], tokens: [Token]) -> List<Name> {
  var words = List<Str>(), names = List<Name>()
  for token in tokens {
    if token.kind is not :aside { words.push(token.text) }
  }

  for at, word in words {
    if leads.has(word) and name_at_start(words[at + 1..]) is some(name) { names.push(name) }
  }

  names
}

fn name_at_start(words: [Str]) -> Name? {
  match words {
    ["the" | "said", "point" | "place", "of", "beginning", ..] => :beginning
    ["the" | "said", "true", "point" | "place", "of", "beginning", ..] => :true_beginning
    ["the" | "said", "point" | "place", "of", "commencement", ..] => :commencement
    else => none
  }
}

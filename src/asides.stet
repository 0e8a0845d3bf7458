// An aside is a phrase in parentheses, which is one token. These are the ways to pass over it.
import ./dots
import ./phrases { text_at }
import ./tokens { Token }

pub fn is_at(tokens: [Token], at: Int) -> Bool { tokens.get(at)?.kind is some(:aside) }

// For a rule that looks at many words. It copies their tokens.
pub fn tokens_outside(tokens: [Token]) -> List<Token> {
  tokens.filter(token => token.kind is not :aside)
}

// The same without copying, for a rule that only needs the words and may be given a whole lease.
pub fn texts_outside(tokens: [Token]) -> List<Str> {
  var texts = List<Str>()
  for token in tokens {
    if token.kind is not :aside { texts.push(token.text) }
  }

  texts
}

// For a set phrase, such as "30 feet (9 m) west of". A second aside breaks the phrase.
pub fn skip_one(tokens: [Token], at: Size) -> Size {
  if is_at(tokens, at) { at + 1 } else { at }
}

fn skip_all(tokens: [Token], from: Size, also_skips: fn(Size) -> Bool) -> Size {
  var at = from
  while is_at(tokens, at) or also_skips(at) { at += 1 }
  at
}

// For the pieces of a number, as in "twenty-five (25) feet".
pub fn skip_with_hyphens(tokens: [Token], from: Size) -> Size {
  skip_all(tokens, from, at => text_at(tokens, at) is "-" | "\u{2010}" | "\u{2011}")
}

// For a compass word's neighbors in a reversal, as in "640 ft. (195 m) northerly".
pub fn skip_with_dots(tokens: [Token], from: Size) -> Size {
  skip_all(tokens, from, at => dots.follows_short_word(tokens, at))
}

// The same, but backward. It's -1 if there's nothing else before.
pub fn skip_back_with_dots(tokens: [Token], from: Int) -> Int {
  var at = from
  while is_at(tokens, at) or dots.follows_short_word(tokens, at) { at -= 1 }
  at
}

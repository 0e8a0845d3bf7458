// Splits prose into words, numbers and marks, and remembers where each one was.
import unicode
import ./plane { Length }

// A range of bytes in a text.
pub data Span { start: Size, end: Size }

pub fn Span.of(self, text: Str) -> Str { text[@start..@end] }

// An `aside` is a whole phrase in parentheses, which is never read as a direction or a distance.
pub type Kind = word | number | mark | aside | blank_line

// `text` is in lower case, with one spelling for each mark. `is_capitalized` is about the original.
pub data Token {
  kind: Kind,
  text: Text,
  span: Span,
  is_capitalized: Bool = false,
  quote: Quote? = none,
}

// A double quotation mark is `opening` after a space and straight before a letter or a digit.
pub type Quote = opening | other

// A quotation doesn't run on past the words about an edge or a corner, so pass only those.
pub fn closes_quotation(tokens: [Token], at: Size) -> Bool {
  if tokens[at].quote is none { return false }
  previous = tokens[..at].last_where(token => token.quote is not none) else return false
  previous.quote is some(:opening)
}

// Whether a token is inside a quotation that's closed later.
pub fn is_quoted(tokens: [Token], at: Size) -> Bool {
  next = tokens[at..].find_where(token => token.quote is not none) else return false
  closes_quotation(tokens, at + next)
}

pub fn word_set(words: Str) -> Set<Text> { Set.of(words.words().map(word => copy word)) }

// Word processors put these in place of the marks on the keyboard.
table plain_mark(char: Char) -> Char? {
  'º' or '˚'               => '°'
  '′' or '’' or '‘'        => '\''
  '\u{2033}' or '”' or '“' => '"'
  '–' or '—' or '−'        => '-'
  else                     => none
}

pub fn split(text: Str) -> List<Token> {
  var tokens = List<Token>(), open_parentheses = List<Size>(), at: Size = 0
  while at < text.size {
    (token, end) = token_at(text, at)
    at = end
    some(found) = token else continue

    // A parenthesis that's left open can't hide the clauses after it.
    if found.text == "thence" { open_parentheses.clear() }
    if found.text == "(" { open_parentheses.push(tokens.size) }
    if found.text == ")" and open_parentheses.pop() is some(open) {
      span = Span { start: tokens[open].span.start, end }
      tokens.truncate(open)
      tokens.push(Token { kind: :aside, text: "", span })
    } else {
      tokens.push(found)
    }
  }

  tokens
}

// Returns the token that starts here, or none for ordinary white space, and where it ends.
fn token_at(text: Str, start: Size) -> (Token?, Size) {
  char = char_at(text, start)
  if char.is_space() {
    end = end_of_run(text, start, at => char_at(text, at).is_space())
    if text[start..end].count("\n") < 2 { return (none, end) }
    return (Token { kind: :blank_line, text: "", span: Span { start, end } }, end)
  }

  if starts_number(text, start) {
    end = end_of_run(text, start, at => continues_number(text, at))
    return (Token { kind: :number, text: text[start..end], span: Span { start, end } }, end)
  }

  if is_letter(char) {
    end = end_of_run(text, start, at => continues_word(text, at))
    span = Span { start, end }
    word = span.of(text).lower_ascii()
    return (Token { kind: :word, text: word, span, is_capitalized: char is 'A'..='Z' }, end)
  }

  // Two apostrophes are a typist's mark for seconds.
  (mark, end) = if text[start..].starts_with("''") {
    ('"', start + 2)
  } else {
    (char, start + char.utf8_size())
  }

  span = Span { start, end }
  (Token { kind: :mark, text: "{mark_of(mark)}", span, quote: quote_at(text, span) }, end)
}

// Two apostrophes and a double prime stand for inches or seconds too, but they quote nothing.
fn quote_at(text: Str, mark: Span) -> Quote? {
  if mark.of(text) is not `"` | "“" | "”" { return none }
  var before = text[..mark.start]
  follows_space = before.next_back() is some(char) and char.is_space()
  next = char_at(text, mark.end)
  if follows_space and (is_letter(next) or next.is_digit()) { :opening } else { :other }
}

// The end of the text reads as a NUL, which continues nothing.
fn char_at(text: Str, at: Size) -> Char {
  if text.decode_char(at) is some((char, _)) { char } else { '\0' }
}

fn end_of_run(text: Str, start: Size, continues: fn(Size) -> Bool) -> Size {
  var end = start
  while end < text.size and continues(end) { end += char_at(text, end).utf8_size() }
  end
}

fn mark_of(char: Char) -> Char { plain_mark(char) else char }

fn is_letter(char: Char) -> Bool { unicode.is_letter(char) and plain_mark(char) is none }

// The apostrophe in "Smith's" is part of the word, so that the s isn't read as South.
fn continues_word(text: Str, at: Size) -> Bool {
  char = char_at(text, at)
  is_letter(char) or (mark_of(char) == '\'' and is_letter(char_at(text, at + char.utf8_size())))
}

// The dot in ".5" starts a number, but the one in "N.5" ends an abbreviation.
fn starts_number(text: Str, at: Size) -> Bool {
  if text[at] != '.' { return text[at].is_digit() }
  continues_number(text, at) and (at == 0 or not text[at - 1].is_letter())
}

fn continues_number(text: Str, at: Size) -> Bool {
  text[at].is_digit() or (text[at] is '.' | ',' and char_at(text, at + 1).is_digit())
}

// Returns a number such as 1,320.5 in millionths. It's none if its commas aren't between thousands,
// if it has more than six decimal places, or if it's too large to hold.
pub fn millionths(number: Str) -> Int? {
  (whole, fraction) = number.cut('.')
  if (fraction else "").has(',') { return none }

  groups = whole.split(',').list()
  if groups.size > 1 {
    if not 1 <= groups[0].size <= 3 or groups[1..].any(group => group.size != 3) { return none }
    if groups[0].starts_with("0") { return none }  // "0,500" is a decimal comma.
  }

  (try SixPlaces.read(number.replace(",", ""))).units
}

type SixPlaces = Decimal(6)

// Reads a tolerance, which is a number of feet with no unit.
pub fn read_feet(number: Str) -> Length? { Length.of(try millionths(number.trim())) }

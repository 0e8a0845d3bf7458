fn texts(prose: Str) -> Text {
  split(prose).map(token => if token.kind is :aside { "()" } else { copy token.text }).join("|")
}

expect texts("Thence N12°30'E, 1,320.5 ft.") == "thence|n|12|°|30|'|e|,|1,320.5|ft|."
expect texts("N.5º 3′ 2” 1'' .5") == `n|.|5|°|3|'|2|"|1|"|.5`
expect texts("Peña’s\u{a0}well") == "peña’s|well"
expect texts("a (b (c) d) e") == "a|()|e"
expect texts("a (b thence c) d") == "a|(|b|thence|c|)|d"
expect split("a\r\nb\r\n\r\nc").map(token => token.kind) == [:word, :word, :blank_line, :word]

test "a number is read exactly, or not at all" {
  expect millionths("1,320.5") == 1_320_500_000 and millionths(".000001") == 1
  expect millionths(each("12,5", "1234,567", "1.2.3", "1.234,5", "0.0000001")) is none
  expect millionths("99999999999999999999") is none
}

test "tokens are in order, and skip nothing but white space" (prose: Text) {
  var at = 0
  for token in split(prose) {
    expect unicode.trim(prose[at..token.span.start]).is_empty()
    expect token.span.start < token.span.end
    at = token.span.end
  }

  expect unicode.trim(prose[at..]).is_empty()
}

expect read_feet("0,500") is none

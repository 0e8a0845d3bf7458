import ./samples { problem_name }

fn readings(text: Str) -> List<Text> {
  read(text).map(clause => match clause.reading {
    :call(call) => call.course.summary()
    :unreadable(problem) => copy problem_name(problem)
  })
}

// Returns the first clause's walk and corner, with a bar between them.
fn parts(text: Str) -> Text {
  clause = read(text)[0]
  "{clause.walk.of(text)}|{clause.corner.of(text)}"
}

const endings = ["", ";", " to the canal;", ", and", " containing 4 acres.", "\n\nSigned"]

// --- Splitting a description ---

test "a description as a deed would give it" {
  deed = """
    That portion of the North half of Section 12, described as follows: Beginning at an iron pin
    lying 30 feet north of the county road; THENCE along the west line of said Section, North 12
    degrees East, a distance of 640 feet, more or less, to a post 15 feet south of the canal; and
    running thence parallel to the canal S. 78 deg. E. 300 ft. to a pipe, from which an oak bears
    N 5° W 22 feet. Thence South 12° West 9.7 chains, thence N78W 300' to the point of beginning,
    containing 4.41 acres, and subject to an easement over the east 20 feet.
    """

  expect readings(deed)
    == ["N 12° E 640 ft", "S 78° E 300 ft", "S 12° W 640.2 ft", "N 78° W 300 ft"]
}

test "a clause that can't be read leaves the others alone" {
  text = "thence North 5 feet; thence (East; thence South 5 feet)"
  expect readings(text) == ["North 5 ft", "open_parenthesis", "South 5 ft"]
  expect courses(read(text)) is none
}

expect readings("thence N 12 E to a pin 30 feet from the road") == ["no_distance"]
expect readings("thence North 5 feet; thense East 5 feet") == ["two_directions"]
expect readings("Beginning at the well.").is_empty()

test "a clause has words about its edge, and then words about its corner" {
  expect parts("thence N 5 ft along the ditch to a post; and thence")
    == " N 5 ft along the ditch| to a post"
  expect parts("thence N 5 ft. to a post.") == " N 5 ft.| to a post"
  expect parts("thence N 5 ft. This corner is 9 feet high.")
    == " N 5 ft|. This corner is 9 feet high"
  expect parts("thence N 5 ft along Co. Road 9;") == " N 5 ft along Co. Road 9|"
  expect parts("thence N 5 ft along Elm Rd. The well is here")
    == " N 5 ft along Elm Rd|. The well is here"
  expect parts("thence N 5 ft\n\nSigned") == " N 5 ft|\n\nSigned"
}

test "the caret is in the last clause that starts at or before it" {
  clauses = read("At A; thence N 5 ft; thence E 5 ft")
  expect index_at(clauses, 5) is none
  expect index_at(clauses, each(6, 20)) == 0 and index_at(clauses, each(21, 34)) == 1
}

const vocabulary = "thence N E south 12 1,320.5 ° ' feet ft to . , ; ( ) and - the Road é \n\n"

test "any jumble of words is split into clauses that follow one another" (picks: List<u8>) {
  words = vocabulary.split(' ').list()
  text = picks.map(pick => "{words[pick % words.size]}{if pick < 200 { " " } else { "" }}").join("")
  var at = 0
  for clause in read(text) {
    expect at <= clause.span.start < clause.walk.start <= clause.walk.end
    expect clause.walk.end <= clause.corner.start <= clause.corner.end <= clause.span.end
    at = clause.span.end
  }
}

// --- Where a sentence ends ---

test "a sentence can end in a short word, but an abbreviation doesn't end one" {
  word = each("row", "way", "dam", "lot")
  expect parts("thence N 5 ft along the {word}. A post stands here.")
    == " N 5 ft along the {word}|. A post stands here"
  expect parts("thence N 5 ft along Elm Rd. An oak") == " N 5 ft along Elm Rd|. An oak"

  road = each("Co. Rd. A", "county rd. No. 9", "hwy. A", "ave. B", "St. Mary's Road")
  expect readings("thence along {road}, N 12 E 640 feet") == ["N 12° E 640 ft"]
}

test "the two dots in README.md's limits are taken the wrong way, and what it says to write instead isn't" {
  expect parts("thence N 5 ft along Almond Way. A post stands here")
    == " N 5 ft along Almond Way. A post stands here|"
  expect parts("thence N 5 ft along Almond Way; a post stands here")
    == " N 5 ft along Almond Way|; a post stands here"
  expect parts("thence N 5 ft along the adj. Smith tract") == " N 5 ft along the adj|. Smith tract"
  expect parts("thence N 5 ft along the adjoining Smith tract")
    == " N 5 ft along the adjoining Smith tract|"
}

expect parts("THENCE N 12 E 640 FT. ALONG THE CANAL TO A POST")
  == " N 12 E 640 FT. ALONG THE CANAL| TO A POST"

// Checks that the sentence ends at the "|".
fn ends_at_bar(words: Str, precedes_exception: Bool) -> Bool {
  marked = "Beginning at the café. Thence East 9 feet. Thence South 520 {words}"
  text = marked.replace("|", "")
  marked.find('|') == read(text)[1].sentence_end(text, precedes_exception)
}

test "a clause's sentence ends before its dot, a blank line or the punctuation that's left" {
  words = each(
    "feet|",
    "feet|\n",
    "ft|.",
    "feet|; and ",
    "feet to the canal|.\n",
    "feet to a post|. Containing 4.4 acres. The well is dry.",
    "ft|. Containing 4.4 acres.",
    "feet to a post, containing 4.4 acres|.",
    "feet; a post stands here|. It is red.",
    "feet to a post|.\n\nContaining 4.4 acres",
    "feet to a post|\n\ncontaining 4.4 acres",
    "ft. along Co. Road 9 to J. Smith's pin|. The end.",
    "feet to a pin (set 1999. See the map)|. The end.",
    `feet to a cap stamped "Calif. Water"|. The end.`,
    `feet to a cap stamped "LS 1234."|`,
    `feet to "Home Ditch|. See the map.`,
    "feet to “Lot\n\n4” north of the well|. The end.",
    "feet to a pin 20 ft. Due west of the well|.",
    `feet to “Lot 4”|. A 5/8" rebar is here.`,
    "feet, excepting the well|.",
    "feet, more or less|, ",
  )

  expect ends_at_bar(words, each(false, true))
}

test "the words that lead up to an exception are left with it" {
  lead = each("; ALSO ", ", save and ", " LESS AND ", ", and also, less, save and ", ". but ")
  expect ends_at_bar("feet to a post|{lead}", true)
  expect ends_at_bar("feet to a post, more or less|{lead}", true)
  expect ends_at_bar(`feet ; é4"less| `, true)
  expect ends_at_bar("feet to a post also|", false)
  expect ends_at_bar("feet to a post also|. Also ", true)
}

test "a name's dot can be taken for the end of the sentence, unless the word is written out" {
  expect ends_at_bar("feet to the Calif|. Aqueduct.", false)
  expect ends_at_bar("feet to the California Aqueduct|.", false)
  expect ends_at_bar("feet to Elm Rd. Containing 4.4 acres|.", false)
  expect ends_at_bar("feet to Elm Rd|.\n\nContaining 4.4 acres.", false)
}

test "a blank line ends the sentence where README.md's limits say that a dot doesn't" {
  later = each("2. Term.", "West Side Water keeps a lane.", "(See Exhibit A.) The rent is due.")
  expect not ends_at_bar("feet to the canal|. {later}", false)
  expect ends_at_bar("feet to the canal|.\n\n{later}", false)
}

// --- Which measure is the length ---

test "the size of something beside the edge isn't its length" {
  beside = each("an existing 20 foot road", "an existing 12 inch pipeline", "9 Mile Road")
  expect readings("thence North along {beside} to the canal;") == ["no_distance"]
}

test "a size isn't the edge's length in capitals, with a hyphen or after “said”" {
  text = each(
    "THENCE NORTH 12 EAST ALONG AN EXISTING 20 FT. ROAD TO THE CANAL;",
    "thence North along an existing 20 foot-wide road to the canal;",
    "thence North along said east 330 feet to the canal;",
  )

  expect readings(text) == ["no_distance"]
}

test "a length is still found among other measures" {
  words = each(
    "along a 20 foot road 640 feet",
    "640 feet along the canal",
    "640 feet more or less",
    "640 feet to a 3/4 inch iron pipe",
    "640 feet to a point 30 feet west of the canal",
    "640 feet to a pin 30 feet north and 20 feet west of the well",
    "640 feet to the south line of the north 330 feet",
    "640 feet to a pin, from which an oak bears N 40 E 30 feet",
    "640 feet to a post (moved 10 feet)",
  )

  expect readings("thence North 12 degrees East {words};") == ["N 12° E 640 ft"]
}

test "a length doesn't excuse another measure that might be one" {
  beside = each("an existing 20 foot road", "the east 330 feet", "a line 30 ft. west of the canal")
  expect readings("thence N 12 E along {beside}, 640 feet;") == ["two_distances"]
}

const sizes = ["20 feet", "20 foot", "20 ft", "20 ft.", "20'", "12\"", "9 Mile", "1.5 chs."]

// In each of these, # is a measure that isn't the edge's length.
const things_beside = [
  "a # road",
  "an existing # road",
  "the old # wide ditch",
  "Smith's # easement",
  "a strip # in width",
  "a fence # high",
  "the west line of the east # of Lot 4",
  "the west line of the east #",
  "the south line of the N. #, as fenced",
  "the edge of the northerly # (Lot 4)",
  "a line # west of the canal",
  "a line # due west of the canal",
  "a line # (6 m) westerly from the canal",
  "a line #, more or less, W. of the canal",
  "a line # from the canal",
  "an existing #-wide road",
  "said east #",
  "its northerly #, as fenced",
  "the eastern #",
]

// In each of these, # is a length.
const lengths = [
  "#",
  "a distance of #, more or less",
  "# more or less",
  "# along the canal",
  "# (as fenced)",
  "# with the fence",
  "# parallel to the road",
  "# in a straight line",
  "# northerly",
]

test "an edge is only ever as long as the words say that it is" {
  beside = each(things_beside).replace("#", each(sizes))
  ending = each(endings)
  expect readings("thence N 12 E along {beside}{ending}") == ["no_distance"]
  for reading in readings("thence N 12 E along {beside}, 640 feet{ending}") {
    expect reading is "N 12° E 640 ft" | "two_distances"
  }
}

test "a length that's plainly given is read" {
  length = each(lengths).replace("#", each("640 feet", "640 ft", "640 ft.", "640'"))
  expect readings("thence N 12 E {length}{each(endings)}") == ["N 12° E 640 ft"]
}

test "capitals change neither an edge's length nor which words are about it" {
  (ending, size) = (each(endings), each(sizes))
  walks = things_beside.map(thing => "along {thing}") + lengths.map(length => copy length)
  for walk in walks {
    text = "thence N 12 E {walk.replace("#", size)}{ending}"
    expect readings(text.upper_ascii()) == readings(text)
    if courses(read(text)) is not none {
      expect parts(text.upper_ascii()) == parts(text).upper_ascii()
    }
  }
}

// --- A length in pieces ---

test "one piece of a length isn't taken for all of it" {
  length =
    each("ten chains and 25 links", "2 miles and a half", "640 ft. 6 in.", "about 1, 320 feet")
  expect readings("thence N 12 E {length} to a post;") == ["bad_distance"]
}

const larger_pieces = ["600", "six hundred", "10 chains", "ten chains", "Ten (10) chains", "a mile"]

const smaller_pieces = [
  "6 in.", "25 lk", "25 links", "twenty links", "a half", "1/2", "½", "½ inch",
]

test "a length that's in two pieces is refused, however either is spelled" {
  joiner = each(" ", ", ", " and ", ", and ", " plus ", " + ", " & ", "-")
  measure = each("40 feet", "40 ft.", "40'")
  ending = each(endings)
  sums = larger_pieces.map(piece => "{piece}{joiner}{measure}")
    + smaller_pieces.map(piece => "{measure}{joiner}{piece}")

  for sum in sums {
    for lead in ["", "about ", "a distance of "] {
      expect readings("thence N 12 E {lead}{sum}{ending}")
        is ["bad_distance" | "no_distance" | "two_distances"]
    }
  }
}

test "a number or a fraction that's part of a name, or of a list, isn't a piece of the length" {
  words = each(
    "along row 1, 640 feet",
    "along Row Ten, 640 feet",
    "along Lots 3 and 4, 640 feet",
    "along the west line of the southeast quarter 640 feet",
    "along the west line of the SE¼ 640 feet",
    "along the line of power poles, 640 feet",
    "640 feet, 30 feet west of the canal",
    "640 feet.\n2.",
    "640 feet,\n2)",
  )

  expect readings("thence N 12 E {words} thence East 5 feet") == ["N 12° E 640 ft", "East 5 ft"]
}

// --- A second distance at the corner ---

test "an edge that goes on past a marker isn't cut short there" {
  words = each(
    "30 feet to an iron pin; continuing 610 feet to the canal",
    "30 feet to an iron pin, and continuing on the same course for a total distance of 640 feet",
  )

  expect readings("thence North 12 degrees East {words};") == ["two_distances"]
}

// In each of these, # only says what the corner is, or where.
const corner_remarks = [
  "a # iron pipe",
  "being a post # in diameter",
  "being # west of the canal",
  "being # due west of the canal",
  "being # (6 m) westerly from the canal",
  "being #, more or less, W. of the canal",
  "being # from the road",
  "set # north and 20 feet west of the well",
  "set # north and 20 ft. west of the well",
  "on the south line of the north #",
  "from which an oak bears N 40 E #",
  "from which an oak bears N. 40°30' E., a distance of #",
  "from which an oak bears north #",
  "and an oak lies # northeast",
  "witnessed by an oak bearing N 40 E #",
  "as found (moved #)",
]

// In each of these, the edge goes on for #.
const continuations = [
  "and continuing #",
  "continuing # to the canal",
  "continuing #, more or less",
  "continuing #, north of the road",
  "continuing # (as fenced)",
  "continuing # along the ditch",
  "continuing # northerly",
  "continuing # north and along the fence",
  "continuing # in the same direction",
  "continuing on the same bearing #",
  "continuing on the same bearing N 12 E #",
  "continuing the # to the canal",
  "then # farther",
  "in all #",
]

test "an edge is refused if it goes on, and not for what's said about its corner" {
  measure = each("20 feet", "20 ft.", "20'")
  remark = each(corner_remarks).replace("#", measure)
  start = "thence N 12 E 30 feet{each(" to a pin,", ";")}"
  expect readings("{start} {remark};") == ["N 12° E 30 ft"]

  onward = each(continuations).replace("#", measure)
  for words in [onward, "{remark}, {onward}", "{onward}, {remark}"] {
    expect readings("{start} {words};") == ["two_distances"]
  }
}

// "north and 20' west" is also a bearing of 20 minutes.
expect readings("thence N 5 ft to a pin 20' north and 20' west of the well") == ["two_directions"]

test "an edge that's said to continue isn't cut short, whatever word follows its further length" {
  words = each(
    "30 feet to a pin and continuing 610 feet upstream",
    "30 feet to a pin, continuing on this bearing N 12 E 610 feet to the canal",
    "30 feet and continuing 610 feet from there to the canal",
  )

  expect readings("thence North 12 degrees East {words};") == ["two_distances"]
}

test "no word after a measure hides that the edge goes on for it" (letters: List<u8>) {
  word = letters.first_items(12).map(letter => "{Char('a' + letter % 26)}").join("")
  goes_on = "{each("and continuing", "then", "and the line continues")} 610 feet"
  for after in [word, "up the hill", "from said pin", "in length", "wide of the barn"] {
    for marker in ["", " to a pin", ";"] {
      text = "thence N 12 E 30 feet{marker} {goes_on} {after} to the canal"
      expect read(text)[0].reading is :unreadable(_)
    }
  }
}

test "“continuing” doesn't make a length of what's said about the next corner" {
  remark = each(corner_remarks).replace("#", "20 feet")
  expect readings("thence N 12 E 640 feet, continuing to a pin, {remark}") == ["N 12° E 640 ft"]
  expect readings("thence N 12 E 640 feet to a ditch that continues to a pin, {remark}")
    == ["N 12° E 640 ft"]
}

test "a measure is passed over after the corner's “beginning”, and not before it" {
  onward = each(continuations).replace("#", "20 feet")
  expect readings("thence N 5 ft to the point of beginning, {onward}") == ["North 5 ft"]
  expect readings("thence N 5 ft to a pin, {onward}, at the beginning") == ["two_distances"]
}

test "a “beginning” among the words about the edge excuses nothing" {
  text = "thence from the point of beginning North 640 feet to a pin"
  expect readings(text) == ["North 640 ft"]
  expect readings("{text}, subject to an easement of 20 feet") == ["two_distances"]
}

test "a “beginning” excuses a curve's radius, and a road that was there then" {
  corner = each(
    "the beginning of a curve having a radius of 500 feet;",
    "the point of beginning. Subject to the then existing 20 foot road.",
  )

  expect readings("thence North 640 feet to {corner}") == ["North 640 ft"]
}

test "“the point of beginning of this tract” is a “beginning of”" {
  (edge, road) = ("thence N 5 ft to the point of beginning", "on the then existing 20 foot road")
  expect readings("{edge} of this tract, {road}") == ["two_distances"]
  expect readings(each("{edge}, {road}", "{edge} of this tract ({road})")) == ["North 5 ft"]
}

type CornerWords = goes_on | to | beginning_of | beginning | length | size

fn CornerWords.text(self, style: Size) -> Str {
  spellings: List<Str> = match self {
    :goes_on => ["and continuing", "then", "the line continues"]
    :to => ["to a pin", "to"]
    :beginning_of => ["the beginning of a ditch", "BEGINNING\nOF", "beginning (as staked) of"]
    :beginning => ["the point of beginning", "BEGINNING"]
    :length => ["610 feet", "610 ft. along the ditch"]
    :size => ["610 feet upstream", "an existing 20 foot road"]
  }

  spellings[style % spellings.size]
}

// A model of README.md's rule for a second distance.
fn has_second_distance(corner: [CornerWords]) -> Bool {
  var is_going_on = false, is_excused = false
  for words in corner {
    match words {
      :goes_on => is_going_on = true
      :to => is_going_on = false
      :beginning_of => is_excused = true
      :beginning => return false
      :length => if is_going_on or not is_excused { return true }
      :size => if is_going_on { return true }
    }
  }

  false
}

test "an edge that goes on is refused, in any order of words about its corner" {
  kinds = CornerWords.all
  corner = [each(kinds), each(kinds), each(kinds), each(kinds)]
  expected = if has_second_distance(corner) { "two_distances" } else { "North 30 ft" }
  for style in 0..6 {
    words = corner.map(kind => kind.text(style)).join(", ")
    expect readings("thence North 30 feet to {words};") == [expected]
  }
}

expect readings("thence North 30 feet to an iron pin, in all 640 feet") == ["two_distances"]

// --- Curves ---

test "a curve isn't drawn as a straight edge" {
  words = each("along a curved line N 12 E 640 feet", "N 12 E 640 feet to a post along a curve")
  expect readings("thence {words};") == ["curve"]
}

test "an edge that follows a curve is refused, wherever the clause says so" {
  way = each("along", "following", "around", "with")
  curve = each(
    "a curve",
    "the curves",
    "a curved line",
    "an arc",
    "the arcs",
    "a tangent curve",
    "a circular fence",
    "the curvature",
  )
  clause = each(
    "# N 12 E 640 feet to a post",
    "N 12 E 640 feet, #, to a post",
    "N 12 E 640 feet to a post #",
    "N 12 E 640 feet to the left, #",
    "N 12 E 640 feet; #",
    "N 12 E 640 feet to the point of beginning, #",
  )

  expect readings("thence {clause.replace("#", "{way} {curve}")};") == ["curve"]
}

test "a curve that's named after the corner is refused, however it's described" {
  corner = each(
    "to a post along a 700 foot radius curve",
    "to a post along a non-tangent curve",
    "to a post along a long, gentle curve",
    "to a post, curving to the left",
  )

  expect readings("thence South 1320 feet {corner};") == ["curve"]
}

test "a straight edge may end at a curve" {
  corner = each("the beginning of a curve", "a point on a curve", "a point of curvature")
  expect readings("thence N 12 E 640 feet to {corner};") == ["N 12° E 640 ft"]
}

test "a straight edge may end at something that curves" {
  corner = each(
    "to a curving ditch",
    "to a post along the canal, being the beginning of a curve",
    "to a post along the canal. The road curves here",
  )

  expect readings("thence South 1320 feet {corner};") == ["South 1,320 ft"]
}

type CurveWords = along | stop | curve | curving | other

fn CurveWords.text(self, style: Size) -> Str {
  spellings: List<Str> = match self {
    :along => [" along", ", following", " AROUND"]
    :stop => [" to an old", ", the beginning of a", " fence. The old road", "\n\nThe old road"]
    :curve => [" wide curve", " flat ARC", " long radius", " gently curving"]
    :curving => [", curving", " AND CURVING", ", (as fenced) curving"]
    :other => [" a long, non-tangent", " Co. Road 9; a", " (to a pin) a 700 foot wide"]
  }

  spellings[style % spellings.size]
}

// A model of README.md's rule for curves, which looks back from each word about a curve.
fn is_curved(corner: [CurveWords]) -> Bool {
  for at, words in corner {
    latest = corner[..at].last_where(earlier => earlier is :along | :stop)
    if words is :curve and latest is some(:along) { return true }
  }

  corner.has(:curving)
}

test "an edge that follows a curve is refused, in any order of words about its corner" {
  kinds = CurveWords.all
  corner = [each(kinds), each(kinds), each(kinds), each(kinds)]
  expected = if is_curved(corner) { "curve" } else { "North 30 ft" }
  for style in 0..12 {
    words = corner.map(kind => kind.text(style)).join("")
    expect readings("thence North 30 feet to a post{words};") == [expected]
  }
}

// --- Quoted names ---

test "a quoted name that ends in a number isn't a measure" {
  expect readings(`thence North along "Road 28", 640 feet to a cap stamped "1234";`)
    == ["North 640 ft"]
}

test "marks for inches and seconds are still read beside a quotation" {
  expect readings(`thence along the "Home Ditch", N 12°30'15" E 640' to a 1" pipe;`)
    == [`N 12°30'15" E 640 ft`]
  expect readings(`thence along the "Home Ditch", North 36" to a post;`) == ["North 3 ft"]
  expect readings(`thence North 640 feet to a post marked "A" and 6" to a pin;`)
    == ["two_distances"]
}

// In each of these, # is a quoted name.
const places_for_names = [
  ("North 640 feet to the corner of #", "North 640 ft"),
  ("North 640 feet along # to a post stamped #, as shown on #", "North 640 ft"),
  ("North along #, 640 feet", "North 640 ft"),
  ("North along # 640 feet", "North 640 ft"),
  ("North along # and # for 640 feet", "North 640 ft"),
  (`along #, N 12°30'15" E 640'`, `N 12°30'15" E 640 ft`),
  (`along #, North 36" along #`, "North 3 ft"),
  ("North 640 feet, continuing past # to a post", "North 640 ft"),
  ("North 640 feet to a ditch that continues past #", "North 640 ft"),
  ("North 640 feet to a post # east", "North 640 ft"),
  ("North along #", "no_distance"),
  ("N 12 E along # and the canal", "no_distance"),
  (`North 640 feet to # and 6" to a pin`, "two_distances"),
  ("North 30 feet to # and continuing 610 feet", "two_distances"),
]

test "a quoted name has no say in a reading, whatever it ends in" (
  number: u16,
  marks: (u8, u8),
  ending: u8,
) {
  (open, close) = ([`"`, "“", "”"][marks.0 % 3], [`"`, "”", "“"][marks.1 % 3])
  names = ["{number}", "Road {number}", "Étang {number}.5", "Lot {number} ", "Row A", "Row Ten"]
  for name in names {
    for space in [" ", "\n", "\u{a0}"] {
      for (place, expected) in places_for_names {
        words = place.replace(" #", "{space}{open}{name}{close}")
        expect readings("thence {words}{endings[ending % endings.size]}") == [expected]
      }
    }
  }
}

// `is_quote` is for a double quotation mark that isn't in parentheses.
table Marked  | words: Str      | is_quote: Bool | opens: Bool | follows_number: Bool {
  opening     | `"Lot`          | true           | true        | false
  curly       | "“7 Oaks"       | true           | true        | false
  straight    | `Lot 4"`        | true           | false       | true
  closing     | "Lot 4”"        | true           | false       | true
  spaced      | `Lot " Four`    | true           | false       | false
  attached    | `Lot"Four`      | true           | false       | false
  prime       | "Lot 4\u{2033}" | false          | false       | true
  apostrophes | "Lot 4''"       | false          | false       | true
  single      | "'Lot"          | false          | false       | false
  aside       | `(see "Map)`    | false          | false       | false
}

// A model of README.md's rule for a quotation, on the words about one edge or one corner.
fn has_inches(run: [Marked]) -> Bool {
  var is_open = false
  for marked in run {
    if marked.follows_number and not (marked.is_quote and is_open) { return true }
    if marked.is_quote { is_open = marked.opens }
  }

  false
}

test "a mark after a number is inches unless it closes a quotation of the same edge or corner" {
  run = [each(Marked.all), each(Marked.all), each(Marked.all)]
  for cut in 0..=run.size {
    walk = run[..cut].map(marked => ", {marked.words}").join("")
    corner = run[cut..].map(marked => ", {marked.words}").join("")
    is_refused = has_inches(run[..cut]) or has_inches(run[cut..])
    expect readings("thence North 640 feet along the row{walk} to a pin{corner}")
      == [if is_refused { "two_distances" } else { "North 640 ft" }]
  }
}

test "a closing mark is seconds inside a bearing, unless the name is in parentheses" {
  expect readings(`thence "N 12°30'15" E" 640 feet`) == [`N 12°30'15" E 640 ft`]
  expect readings("thence along \"Row S 4\"{each("", ",")} West 300 feet")
    == [`S 0°00'04" W 300 ft`]
  expect readings(`thence along the row ("Row S 4"), West 300 feet`) == ["West 300 ft"]
}

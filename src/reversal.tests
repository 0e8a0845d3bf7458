import random
import ./choices { one_of }
import ./plane { foot }
import ./plat
import ./samples {
  block, block_with, home, misworded, net, plain_block, plain_block_with, tied_block,
}

fn clauses_with(remark: Str, text: Str) -> List<Int> {
  pieces = text.split_text("thence").list()
  List.filled_by(pieces.size, at => at).filter(at => pieces[at].contains(remark))
}

// Puts these words in the block's second clause, and expects a reversal to give `back` for them.
fn expect_reversed_in_block(words: Str, back: Str) {
  text = plain_block_with(words)
  once = reverse(text)
  expect once
    == "Beginning at the well; thence South 1320 feet; thence East 660 feet; thence {back}; "
      + "thence West 660 feet to the point of beginning."
  expect net(each(text, once)) == "20.000 acres (871,200 sq ft)"
  expect reverse(once) == text
}

// --- Edges and corners ---

test "each edge is turned around, and each corner keeps its words" {
  expect reverse(block) == """
    Beginning at the well;
    thence South 78 degrees East 300 feet;
    thence North 12 degrees East 640 feet to the canal;
    thence North 78 degrees West 300 feet to a post;
    thence South 12 degrees West 640 feet to the point of beginning.
    """
}

test "the acreage is the same both ways, even with a small miss" {
  text = block_with("640.7 feet")
  expect plat.of(text, foot).verdict() is :area(_)
  expect plat.of(reverse(text), foot).verdict() == plat.of(text, foot).verdict()
}

test "the refusals" {
  expect reverse("Beginning at the well") fails :no_clauses
  expect reverse("{block} thence North") fails :unreadable
}

type Degrees = Int where 0 <= it < 90
type Sixtieths = Int where 0 <= it < 60

data Written {
  is_north: Bool,
  degrees: Degrees,
  minutes: Sixtieths,
  seconds: Sixtieths,
  is_east: Bool,
  hundredths: u16,
  style: u8,
  ending: u8,
}

// Returns a call's words, or those for walking it backward.
fn Written.walk(self, is_backward: Bool) -> Text {
  pole = if @is_north != is_backward { "North" } else { "South" }
  side = if @is_east != is_backward { "East" } else { "West" }
  amount = "{@hundredths / 100 + 1}.{(@hundredths % 100).zero_pad(2)}"
  match @style % 6 {
    0 => "{pole} {@degrees} degrees {side} {amount} feet"
    1 => "{pole[..1]}{@degrees}°{@minutes}'{@seconds}\"{side[..1]} {amount}'"
    2 => "along the north line, {pole[..1]}. {@degrees} deg. {side[..1]}. {amount} ft"
    3 => "{amount} chains due {side.lower_ascii()}"
    4 => "{pole.upper_ascii()} {amount} METERS (more or less)"
    else => "{pole} {@degrees}.{@minutes} {side}, a distance of {amount} rods along the ditch"
  }
}

const endings = [";\n", " to a post; ", ", to a pin 3 feet north of the road, and ", " ", ".\n\n"]

fn description(written: [Written]) -> Text {
  var text = "Beginning at the well; "
  for each in written {
    text += "thence {each.walk(false)}{endings[each.ending % endings.size]}"
  }

  text
}

test "reversing twice gives back the very same words" (first: Written, rest: List<Written>) {
  written = [first] + rest
  text = description(written)
  once = reverse(text)
  for index, clause in clauses.read(once) {
    expect clause.walk.of(once).trim() == written[written.size - 1 - index].walk(true)
  }

  expect reverse(once) == text
}

test "a measure after the point of beginning is passed over, both ways round" {
  text = """
    Beginning at the well; thence North 640 feet; thence East 300 feet; thence South 640 feet;
    thence West 300 feet to the point of beginning, subject to an easement of 20 feet.
    """

  expect net(each(text, reverse(text))).starts_with("4.408 acres")
  expect reverse(reverse(text)) == text
}

// --- Ties and exceptions ---

test "each outline is turned round where it stands" {
  text = "{tied_block} {home}"
  expect reverse(text)
    == """
      Commencing at the northwest corner of Section 9; thence South 30 feet to the true point of
      beginning; thence South 1320 feet; thence East 660 feet; thence North 1320 feet to a post;
      thence West 660 feet to the true point of beginning. EXCEPTING a homesite: Beginning at the
      true point of beginning; thence South 250 feet; thence East 200 feet to a pin; thence North 250
      feet; thence West 200 feet to the point of beginning.
      """.replace("\n", " ")
  expect plat.of(reverse(text), foot).verdict() == plat.of(text, foot).verdict()
  expect reverse(reverse(text)) == text
}

test "a refused clause in any part stops the reversal" {
  expect reverse(each(misworded)) fails :unreadable
}

test "an exception isn't lost behind an abbreviation that moves in front of it" {
  expect reverse("thence N 5 ft on Elm Rd; thence W 5 feet. EXCEPTING the well.")
    == "thence E 5 feet; thence S 5 ft on Elm Rd; EXCEPTING the well."
}

// --- Dots and other punctuation ---

test "moved words are kept from running together" {
  expect reverse("thence North 5 feet; thence East 5'thence South 5 feet thence W 5 ft")
    == "thence E 5 ft; thence North 5 feet thence West 5' thence South 5 feet"
  expect reverse("thence N 5 feet. Iron pin here. thence W 5 ft on Elm Rd.")
    == "thence E 5 ft on Elm Rd; Iron pin here. thence S 5 feet."
  expect reverse("thence N 5 ft to a post; thence W 5 ft parallel")
    == "thence E 5 ft parallel; to a post; thence S 5 ft"
}

test "a sentence about a corner can move to follow an abbreviation" {
  expect restores_every_course("thence N 5 feet. The well is 9 feet off. thence W 5 ft on Elm Rd.")
}

test "a sentence about a corner can move to follow a short word" {
  sentence = each("An oak bears N 40 E 30 feet.", "A post stands here.")
  text = """
    Beginning at the well. Thence North 640 feet. Thence East 300 feet. {sentence}
    Thence South 640 feet along the row. Thence West 300 ft to the point of beginning.
    """

  expect reverse(text) == """
    Beginning at the well. Thence East 300 ft. Thence North 640 feet along the row. {sentence}
    Thence West 300 feet. Thence South 640 feet to the point of beginning.
    """
  expect net(each(text, reverse(text))).starts_with("4.408 acres")
  expect reverse(reverse(text)) == text
}

const walks = [
  "North 12 degrees East 640 feet",
  "S. 78° E. 300 ft.",
  "5 rods west",
  "N 3 W 7' along Elm Rd.",
  "along the canal, South 9 m (30 ft)",
  "from the point of beginning, East 8 ft. along the road",
  "South 640 feet along the row",
  "SOUTH 640 FEET ALONG THE ROW",
  "West 9 feet and parallel",
]

const tails = [
  "",
  ";",
  ".",
  " to a post",
  " TO THE WEST LINE OF LOT 3;",
  ". The corner is 9 feet from a well.",
  " This is the well.",
  ", more or less, and",
  " to a pin, from which an oak bears N 5 W 22 feet;",
  ", containing 4 acres",
  " to a pin 3 ft. north and 2 ft. west of the well",
  " to the place of beginning, subject to an easement of 20 feet.",
  " to the beginning 3 feet north and",
  ". An oak bears N 40 E 30 feet.",
  ". Iron pin set here.",
  "\n\n",
]

test "whatever the punctuation, what can be read can be reversed twice" (
  first: (u8, u8),
  rest: List<(u8, u8)>,
) {
  text = ([first] + rest)
    .map(((walk, tail)) => "thence {walks[walk % walks.size]}{tails[tail % tails.size]}")
    .join(" ")
  if courses_in(text) is not none { expect restores_every_course(text) }
}

// This finds the clauses and the corner without the code that reads them.
test "a remark stays at its corner, whichever walk it comes to follow" {
  (lead, remark) = each(
    (" ", "to a post"),
    (". ", "A post stands here"),
    (". ", "Oak bears N 40 E 30 feet"),
    ("; ", "a post"),
    ("\n\n", "A post"),
  )

  text = "thence N 1 foot{lead}{remark}. thence {each(walks)}; thence E 1 foot"
  once = reverse(text)
  expect clauses_with(remark, once) == [2] and clauses_with(remark, reverse(once)) == [1]
}

// A corner's words move to another clause, so whether they can be read mustn't depend on its walk.
test "a measure about a corner is read the same way after any walk" {
  corner = each(
    "to a pin, subject to an easement of 20 feet",
    "to a pin 3 feet north and",
    "to a pin from which an oak bears N 5 W 22 ft., and",
    "to the beginning of a ditch of 20 feet",
    "to the beginning 3 feet north and",
  )

  text = "thence {each(walks)} {corner} thence {each(walks)} to a post; thence South 5 feet"
  if courses_in(text) is not none { expect restores_every_course(text) }
}

test "the dot of “ft.” moves with its word" {
  text = """
    Beginning at the well; thence North 640 ft. to a post; thence East 300 ft.;
    thence South 640 ft. along the row to a pin; thence West 300 ft. to the point of beginning.
    """

  expect reverse(text) == """
    Beginning at the well; thence East 300 ft. to a pin; thence North 640 ft. along the row;
    thence West 300 ft. to a post; thence South 640 ft. to the point of beginning.
    """
  expect reverse(reverse(text)) == text
}

const last_words = ["feet", "ft", "ft.", "FT.", "chs.", "ft. along the row", "feet along Elm Rd."]
const corners = ["", "", " to a post", ", to a pin", " to Oak St.", " to the land of Acme Co."]

// Writes the edges and corners in this order. Where a sentence ends, one dot does for both.
fn punctuated(walks_in_order: [Text], corners_in_order: [Str], links: [Str]) -> Text {
  var text = "Thence"
  for at, link in links { text += " {walks_in_order[at]}{corners_in_order[at]}{link}" }
  text.replace("..", ".")
}

test "every dot stays with its word or at its sentence's end, and none is doubled" (seed: u64) {
  var rng = random.new(seed)
  count = rng.between(2, 6)
  var ends = List.filled_by(count, _ => one_of(edit rng, last_words))
  var met = List.filled_by(count, _ => one_of(edit rng, corners))
  between = ["; thence", ", and thence", " and running thence", ". Thence", ".\n\nthence"]
  links = List.filled_by(count - 1, _ => one_of(edit rng, between))
    + [one_of(edit rng, [".", ";", "; excepting the well."])]

  // A dot that ends a sentence doesn't move.
  for at, link in links {
    if not link.starts_with(".") { continue }
    if met[at] == "" { ends[at] = ends[at].trim_suffix(".") }
    met[at] = met[at].trim_suffix(".")
  }

  there = punctuated(ends.map(end => "North 9 {end}"), met, links)
  met_back = met[..count - 1].reversed() + [met[count - 1]]
  expect reverse(there) == punctuated(ends.reversed().map(end => "South 9 {end}"), met_back, links)
}

// --- Words that are turned ---

test "words that give the way are turned, and names aren't" {
  expect reverse("thence northerly along the west line of East Road, N. 1°2' W. 5 ft.")
    == "thence southerly along the west line of East Road, S. 1°2' E. 5 ft."
  expect reverse(
    "THENCE 5 RODS DUE NORTHEAST; thence in a westerly direction along Avenue E, West 1 ft"
  ) == "THENCE in an easterly direction along Avenue E, East 1 ft; thence 5 RODS DUE SOUTHWEST"
}

test "an article that follows the direction changes with the word after it" {
  (west, east) = ("thence 5 ft west a westerly direction", "thence 5 ft east an easterly direction")
  expect reverse(west) == east and reverse(east) == west
}

expect reverse("thence along row N, N 12 E 640 feet") == "thence along row N, S 12 W 640 feet"
expect reverse("thence northerly N 12 E 640 feet") == "thence southerly S 12 W 640 feet"

expect reverse("thence in a Westerly direction, West 5 ft")
  == "thence in an Easterly direction, East 5 ft"

// In each of these, # says which way the edge is walked, and @ is its bearing and distance.
const ways = [
  "# @",
  "#, @",
  "# along the canal, @",
  "# up the canal, @",
  "# by the fence, @",
  "# in a straight line, @",
  "# between the rows, @",
  "along the canal # @",
  "along Elm Road # @",
  "@ # along the canal",
]

test "a word for the way that an edge is walked is turned with its bearing, in any case" {
  (way, suffix) = (each(ways), each("erly", "ward", "wards", "wardly"))
  there = "thence {way.replace("#", "north{suffix}").replace("@", "N 12 E 640 feet")}"
  back = "thence {way.replace("#", "south{suffix}").replace("@", "S 12 W 640 feet")}"
  expect reverse(there) == back and reverse(there.upper_ascii()) == back.upper_ascii()
}

test "so is a plain compass word, and the article before either" {
  (there, back) = each(
    ("west up the canal", "east up the canal"),
    ("in a west direction", "in an east direction"),
    ("in a\nwesterly direction", "in an\neasterly direction"),
    ("In A Westerly Direction", "In An Easterly Direction"),
    ("IN A WESTERLY DIRECTION", "IN AN EASTERLY DIRECTION"),
  )

  (west, east) = ("thence {there}, N 82 W 5 ft", "thence {back}, S 82 E 5 ft")
  expect reverse(west) == east and reverse(east) == west
}

test "a compass word that's written in two halves is turned whole" {
  (way, other) = each(
    ("north-easterly", "south-westerly"),
    ("North Easterly", "South Westerly"),
    ("N.E.", "S.W."),
  )

  expect reverse("thence {way} along the canal, N 30 E 640 feet")
    == "thence {other} along the canal, S 30 W 640 feet"
}

// "Northward S" isn't the two halves of "northwards", so it's a second direction both ways round.
expect reverse("thence S. 78° E. 300 ft.northward S - ") fails :unreadable

test "a reversal keeps the boundary on its side of the canal, and turns the way it's walked" {
  words = each(
    "South 1320 feet along a line parallel with and distant westerly 30 feet from the canal",
    "South 1320 feet along the fence, westerly 30 feet from the canal",
    "South 1320 feet along the most easterly and oldest row",
    "along the canal, which flows southerly, S 0 E 1320 feet",
    "# past the barn, S 0 E 1320 feet",
    "leaving the road, # along the canal, S 0 E 1320 feet",
    "along the canal in a # direction, South 1320 feet",
  )

  text = plain_block_with(words.replace("#", "southerly"))
  back = words.replace("South", "North").replace("S 0 E", "N 0 W").replace("#", "northerly")
  once = reverse(text)
  expect net(each(text, once)) == "20.000 acres (871,200 sq ft)"
  expect clauses_with(" {back};", once) == [3] and reverse(once) == text
}

// In these, # is a compass word that README.md's rule for reversing turns, and % is one that it
// leaves alone. @ is the edge's bearing.
const marked_calls = [
  "@ 640 feet",
  "along the canal # @ 640 feet",
  "along the canal # and # @, 640 feet",
  "along the canal %, @ 640 feet",
  "@ # past the barn 640 feet",
  "@ and # past the barn, 640 feet",
  "@ along the canal # 640 feet",
  "@ 640 feet # past the barn",
  "@ 640 ft. # and #",
  "@ 640 feet (195 m) #",
  "@ 640 feet and % beyond the barn",
  "@ along a line lying % 640 feet",
]

const marked_remarks = [
  "#",
  "# past the barn",
  "# toward the canal",
  "# crossing the ditch",
  "(as fenced) # beneath the wires",
  "# 30 feet % of the canal",
  "and running # from the well",
  "and continuing # and # and # downhill",
  "going due # past the barn",
  "in a generally # direction",
  "in the # and # direction",
  "by a ditch that flows %",
  "by a ditch that flows % and % through the rows",
  "along the most % and oldest row",
  "along the fence (running %)",
  "along the old, % fence",
  "along the road, % property line",
  "along the highway, % right of way line",
  "# right past the barn",
  "along the lot, % and % lines",
  "% of the canal",
  "along a line due % of the well",
  "along a line, % from the canal",
  "along a line, % and % of the barn",
  "% 30 feet from the canal",
  "% about thirty (30) feet from the canal",
  "parallel with and distant % 30 feet from the canal",
]

test "a compass word is turned just where the rule says, and turned back again" (seed: u64) {
  var rng = random.new(seed)
  for _ in 0..20 {
    var pieces = List.filled_by(rng.below(4), _ => one_of(edit rng, marked_remarks))
    pieces.insert(rng.below(pieces.size + 1), one_of(edit rng, marked_calls))

    suffix = one_of(edit rng, ["", "erly", "ward"])
    var there = "thence ", back = "thence "
    for char in pieces.join(", ").chars {
      (way, other) =
        one_of(edit rng, [("north", "south"), ("east", "west"), ("northeast", "southwest")])
      (was, now): (Text, Text) = match char {
        '#' => ("{way}{suffix}", "{other}{suffix}")
        '%' => ("{way}{suffix}", "{way}{suffix}")
        '@' => ("N 45 E", "S 45 W")
        else => ("{char}", "{char}")
      }

      there += was
      back += now
    }

    expect reverse(there) == back and reverse(back) == there

    // In capitals, the "EAST" of "ALONG THE CANAL EAST" can't be told from part of a name.
    if suffix != "" { expect reverse(there.upper_ascii()) == back.upper_ascii() }
  }
}

// --- Names that are left alone ---

test "what an edge runs along keeps its name and its side" {
  letter = each("N", "S", "E", "W")
  name = each(
    "row {letter}",
    "Row {letter}",
    "rows N and {letter}",
    "said block {letter}",
    "the near side of lateral {letter}",
    "the northerly line",
    "the most northerly fence",
    "Smith's northerly fence",
    "a line northerly of the canal",
    "a line lying westerly and outside the fence",
    "A LINE LOCATED WESTERLY BY THE FENCE",
    "Westward Road",
  )

  (there, back) = each(("N 12 E 640 feet", "S 12 W 640 feet"), ("North 9 ft", "South 9 ft"))
  expect reverse("thence along {name}, {there}") == "thence along {name}, {back}"
  expect reverse("thence {there} along {name}") == "thence {back} along {name}"
  expect reverse("thence along {name} 640 feet") fails :unreadable
}

test "a block with quoted names has its acreage, and each name keeps its edge or its corner" {
  text = """
    Beginning at the well;
    thence North 640 feet to a 5/8" rebar with cap stamped "LS 1234";
    thence East 300 feet along “Road 28” to the corner of “Lot 4”;
    thence South 640 feet;
    thence West 300 feet to the point of beginning.
    """

  expect net(text).starts_with("4.408 acres")
  expect reverse(text) == """
    Beginning at the well;
    thence East 300 feet;
    thence North 640 feet to the corner of “Lot 4”;
    thence West 300 feet along “Road 28” to a 5/8" rebar with cap stamped "LS 1234";
    thence South 640 feet to the point of beginning.
    """
  expect reverse(reverse(text)) == text
}

test "a reversal doesn't rename the seller" {
  land = "660 feet along the land sold by West{each(" in 1985", "")}"
  text = plain_block.replace("West 660 feet", "S 90 W {land}")
  expect clauses_with(" N 90 E {land};", reverse(text)) == [2] and reverse(reverse(text)) == text
}

test "a name is left alone, even where another compass word would be turned" {
  words = each(
    "West Road being on the left, @ 660 feet",
    "@ 660 feet along the ditch, West Side Canal",
    "@ 660 feet along the lane, Westward Road",
    "@ 660 feet along the land of the seller, W. Smith",
    "@ 660 feet along the land of Smith, West and Jones",
    "@ 660 feet along Due West Road",
    "@ 660 feet along the road, North Ward",
    "@ 660 feet along the land of the seller, Seward",
    `@ 660 feet along the "Running West" ranch`,
    "@ 660 feet along rows V, W and X",
    "@ along the land sold by West 660 feet",
    "@ along the land of Smith and West 660 feet",
    "@ along Highway 4 West 660 feet",
    "@ along row W 660 feet",
    "along the land of Mr. West @ 660 feet",
    "along Avenue W and @ 660 feet",
  )

  (there, back) = ("thence {words.replace("@", "S 80 W")}", "thence {words.replace("@", "N 80 E")}")
  expect reverse(there) == back and reverse(back) == there
  expect reverse(there.upper_ascii()) == back.upper_ascii()
}

// --- A compass word before a number ---

test "a reversal doesn't change which quarter of the section is named" {
  ground = each(
    "the NE 1/4, SW 1/4 of Section 9",
    "the N 1/2, NE1/4, SW1/4 of Section 9",
    "the NE¼, SW¼, Section 9",
    "Lot 4, W½ of Section 9",
    "Lot 4, NW/4 of Section 9",
    "Lot 4, S.W. 1/4 of Section 9",
    "Lot 4, northwest one-quarter of Section 9",
  )

  line = "1320 feet along the east line of {ground}"
  expect_reversed_in_block("S 0 E {line}", "N 0 W {line}")
}

test "a reversal turns the edge, but not what it runs along" {
  words = each(
    "S 0 E along the road, East 14th Street 1320 feet",
    "S 0 E 1320 feet along the road, N. 7th Street",
    "S 0 E 1320 feet along the lateral, E-4",
    "southerly along Lot 4, SW 1/4 of Section 9, S 0 E 1320 feet",
    "along the canal north, S 0 E 1320 feet",
  )

  expect_reversed_in_block(words, words.replace("S 0 E", "N 0 W").replace("southerly", "northerly"))
}

test "a word for the way that an edge is walked is turned, even before a number" {
  (words, back) = each(
    ("along Lot 4, South 1320 feet", "along Lot 4, North 1320 feet"),
    ("along Lot 4, S-0-E 1320 feet", "along Lot 4, N-0-W 1320 feet"),
    ("leaving the road, south 1320 feet, S 0 E", "leaving the road, north 1320 feet, N 0 W"),
    ("south 3 rows from the barn, S 0 E 1320 feet", "north 3 rows from the barn, N 0 W 1320 feet"),
    (
      "leaving the road, southerly 3 rows from the barn, S 0 E 1320 feet",
      "leaving the road, northerly 3 rows from the barn, N 0 W 1320 feet",
    ),
  )

  expect_reversed_in_block(words, back)
}

test "a name is kept if it's written as README.md's limits advise, or ends in an ordinal" {
  words = each(
    "South 1320 feet along Lot 4, the SW 1/4",
    "S 0 E along R-17-E, 1320 feet",
    "S 0 E 1320 feet along Lot 4, the W½ chain link fence",
    "S 0 E 1320 feet along the road, west sixth row",
  )

  expect_reversed_in_block(words, words.replace("S 0 E", "N 0 W").replace("South", "North"))
}

test "a compass word's number may follow parentheses, and its unit may follow “of a”" {
  (words, back) = each(
    (
      "S 0 E 1320 feet along Lot 4, Southwest (SW) 1/4",
      "N 0 W 1320 feet along Lot 4, Southwest (SW) 1/4",
    ),
    (
      "leaving the road, south one quarter of a mile, S 0 E 1320 feet",
      "leaving the road, north one quarter of a mile, N 0 W 1320 feet",
    ),
  )

  expect_reversed_in_block(words, back)
}

// In these, # is a compass word and its number, and @ is the edge's bearing. Each says whether
// the word is straight after "thence", "running", "continuing" or "due". With no number, it would
// be turned in all of them.
const numbered_places = [
  ("#, @ 640 feet", true),
  ("(as fenced) #, @ 640 feet", true),
  ("@ 640 feet along the road and running #", true),
  ("leaving the road and continuing #, @ 640 feet", true),
  ("@ 640 feet along the road, due #", true),
  (", #, @ 640 feet", false),
  ("along Lot 4, #, @ 640 feet", false),
  ("@ 640 feet along the NE 1/4, #", false),
  ("@ 640 feet #", false),
  ("640 feet @ #", false),
  ("640 feet @ and #", false),
]

const numbers = [
  "4",
  "1,320.5",
  "1/4",
  "1 / 4",
  "/4",
  "1/16th",
  "¼",
  "⅙",
  "¹\u{2044}₄",
  "1½",
  "1 1/2",
  "1-1/2",
  "4 and 1/2",
  "zero",
  "four",
  "seventeen",
  "twenty-five",
  "thirty (30)",
  "one hundred and six",
  "thirteen hundred twenty",
  "one thousand three hundred ten",
  "one-quarter",
  "one half (½)",
  "three-fourths",
  "one-sixteenth",
  "one and one-half",
  "two and a half",
]

// None of these gives the number before it a unit, though some have a measure of their own.
const after_bare_number = [
  "",
  " of section 9",
  " street",
  " rows from the barn",
  " acres",
  " (30 feet)",
  " 30 feet wide",
  " thirty feet wide",
  " and 30 feet west of the canal",
  " a quarter mile west of town",
]

test "a plain compass word is left alone just if its number has no unit" (seed: u64) {
  var rng = random.new(seed)
  for _ in 0..20 {
    (place, is_walked) = one_of(edit rng, numbered_places)
    (word, other) = one_of(edit rng, [
      ("north", "south"),
      ("e", "w"),
      ("ne", "sw"),
      ("n.e", "s.w"),
      ("north-east", "south-west"),
      ("northerly", "southerly"),
      ("north-easterly", "south-westerly"),
    ])

    gap = one_of(edit rng, [
      " ",
      "\n",
      "\u{a0}",
      ".",
      ". ",
      "-",
      " – ",
      "\u{2011}",
      ".-",
      " (sic) ",
    ])
    number = one_of(edit rng, numbers)
    has_unit = rng.chance(0.3)
    rest = if has_unit {
      "{one_of(edit rng, [" feet", " chains", "-mile"])} west of the canal"
    } else {
      "{one_of(edit rng, after_bare_number)}"
    }

    is_turned = is_walked or has_unit or word.ends_with("erly")
    now = if is_turned { other } else { word }
    there = "thence {place.replace("@", "N 45 E").replace("#", "{word}{gap}{number}{rest}")}"
    back = "thence {place.replace("@", "S 45 W").replace("#", "{now}{gap}{number}{rest}")}"
    expect reverse(there) == back and reverse(back) == there
  }
}

test "the edge's length gives no unit to a name that comes just before it" {
  word = each("N", "E", "SW", "N.W.", "south", "West", "southeast")
  number =
    each("½", " one-quarter", "-four", " twenty", " 2nd", " first", " twelfth", " forty-second")
  there = "thence S 0 E along the road, {word}{number} 1320 feet"
  back = there.replace("S 0 E", "N 0 W")
  expect reverse(there) == back and reverse(back) == there
  expect reverse(there.upper_ascii()) == back.upper_ascii()
}

// --- Jumbled words ---

const jumbled_calls = [
  "North 640 feet",
  "N 12 E 5'",
  "S. 78° E. 300 ft.",
  "5 rods west",
  "9 m N. 3 deg. W.",
  "due SE, 7 chs",
  "N 80 E 20 FT.",
]

const jumbled_words = """
  . . . , ; : ( ) ' " - & é 5 and running to to To containing parallel next the The An A a an Iron
  row Rd beginning along direction westerly Easterly north N of bears feet 3ft. 20' Smith's
  in IN EASTERLY northward E W by up FT ROAD continuing then half ten chains ½ + 2 said curve OF DUE
  "Lot “Lot 4" 4” “28” , , and and southerly northeasterly east West S due from most lying flows past
  curving following ft. Co. containing
  """

// Not every word has a space before it.
const jumbled_gaps = ["", "", " ", " ", " ", " ", " ", "\n", "\n\n", "\u{a0}"]

fn jumble(edit rng: random.Rng, most: Int) -> Text {
  choices.jumble(edit rng, jumbled_words, jumbled_gaps, most)
}

// Returns a clause that can be read. It may run straight into the next "thence".
fn jumbled_clause(edit rng: random.Rng) -> Text {
  loop {
    call = one_of(edit rng, jumbled_calls)
    before = jumble(edit rng, 2)
    clause = "thence{before} {call}{jumble(edit rng, 7)}{if rng.chance(0.8) { " " } else { "" }}"
    if courses_in("{clause}thence N 1 ft") is some([_, _]) { return clause }
  }
}

test "whatever the words, what can be read can be reversed again and again" (seed: u64) {
  var rng = random.new(seed)
  for _ in 0..20 {
    text = List.filled_by(rng.between(1, 5), _ => jumbled_clause(edit rng)).join("")
    expect restores_every_course(text) and restores_every_corner(reverse(text))
  }
}

// Returns the words of a part up to its outline.
fn jumbled_lead(edit rng: random.Rng, is_parcel: Bool) -> Text {
  var lead: Text = if is_parcel { "" } else { one_of(edit rng, ["Except", "EXCEPTING", "except"]) }
  lead += " {jumble(edit rng, 2)} commencing at the point of beginning{one_of(edit rng, [" ", ";"])}"
  if rng.chance(0.5) {
    lead += "{jumbled_clause(edit rng)}thence W 9 ft to the point of beginning "
  }

  lead
}

test "whatever the words of its parts, what can be read can be reversed" (seed: u64) {
  var rng = random.new(seed)
  for _ in 0..10 {
    var text = "", leads = List<Text>()
    for number in 0..rng.between(1, 3) {
      leads.push(jumbled_lead(edit rng, number == 0))
      text += leads[number]
      for _ in 0..rng.between(1, 3) { text += jumbled_clause(edit rng) }
      text += one_of(edit rng, ["", ". ", "; ", ". And ", "\n\n", " to the point of beginning, "])
    }

    if courses_in(text) is none { continue }
    once = reverse(text)
    expect restores_every_course(text) and restores_every_corner(once)
    tolerance = rng.below(1000) * foot
    expect plat.of(once, tolerance).unclosed_part() == plat.of(text, tolerance).unclosed_part()
    if parts.read(text).size == leads.size { expect leads.all(lead => once.contains(lead)) }
  }
}

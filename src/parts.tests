import ./plat
import ./samples {
  block_and_lane, block_less_lot, home, jogged_block, misworded, problem_name, ranch, tied_block,
}

// The number of clauses in each part's tie, and in its outline.
fn sizes(text: Str) -> List<(Int, Int)> {
  read(text).map(part => (Int(part.tie.size), Int(part.outline.size)))
}

fn refusals(text: Str) -> List<Text> {
  var found = List<Text>()
  for index, clause in read(text).flat_map(part => part.clauses()) {
    if clause.reading is :unreadable(problem) { found.push("{index + 1} {problem_name(problem)}") }
  }

  found
}

test "each part has opening words, perhaps a tie, and an outline" {
  text = each(copy ranch, ranch.upper_ascii(), ranch.lower_ascii())
  expect sizes(text) == [(1, 4), (0, 4), (2, 4)] and refusals(text).is_empty()
  expect read(text).map(part => part.start) == [:commencement, :beginning, :commencement]
  expect read(text)[1].opening.of(ranch)
    == "EXCEPTING a homesite: Beginning at the true point of beginning; "
}

expect refusals(tied_block.replace("South 30", "continuing South 30")).is_empty()
expect sizes("") == [(0, 0)]
expect sizes(jogged_block) == [(0, 4)] and refusals(jogged_block).is_empty()

test "clauses are numbered through the whole description, whether or not they can be read" {
  text = each(copy ranch, "{each(misworded)} Except the road. {home.replace("East 200", "oops")}")
  for index, clause in read(text).flat_map(part => part.clauses()) { expect clause.index == index }
}

test "“except” starts an exception in a corner's words, or an exception's opening words" {
  lead = each(" to a post, ", "; ", ". ", "\n\n", " containing 4 acres, save and ")
  text = "thence North 5 feet{lead}{each("Except", "EXCEPTING")} a strip of 30 feet along a curve"
  expect sizes(text) == [(0, 1), (0, 0)] and refusals(text).is_empty()
  expect sizes("{text} and {home}") == [(0, 1), (0, 0), (0, 4)]
}

test "it starts none anywhere else" {
  text = each(
    "All of Lot 4; except the road. Beginning at a pin; thence North 5 feet to a post",
    "thence North 5 feet, excepting the well",
    "THENCE NORTH 5 FT. EXCEPTING THE WELL",
    "thence North 5 feet along Elm Rd. EXCEPTING the well",
    "thence North 5 feet to a post (except in a flood)",
    "thence North 5 feet to the excepted lot, with no exception",
  )

  expect sizes(text) == [(0, 1)]
}

test "an exception has to say where it starts, in one way" {
  (words, start): (Str, Start?) = each(
    ("at the point of beginning", :beginning),
    ("AT SAID TRUE PLACE OF BEGINNING", :beginning),
    ("at (a pin at) the point of beginning (not at the point of commencement)", :beginning),
    ("at the point of beginning, that is, at the true point of beginning", :beginning),
    ("at the point of beginning, 30 feet south of the point of commencement", :beginning),
    ("100 feet east of a pin at the point of beginning", :beginning),
    ("at a pin at said place of commencement", :commencement),
    ("at the said true point of beginning", :beginning),
    ("at the said point of commencement", :commencement),
    ("at the point of beginning and at the point of commencement", none),
    ("at a pin, being the point of beginning", none),
    ("at a pin (at the point of beginning)", none),
    ("at the pump", none),
  )

  text = "{tied_block} {home.replace("at the true point of beginning", words)}"
  expect read(text)[1].start == start
  expect refusals(text) == if start is none { ["6 no_start"] } else { [] }
}

test "a clause can be refused for where it stands" {
  expect misworded.map(text => refusals(text).join(", "))
    == ["1 early_arrival", "1 two_distances", "6 no_start", "5 second_arrival"]
}

test "a clause that can't be read still ends its tie, and keeps its own problem" {
  text = tied_block.replace("South 30 feet", "South")
  expect sizes(text) == [(1, 4)] and refusals(text) == ["1 no_distance"]
  expect refusals(misworded[0].replace("South 30 feet", "South")) == ["1 no_distance"]
}

test "a tie that ends within 10 feet of its start is an outline, whose last clause is refused" {
  (feet, is_outline) = each(
    ("1320", true),
    ("1310", true),
    ("1330", true),
    ("1309.999", false),
    ("1309", false),
    ("1331", false),
  )

  var text = block_less_lot.replace("North 1320", "North {feet}")
  if each(false, true) {
    for (plain, slanted) in [("East", "S 78 E"), ("South", "S 12 W"), ("West", "N 78 W")] {
      text = text.replace(plain, slanted)
    }

    text = text.replace("North", "N 12 E")
  }

  expect sizes(text) == if is_outline { [(0, 7)] } else { [(4, 3)] }
  expect refusals(text) == if is_outline { ["4 second_arrival"] } else { [] }
}

test "it takes three clauses, in the parcel or an exception, and the 10 feet are in a line" {
  (calls, is_outline) = each(
    ("North 5 feet", false),
    ("North 90 feet; thence South 90 feet", false),
    ("North 90 feet; thence East 6 feet; thence South 82 feet", true),
    ("North 90 feet; thence East 8 feet; thence South 82 feet", false),
  )

  before = each(0, 5)
  opening = if before == 0 { "" } else { "{tied_block} Except at the point of commencement" }
  text = "{opening} thence {calls} to the true point of beginning; thence East 5 feet"
  expect refusals(text) == if is_outline { ["{before + 3} second_arrival"] } else { [] }
}

test "a tie isn't held to be an outline while one of its clauses is refused" {
  (was, now, refusal) = each(
    ("East 660 feet", "East 660 feet; thence North", "2 no_distance"),
    ("beginning. LESS", "beginning and continuing 610 feet. LESS", "4 two_distances"),
  )

  text = block_less_lot.replace(was, now)
  expect read(text)[0].outline.size == 3 and refusals(text) == [refusal]
}

table Ending | words: Str                       | is_true: Bool {
  post       | "to a post"                      | false
  plain      | "to the point of beginning"      | false
  truly      | "to the true point of beginning" | true
  going_on   | "to the point of beginning, and continuing 610 feet" | false
}

// This follows README.md's rule for a tie, one clause at a time.
test "every order of arrivals gives the rule's tie and refusals, in the parcel or an exception" {
  endings = List.filled_by(each(1..=4), _ => each(Ending.all))
  (is_commencing, before) = (each(false, true), each(0, 5))
  var text = if before == 0 { "" } else { "{tied_block} Except a lot: " }
  text += "{if is_commencing { "Commencing" } else { "Beginning" }} at the point of commencement"

  var tie = 0, arrivals = 0, refused = List<Text>()
  for index, ending in endings {
    text += "; thence North 5 feet {ending.words}"
    if ending is :post or index == endings.size - 1 { continue }
    arrivals += 1
    if arrivals == 1 and (ending.is_true or is_commencing) {
      tie = index + 1
      if ending is :going_on { refused.push("{before + index + 1} two_distances") }
    } else {
      refused.push("{before + index + 1} {if tie == 0 { "early" } else { "second" }}_arrival")
    }
  }

  expect sizes(text).last() == (tie, endings.size - tie) and refusals(text) == refused
}

// What some opening words do to the link between an "except" and the clauses that follow.
type Link = kept | broken | renewed

// Each _ is a gap between two words.
const openings: List<(Str, Link)> = [
  (" and all minerals", :kept),
  ("; described as follows", :kept),
  (" along Co. Road 9", :kept),
  (" of J. Smith, 60 ft. wide", :kept),
  (" (subject to a survey. See the map)", :kept),
  (" of the subject_land", :kept),
  (" in the lane._Commencing there", :kept),
  (" in the lane._BEGINNING there", :kept),
  (", subject_to a road", :broken),
  (" SUBJECT_TO A ROAD", :broken),
  (" and taxes._The lease has a lane", :broken),
  (" and gas._Tenant has a lane", :broken),
  (" and “the minerals.”_“The Lane” is leased", :broken),
  (" AND GAS.\n\nTENANT HAS A LANE", :broken),
  (" and gas._ALSO EXCEPTING a lane", :renewed),
  (", and except a lane", :renewed),
]

test "ground is taken off just if nothing parts it from the last “except”" (picks: List<(u8, u8)>) {
  var words = "EXCEPTING the oil", is_parted = false
  for (pick, gap) in picks.first_items(4) {
    (more, link) = openings[pick % openings.size]
    words += more.replace("_", [" ", "\n", "\n\n", " (See Exhibit A.) "][gap % 4])
    if link is not :kept { is_parted = link is :broken }
  }

  tie = each("", "thence East 9 feet to the true point of beginning; ")
  text = block_and_lane("{words}:").replace("thence East 60 ", "{tie}thence East 60 ")
  verdict = plat.of(text, foot).verdict()
  expect if is_parted { verdict is :unreadable(4, _) } else { verdict == :area(792_000.0) }
}

// Descriptions that several modules' tests use, and short ways to say what they come to.
import ./plane { Length, foot }
import ./plat
import ./refusals { Problem }
import ./report

// What the report says of a description's acreage.
pub fn net(text: Str, tolerance: Length = foot) -> Text { report.acreage(plat.of(text, tolerance)) }

pub fn problem_name(problem: Problem) -> Str {
  match problem {
    :wording(wording) => wording.name
    :placement(placement) => placement.name
  }
}

// 640 by 300 feet is 192,000 square feet.
pub const block = """
  Beginning at the well;
  thence North 12 degrees East 640 feet to a post;
  thence South 78 degrees East 300 feet to the canal;
  thence South 12 degrees West 640 feet;
  thence North 78 degrees West 300 feet to the point of beginning.
  """

pub const bow_tie = """
  thence N 45 E 141.42 ft; thence South 100 ft; thence N 45 W 141.42 ft; thence South 100 ft.
  """

// The block, with other words in place of its third distance.
pub fn block_with(distance: Str) -> Text { block.replace("West 640 feet", "West {distance}") }

// No two of these edges are parallel or as long as each other, so a slip has one explanation.
pub const orchard = """
  Beginning at the well;
  thence North 12 degrees East 640 feet;
  thence N 71°30' E 415.25 feet;
  thence South 38 degrees East 1,020 feet;
  thence South 55 degrees West 7 chains;
  thence N 68°10' W 836.35 feet to the point of beginning.
  """

// 660 by 1,320 feet is 20 acres.
pub const twenty_acres =
  "thence East 660 feet; thence South 1320 feet; thence West 660 feet; thence North 1320 feet"

pub const plain_block = "Beginning at the well; {twenty_acres} to the point of beginning."

// The plain block, with other words in its second clause.
pub fn plain_block_with(words: Str) -> Text { plain_block.replace("South 1320 feet", words) }

// The same ground, after a tie. These are clauses 1 to 5.
pub const tied_block =
  "Commencing at the northwest corner of Section 9; thence South 30 feet to the true point of "
    + "beginning; {twenty_acres.replace("East 660 feet", "East 660 feet to a post")} to the true "
    + "point of beginning."

// 50,000 square feet in that block's northwest corner, as clauses 6 to 9.
pub const home =
  "EXCEPTING a homesite: Beginning at the true point of beginning; thence East 200 feet; thence "
    + "South 250 feet to a pin; thence West 200 feet; thence North 250 feet to the point of "
    + "beginning."

// 5,000 square feet on its north line, as clauses 10 to 15.
pub const well =
  "ALSO EXCEPTING a well lot: Commencing at said point of commencement; thence East 300 feet; "
    + "thence South 30 feet to an iron pin at the point of beginning; thence East 50 feet; thence "
    + "South 100 feet; thence West 50 feet; thence North 100 feet to the point of beginning."

pub const ranch = "{tied_block} {home} {well}"

// It has neither a tie nor an exception, though it has their words.
pub const jogged_block = plain_block_with(
  "South 1320 feet along the fence, except where it jogs, to a post"
)
  .replace("Beginning", "Commencing")
  .replace("West 660 feet", "West 660 feet to a point due south of the point of beginning")

// The block has no tie, and "LESS" starts no exception.
pub const block_less_lot =
  "{plain_block.replace("Beginning", "Commencing")} LESS the pump lot: Beginning at the point of "
    + "beginning; thence East 100 feet; thence South 100 feet; thence northwest 141.42 feet to the "
    + "point of beginning."

const second_parcel =
  "Parcel 2: Beginning at the pump; thence East 100 feet; thence South 100 feet; thence northwest "
    + "141.42 feet to the point of beginning."

// Each has one clause that's refused for where it stands: the first, first, sixth and fifth.
pub const misworded: List<Text> = [
  tied_block.replace("Commencing", "Beginning").replace("30 feet to the true", "30 feet to the"),
  tied_block.replace("beginning;", "beginning and continuing 610 feet;"),
  "{tied_block} {home.replace("at the true", "at a point 100 feet east of the true")}",
  "{tied_block} {second_parcel}",
]

// The plain block, and then these words before the clauses of a lane along its west side.
pub fn block_and_lane(words: Str) -> Text {
  "{plain_block} {words} Beginning at the point of beginning; thence East 60 feet; thence South "
    + "1320 feet; thence West 60 feet; thence North 1320 feet to the point of beginning."
}

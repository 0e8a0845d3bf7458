// Descriptions that several modules' tests use.

// 640 by 300 feet is 192,000 square feet.
pub const block = """
  Beginning at the well;
  thence North 12 degrees East 640 feet to a post;
  thence South 78 degrees East 300 feet to the canal;
  thence South 12 degrees West 640 feet;
  thence North 78 degrees West 300 feet to the point of beginning.
  """

pub const bow_tie = """
  thence N 45 E 141.42 ft; thence South 100 ft; thence N 45 W 141.42 ft; thence South 100 ft.
  """

// The block, with other words in place of its third distance.
pub fn block_with(distance: Str) -> Text { block.replace("West 640 feet", "West {distance}") }

// No two of these edges are parallel or as long as each other, so a slip has one explanation.
pub const orchard = """
  Beginning at the well;
  thence North 12 degrees East 640 feet;
  thence N 71°30' E 415.25 feet;
  thence South 38 degrees East 1,020 feet;
  thence South 55 degrees West 7 chains;
  thence N 68°10' W 836.35 feet to the point of beginning.
  """

// Every reason for refusing a clause or a reversal. report.stet has the sentence for each.

// A clause is refused for its own words, or for where it stands in its part.
pub type Problem = wording(Wording) | placement(Placement)

pub type Wording =
  | no_direction
  | no_distance
  | unfinished_bearing
  | bad_angle
  | negative_angle
  | bad_distance
  | two_directions
  | two_distances
  | curve
  | open_parenthesis

// Only parts.stet can tell these, since they depend on the words around the clause.
pub type Placement = early_arrival | second_arrival | no_start | parted

// `misread` is for reversed words that would say something else.
pub type NotReversed = no_clauses | unreadable | misread | unclosed(part: Size)

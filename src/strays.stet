// How much of an exception isn't the parcel's to give up, and how much of that is allowed.
import ./overlap
import ./plane { Length, foot }
import ./segments { Segment }
import ./tract { Tract }

// These are in square feet. `shared` has a figure for each earlier exception.
pub data Stray { outside: F64, shared: List<F64>, allowance: F64 }

// This keeps rounding from making a fault of exactly the allowance.
const rounding = 1e-6

pub fn Stray.is_allowed(self) -> Bool {
  claim result == (@outside + @shared.sum() <= @allowance + 0.000001)

  @outside + @shared.sum() <= @allowance + rounding
}

pub fn rings_of(tracts: [Tract]) -> List<List<Segment>> { tracts.map(each => each.ring()) }

// `rings` are those of the parcel and of each exception, up to and including this one.
pub fn of(exception: Tract, rings: [List<Segment>], tolerance: Length) -> Stray {
  claim result.shared.size == rings.size - 2
  claim identical(result.allowance, 1.0 + F64(tolerance) * F64(longest_edge(exception)) / 1e12)

  own = rings[rings.size - 1]
  Stray {
    outside: exception.square_feet() - overlap.square_feet(own, rings[0]),
    shared: rings[1..rings.size - 1].map(earlier => overlap.square_feet(own, earlier)),
    allowance: 1.0 + F64(tolerance) * F64(longest_edge(exception)) / F64(foot * foot),
  }
}

fn longest_edge(exception: Tract) -> Length {
  claim every clause in exception.part.outline {
    if clause.course() is some(course) { course.length <= result }
  }

  claim result == 0 or any clause in exception.part.outline { clause.course()?.length == result }

  var longest: Length = 0
  for clause in exception.part.outline {
    if clause.course() is some(course) { longest = max(longest, course.length) }
  }

  longest
}

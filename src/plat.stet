// A plat is all that's worked out from a description: its clauses, its outlines and its acreage.
import ./calls { Problem }
import ./clauses { Clause }
import ./parts
import ./plane { Length, Point }
import ./segments { Segment }
import ./strays { Stray }
import ./survey { Crossing }
import ./tract { Tract }

// The first tract is the parcel, and the rest are its exceptions. `clauses` has those of them all.
pub data Plat {
  text: Text,
  tolerance: Length,
  clauses: List<Clause>,
  tracts: List<Tract>,
  fault: Fault?,
}

// The net area in square feet, or why there's none.
pub type Verdict =
  | area(F64)
  | unreadable(clause: Size, Problem)
  | crosses(Crossing)
  | too_few_edges
  | misses
  | strays(Stray)
  | nothing_left

// The first part that stops the acreage, and why.
pub data Fault { part: Size, verdict: Verdict }

pub fn of(text: Str, tolerance: Length) -> Plat {
  claim result.text == text and result.tolerance == tolerance
  claim identical(result.tracts, tract.lay_out(parts.read(text), tolerance))

  found = parts.read(text)
  tracts = tract.lay_out(found, tolerance)
  fault = first_fault(tracts, tolerance)
  Plat { text, tolerance, clauses: found.flat_map(part => part.clauses()), tracts, fault }
}

fn first_fault(tracts: [Tract], tolerance: Length) -> Fault? {
  rings = tracts.map(each => each.ring())
  for part, each in tracts {
    if part > 0 and not each.part.has_clauses() { continue }
    verdict = own_verdict(each)
    if verdict is not :area(_) { return Fault { part, verdict } }
    if part == 0 { continue }

    stray = strays.of(each, rings[..part + 1], tolerance)
    if not stray.is_allowed() { return Fault { part, verdict: :strays(stray) } }
  }

  none
}

fn own_verdict(laid: Tract) -> Verdict {
  claim (result is :area(_)) == (laid.part.is_readable() and laid.outline.square_feet is not none)
  claim if result is :area(square_feet) {
    laid.outline.square_feet is some(surveyed) and identical(square_feet, surveyed)
  }

  for index, clause in laid.part.tie {
    if clause.reading is :unreadable(problem) {
      return :unreadable(laid.first_clause + index, problem)
    }
  }

  for index, clause in laid.part.outline {
    if clause.reading is :unreadable(problem) {
      return :unreadable(laid.first_edge_clause() + index, problem)
    }
  }

  if laid.outline.square_feet is some(square_feet) { return :area(square_feet) }
  if laid.outline.crossing is some(crossing) { return :crosses(crossing) }
  if laid.outline.edges.size < 3 { :too_few_edges } else { :misses }
}

// Rounded corners can leave a sliver where exceptions cover the whole parcel. Any less than this
// would be written as 0 sq ft.
const least_left = 0.5

pub fn Plat.verdict(self) -> Verdict {
  if @fault is some(fault) { return fault.verdict }
  gross = @parcel().square_feet()
  excepted = @excepted() else return :area(gross)
  if gross - excepted >= least_left { :area(gross - excepted) } else { :nothing_left }
}

// The square feet that are taken off, or none if no exception has any clauses.
pub fn Plat.excepted(self) -> F64? {
  require @fault is none

  exceptions = @tracts[1..]
  if not exceptions.any(each => each.part.has_clauses()) { return none }
  exceptions.sum(each => each.square_feet())
}

pub fn Plat.parcel(self) -> read Tract { @tracts[0] }

// The part whose gap and fixes are reported.
pub fn Plat.reported_part(self) -> Size { @fault?.part else 0 }

// Returns the part that the caret is in. At the border between two, that's the later one.
pub fn Plat.part_at(self, caret: Size) -> Size {
  @tracts.find_last_where(each => each.part.opening.start <= caret)
    else panic("the parcel starts where the text does")
}

// The caret is in some part's opening words, or else in a clause.
pub type Caret = opening(part: Size) | clause(Size)

pub fn Caret.clause_index(self) -> Size? {
  if self is :clause(index) { index } else { none }
}

pub fn Plat.caret_at(self, at: Size) -> Caret {
  part = @part_at(at)
  match clauses.index_at(@clauses, at) {
    some(index) if index >= @tracts[part].first_clause => :clause(index)
    else => :opening(part)
  }
}

// An acreage is that of the outline that the words describe, and only if that outline closes.
pub proof fn area_is_the_outlines(text: Str, tolerance: Length) {
  claim if of(text, tolerance) returns made and made.verdict() is :area(square_feet) {
    made.parcel().part == parts.read(text)[0]
      and made.parcel().part.outline.size >= 3
      and is_walk_of(made.parcel().outline.edges, made.parcel().part.outline)
      and ends_near_start(made.parcel().outline.edges, tolerance)
      and (made.excepted() is not none
        or survey.is_area_of(made.parcel().outline.edges, square_feet))
  }
}

// Every clause can be read, and its edge makes its step from where the one before it ended.
pub spec fn is_walk_of(edges: [Segment], found: [Clause]) -> Bool {
  edges.size == found.size and every i in 0..found.size {
    found[i].course() is some(course)
      and edges[i].from == (if i == 0 { Point {} } else { edges[i - 1].to })
      and edges[i].to.east == edges[i].from.east + course.step().east
      and edges[i].to.north == edges[i].from.north + course.step().north
  }
}

// A millionth of a foot for each edge is allowed for rounding.
pub spec fn ends_near_start(edges: [Segment], tolerance: Length) -> Bool {
  survey.is_near_start(edges.last()?.to else Point {}, tolerance + edges.size)
}

// Whether every clause can be read.
pub fn Plat.is_complete(self) -> Bool { @tracts.all(each => each.part.is_readable()) }

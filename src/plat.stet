// A plat is all that's worked out from a description: its clauses, its outlines and its acreage.
import ./clauses { Clause }
import ./parts
import ./plane { Length, Point }
import ./refusals { Problem }
import ./segments { Segment }
import ./strays { Stray }
import ./survey { Crossing }
import ./tract { Tract }

// The first tract is the parcel, and the rest are its exceptions. `clauses` has those of them all.
pub data Plat {
  text: Text,
  tolerance: Length,
  clauses: List<Clause>,
  tracts: List<Tract>,
  fault: Fault?,
}

// The net area in square feet, or why there's none.
pub type Verdict =
  | area(F64)
  | unreadable(clause: Size, Problem)
  | crosses(Crossing)
  | too_few_edges
  | misses
  | strays(Stray)
  | nothing_left

// The first part that stops the acreage, and why.
pub data Fault { part: Size, verdict: Verdict }

pub fn of(text: Str, tolerance: Length) -> Plat {
  claim result.text == text and result.tolerance == tolerance
  claim result.clauses == parts.read(text).flat_map(part => part.clauses())
  claim identical(result.tracts, tract.lay_out(parts.read(text), tolerance))
  claim identical(result.fault, first_fault(result.tracts, tolerance))

  found = parts.read(text)
  tracts = tract.lay_out(found, tolerance)
  fault = first_fault(tracts, tolerance)
  Plat { text, tolerance, clauses: found.flat_map(part => part.clauses()), tracts, fault }
}

fn first_fault(tracts: [Tract], tolerance: Length) -> Fault? {
  claim every part in 0..(result?.part else tracts.size) { is_sound(tracts, part, tolerance) }
  claim if result is some(fault) {
    fault.part < tracts.size
      and fault.verdict is not :area(_) | :nothing_left
      and not is_sound(tracts, fault.part, tolerance)
  }

  rings = strays.rings_of(tracts)
  for part, each in tracts {
    if part > 0 and not each.part.has_clauses() { continue }
    verdict = own_verdict(each)
    if verdict is not :area(_) { return Fault { part, verdict } }
    if part == 0 { continue }

    stray = strays.of(each, rings[..part + 1], tolerance)
    if not stray.is_allowed() { return Fault { part, verdict: :strays(stray) } }
  }

  none
}

// A part can be read, has an area and is within its allowance, or is an exception with no clauses.
spec fn is_sound(tracts: [Tract], part: Int, tolerance: Length) -> Bool {
  laid = tracts.get(part) else return false
  if part > 0 and not laid.part.has_clauses() { return true }
  laid.part.is_readable()
    and laid.outline.square_feet is not none
    and (part == 0 or strays.of(laid, strays.rings_of(tracts)[..part + 1], tolerance).is_allowed())
}

fn own_verdict(laid: Tract) -> Verdict {
  claim (result is :area(_)) == (laid.part.is_readable() and laid.outline.square_feet is not none)
  claim if result is :area(square_feet) {
    laid.outline.square_feet is some(surveyed) and identical(square_feet, surveyed)
  }

  refusal = first_refusal(laid.part.tie) else first_refusal(laid.part.outline)
  if refusal is some(verdict) { return verdict }
  if laid.outline.square_feet is some(square_feet) { return :area(square_feet) }
  if laid.outline.crossing is some(crossing) { return :crosses(crossing) }
  if laid.outline.edges.size < 3 { :too_few_edges } else { :misses }
}

fn first_refusal(found: [Clause]) -> Verdict? {
  for clause in found {
    if clause.reading is :unreadable(problem) { return :unreadable(clause.index, problem) }
  }

  none
}

// Rounded corners can leave a sliver where exceptions cover the whole parcel. Any less than this
// would be written as 0 sq ft.
const least_left = 0.5

pub fn Plat.verdict(self) -> Verdict {
  claim if @fault is none and result is :area(net) {
    if @tracts[1..].any(each => each.part.has_clauses()) {
      net > 0.0 and identical(net, @tracts[0].square_feet() - (@excepted() else 0.0))
    } else {
      identical(net, @tracts[0].square_feet())
    }
  }

  claim if @fault is none and result is :nothing_left {
    @excepted() is some(excepted) and not @tracts[0].square_feet() - excepted >= 0.5
  }

  if @fault is some(fault) { return fault.verdict }
  gross = @parcel().square_feet()
  excepted = @excepted() else return :area(gross)
  if gross - excepted >= least_left { :area(gross - excepted) } else { :nothing_left }
}

// The square feet that are taken off, or none if no exception has any clauses.
pub fn Plat.excepted(self) -> F64? {
  require @fault is none

  claim (result is not none) == @tracts[1..].any(each => each.part.has_clauses())
  claim if result is some(total) {
    identical(total, @tracts[1..].sum(each => each.square_feet()))
  }

  exceptions = @tracts[1..]
  if not exceptions.any(each => each.part.has_clauses()) { return none }
  exceptions.sum(each => each.square_feet())
}

pub fn Plat.parcel(self) -> read Tract { @tracts[0] }

// The part whose gap and fixes are reported.
pub fn Plat.reported_part(self) -> Size { @fault?.part else 0 }

pub fn Plat.reported(self) -> read Tract { @tracts[@reported_part()] }

// The first part whose outline misses its start, and ends with a clause that doesn't arrive.
pub fn Plat.unclosed_part(self) -> Size? {
  claim if every laid in @tracts { tract.is_surveyed(laid, @tolerance) } {
    (result is none) == every laid in @tracts { tract.comes_back(laid, @tolerance) }
  }

  @tracts.find_where(each => {
    not each.outline.closes and each.part.outline.last() is some(last) and last.arrival is none
  })
}

// Returns the part that the caret is in. At the border between two, that's the later one.
pub fn Plat.part_at(self, caret: Size) -> Size {
  @tracts.find_last_where(each => each.part.opening.start <= caret)
    else panic("the parcel starts where the text does")
}

// The caret is in some part's opening words, or else in a clause.
pub type Caret = opening(part: Size) | clause(Size)

pub fn Caret.clause_index(self) -> Size? {
  if self is :clause(index) { index } else { none }
}

pub fn Plat.caret_at(self, at: Size) -> Caret {
  part = @part_at(at)
  match clauses.index_at(@clauses, at) {
    some(index) if @clauses[index].span.start >= @tracts[part].part.opening.end => :clause(index)
    else => :opening(part)
  }
}

// If there's an acreage, each part can be read, and its area is that of the outline that its words
// describe after its tie. That outline closes.
pub proof fn areas_are_the_outlines(text: Str, tolerance: Length, part: Size) {
  claim if of(text, tolerance) returns made
      and made.verdict() is :area(_)
      and made.tracts.get(part) is some(laid) {
    laid.part == parts.read(text)[part]
      and laid.part.is_readable()
      and tract.is_surveyed(laid, tolerance)
      and if part == 0 or laid.part.has_clauses() {
        laid.part.outline.size >= 3
          and tract.is_walk_of(laid.outline.edges, laid.part.outline)
          and tract.ends_near_start(laid.outline.edges, tolerance)
          and laid.outline.square_feet is not none
          and survey.is_area_of(laid.outline.edges, laid.square_feet())
      }
  }
}

// Unless nothing is left, there's an acreage exactly when every part is sound.
pub proof fn acreage_needs_sound_parts(text: Str, tolerance: Length) {
  claim if of(text, tolerance) returns made and made.verdict() returns verdict {
    (verdict is :area(_) | :nothing_left)
      == every part in 0..made.tracts.size { is_sound(made.tracts, part, tolerance) }
  }
}

// Whether every clause can be read.
pub fn Plat.is_complete(self) -> Bool { @tracts.all(each => each.part.is_readable()) }

// Judges the changes that slip_search.stet and way_back.stet propose, and offers those that close
// the outline. Each is tried on the whole description, just as if the user had typed it.
import ./plane { Point }
import ./plat { Plat }
import ./slip_search { Correction }
import ./slips
import ./tract
import ./way_back { WayBack }

// Each is chosen by one digit.
pub const most_shown = 9

pub type Change = slip(Correction) | way_back(WayBack)

pub fn Change.applied_to(self, text: Str) -> Text {
  match self {
    :slip(correction) => slips.replaced(text, correction.span, correction.phrase)
    :way_back(back) => "{text[..back.at]}{back.phrase}{text[back.at..]}"
  }
}

// Where the new words end, once the change is made.
pub fn Change.end(self) -> Size {
  match self {
    :slip(correction) => correction.span.start + correction.phrase.size
    :way_back(back) => back.at + back.phrase.size
  }
}

// `miss` and `still_crosses` are about the outline once the change is made.
pub data Fix { change: Change, miss: Point, still_crosses: Bool }

// `slip_count` includes a slip whose place in `fixes` went to the way back.
pub data Offer { fixes: List<Fix>, slip_count: Size }

// Returns the fixes for the part that's reported, with the way back last.
pub fn suggest(current: Plat) -> Offer {
  claim every fix in result.fixes { is_borne_out(fix, current) }
  claim if not current.is_complete()
      or current.tracts.get(current.reported_part())?.outline.closes == true {
    result.fixes.is_empty()
  }

  claim result.fixes.size <= 9
  claim every i, fix in result.fixes {
    if fix.change is :way_back(_) { i == result.fixes.size - 1 }
  }

  var fixes = for_slips(current)
  slip_count = fixes.size
  if for_way_back(current) is some(fix) {
    fixes.truncate(most_shown - 1)
    fixes.push(fix)
  }

  Offer { fixes, slip_count }
}

// The clause's figures are rounded, so even the way back may leave too large a gap to be offered.
fn for_way_back(current: Plat) -> Fix? {
  claim if result is some(fix) { could_be_fixed(current) and is_borne_out(fix, current) }

  if not could_be_fixed(current) { return none }
  change = Change.way_back(try way_back.propose(current))
  judge(change, current, plat.of(change.applied_to(current.text), current.tolerance))
}

// Returns the best slips, which are those that leave no crossing and the smallest gap.
fn for_slips(current: Plat) -> List<Fix> {
  claim every fix in result { is_borne_out(fix, current) }
  claim if not current.is_complete()
      or current.tracts.get(current.reported_part())?.outline.closes == true {
    result.is_empty()
  }

  claim result.size <= 9 and every fix in result { fix.change is :slip(_) }

  if not could_be_fixed(current) { return [] }
  var fixes = List<Fix>()
  for correction in slip_search.propose(current, most_shown) {
    invariant every fix in fixes { is_borne_out(fix, current) and fix.change is :slip(_) }

    if fixes.count(fix => not fix.still_crosses) == most_shown { break }
    change = Change.slip(correction)
    changed = plat.of(change.applied_to(current.text), current.tolerance)
    if judge(change, current, changed) is some(fix) { fixes.push(fix) }
  }

  best_of(fixes)
}

fn best_of(fixes: [Fix]) -> List<Fix> {
  claim result.size == min(fixes.size, 9) and every fix in result { fixes.has(fix) }

  var best = fixes.sorted_by(fix => fix.still_crosses)
  best.truncate(most_shown)
  best
}

// A fix is judged by its own outline alone, so it may leave an exception outside the parcel.
fn judge(change: Change, current: Plat, changed: Plat) -> Fix? {
  proved require every each in changed.tracts { tract.is_surveyed(each, changed.tolerance) }

  claim if result is some(fix) { fix.change == change and is_outcome(fix, current, changed) }

  if not changed.is_complete() or not has_same_ties(current, changed) { return none }
  outline = changed.tracts[current.reported_part()].outline
  if not outline.closes { return none }
  Fix { change, miss: outline.miss, still_crosses: outline.crossing is not none }
}

pub spec fn is_borne_out(fix: Fix, current: Plat) -> Bool {
  plat.of(fix.change.applied_to(current.text), current.tolerance) returns _
    and is_outcome(fix, current, plat.of(fix.change.applied_to(current.text), current.tolerance))
}

// The changed words can all be read, and have the same ties. The outline that was reported ends
// within the tolerance of its start, where the fix says.
spec fn is_outcome(fix: Fix, current: Plat, changed: Plat) -> Bool {
  changed.is_complete()
    and changed.tracts.size == current.tracts.size
    and (every i in 0..current.tracts.size { changed.tracts[i].tie == current.tracts[i].tie })
    and changed.tracts.get(current.reported_part()) is some(fixed)
    and tract.is_walk_of(fixed.outline.edges, fixed.part.outline)
    and tract.ends_near_start(fixed.outline.edges, changed.tolerance)
    and fix.miss == (fixed.outline.edges.last()?.to else Point {})
    and fix.still_crosses == (fixed.outline.crossing is not none)
}

// A new unit can change where a sentence ends, as "feet." does for "FT.", and so make a new tie or
// a new exception.
fn has_same_ties(current: Plat, changed: Plat) -> Bool {
  claim if result {
    changed.tracts.size == current.tracts.size
      and every i in 0..current.tracts.size { changed.tracts[i].tie == current.tracts[i].tie }
  }

  if changed.tracts.size != current.tracts.size { return false }
  for part, each in current.tracts {
    if changed.tracts[part].tie != each.tie { return false }
  }

  true
}

fn could_be_fixed(current: Plat) -> Bool {
  outline = current.reported().outline
  current.is_complete() and not outline.closes and outline.edges.size >= 3
}

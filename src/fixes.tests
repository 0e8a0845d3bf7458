import random
import ./choices { jumble, one_of }
import ./clauses
import ./parts
import ./plane { Length, foot, nearest_int }
import ./report
import ./reversal
import ./samples { block, block_with, bow_tie, home, misworded, net, orchard, tied_block }
import ./slip_model { Edge, Part }
import ./slips { Slip }
import ./tokens { Span }

fn suggested(text: Str, tolerance: Length = foot) -> List<Text> {
  suggest(plat.of(text, tolerance)).fixes.map(fix => match fix.change {
    :slip(correction) => "{correction.clause + 1}: {correction.phrase}"
    :way_back(back) => "{back.new_clause + 1}: {back.phrase}"
  })
}

// Works out the parcel's gap in feet, with none of the code that surveys one.
fn plain_gap(text: Str) -> F64 {
  var east = 0.0, north = 0.0
  for each in clauses.courses(parts.read(text)[0].outline) else panic("a fix can be read") {
    radians = (F64(each.azimuth) / 3.6e9).to_radians()
    east += F64(each.length) / 1e6 * radians.sin()
    north += F64(each.length) / 1e6 * radians.cos()
  }

  east.hypot(north)
}

// --- Which fixes are offered ---

test "where either of two edges could be at fault, both are offered" {
  expect suggested(block_with("460 feet")) == ["1: 460 feet", "3: 640 feet"]
}

test "a fix that only narrows the gap isn't offered" {
  text = block_with("462 feet").replace("East 640", "East 643.5")
  expect suggested(text).is_empty()
  expect suggested(text, 3 * foot / 2) == ["1: 463.5 feet", "3: 642 feet"]
}

test "nothing is offered unless a whole outline misses" {
  expect suggested(each(block, bow_tie, "", "thence N 5 ft thence N 5 ft")).is_empty()
  expect suggested("{block_with("460 feet")} thence").is_empty()
}

test "a fix that leaves a crossing says so" {
  fixes = suggest(plat.of(bow_tie.replace("100 ft.", "10 ft."), foot)).fixes
  expect not fixes.is_empty() and fixes.all(fix => fix.still_crosses)
}

test "no fix is offered to the size of something beside an edge" {
  beside = each("an existing 20 foot road", "an existing 12 inch pipeline", "9 Mile Road")
  text = """
    Beginning at the well; thence North along {beside} to the canal; thence East 300 feet;
    thence South 620 feet; thence West 300 feet to the point of beginning.
    """

  expect suggested(text).is_empty()
  expect plat.of(text, foot).verdict() is :unreadable(0, :wording(:no_distance))
}

test "the fixes are for the outline of the first part at fault, and never for a tie" {
  (long_block, long_home) =
    (tied_block.replace("North 1320", "North 1350"), home.replace("South 250", "South 520"))
  expect suggested(long_block) == ["3: 1350 feet", "5: 1320 feet"]
  expect suggested("{tied_block} {long_home}") == ["7: 250 feet", "9: 520 feet"]
  expect suggested("{long_block} {long_home}") == ["3: 1350 feet", "5: 1320 feet"]
}

test "a refused clause in any part stops the fixes" {
  expect suggested(each(misworded).replace("South 1320", "South 1350")).is_empty()
}

test "a fix isn't offered if its words would start an exception" {
  text = "THENCE N 30 FEET THENCE E 47 FEET THENCE S 30 FEET THENCE W 47 YDS."
  expect suggested(text).has("4: 47 feet")
  expect suggested("{text} ALONG THE FENCE, EXCEPT WHERE IT JOGS")
    == ["2: 47 yards", "5: ; thence East 94 feet to the point of beginning"]
}

// A block with notches in its north side. Making one much deeper would cut through the south side.
fn comb(notches: Size, last_side: Str) -> Text {
  notch = "thence East 10 feet; thence South 50 feet; thence East 10 feet; thence North 50 feet; "
  """
    thence North 60 feet; {notch.repeat(notches)}
    thence East 10 feet; thence South {last_side}; thence West {notches * 20 + 10} feet.
    """
}

test "fixes that leave a crossing don't crowd out those that don't" {
  expect suggested(comb(10, "30 feet"))[..3] == ["41: 20 feet", "43: 60 feet", "1: 30 feet"]
}

test "the slip that was made is only left out for nine fixes that each give an acreage" (
  notches: u8,
  digit: u8,
  is_reversed: Bool,
) {
  var texts = [comb(notches % 25, "60 feet"), comb(notches % 25, "{digit % 9 + 1}0 feet")]
  for edit text in texts {
    if is_reversed { text = reversal.reverse(text) }
  }

  fixed = for_slips(plat.of(texts[1], foot)).map(fix => fix.change.applied_to(texts[1]))
  expect texts[1] == texts[0]
    or fixed.has(texts[0])
    or fixed.count(text => plat.of(text, foot).verdict() is :area(_)) == 9
}

// --- Kinds of slip ---

table Mistake | meant: Str              | written: Str            | slip: Slip {
  pole        | "North 12"              | "South 12"              | :wrong_way
  side        | "55 degrees West"       | "55 degrees East"       | :wrong_way
  both        | "South 38 degrees East" | "North 38 degrees West" | :wrong_way
  angle       | "38"                    | "83"                    | :swapped_digits
  axis        | "North 12"              | "North 78"              | :wrong_axis
  minutes     | "71°30'"                | "71°50'"                | :wrong_digit
  swap        | "640"                   | "460"                   | :swapped_digits
  point       | "415.25"                | "4152.5"                | :misplaced_point
  digit       | "415.25"                | "475.25"                | :wrong_digit
  dropped     | "640"                   | "60"                    | :missing_digit
  doubled     | "640"                   | "6440"                  | :extra_digit
  first       | "640"                   | "1640"                  | :extra_at_front
  second      | "640"                   | "6040"                  | :extra_at_front
  unit        | "chains"                | "rods"                  | :wrong_unit
}

test "each kind of slip is found, and its fix gives back the words that were meant" {
  mistake = each(Mistake.all)
  text = orchard.replace(mistake.meant, mistake.written)
  best = suggest(plat.of(text, foot)).fixes.first() else panic("nothing was suggested")
  expect best.change.applied_to(text) == orchard
  expect best.change is :slip(correction) and correction.slip == mistake.slip
}

test "a unit may have been meant as miles or inches" {
  (meant, written) = each(("0.25 miles", "0.25 yards"), ("15840 inches", "15840 feet"))
  text = "thence N 1,320 ft thence E 9 ft thence S {written} thence W 9 ft"
  expect suggested(text).has("3: {meant}")
}

test "a missing digit may be the only decimal place" {
  text = "thence N 70.7 m thence E 9 ft thence S 70 m thence W 9 ft"
  expect suggested(text)
    == ["1: 70.0 m", "3: 70.7 m", "5: ; thence South 2.3 feet to the point of beginning"]
}

test "a slip is found beside a quoted name" {
  mistake = each(Mistake.all)
  named = orchard.replace("thence", `thence along "Road 28",`).replace(";", " to “Lot 4”;")
  text = named.replace(mistake.meant, mistake.written)
  expect suggest(plat.of(text, foot)).fixes.first()?.change.applied_to(text) == named
}

// Returns the acreage after each of the fixes that are called "the wrong way".
fn acreages_once_turned(text: Str) -> List<Text> {
  suggest(plat.of(text, foot)).fixes
    .filter(fix => fix.change is :slip(correction) and correction.slip.label == "the wrong way")
    .map(fix => net(fix.change.applied_to(text)))
}

test "“southeast” may be a slip for “southwest”" {
  (written, meant) = each(("southeast", "southwest"), ("SOUTHEAST", "SOUTHWEST"))
  text = """
    Beginning at the well; thence North 500 feet; thence East 500 feet;
    thence {written} 707.11 feet to the point of beginning.
    """

  expect report.closure(plat.of(text, foot)).starts_with("Misses the start by 1,000 ft")
  expect suggested(text) == ["2: West", "3: {meant}"]
  expect acreages_once_turned(text) is [_, acreage] and acreage.starts_with("2.870 acres")
}

test "“NE” may be a slip for “SE”" {
  text = """
    Beginning at the well; thence North 860 feet; thence East 275 feet; thence NE 424.26 feet;
    thence South 560 feet; thence West 575 feet to the point of beginning.
    """

  expect report.closure(plat.of(text, foot)).starts_with("Misses the start by 600 ft")
  expect suggested(text) == ["3: SE", "1: 260 feet"]
  expect acreages_once_turned(text) is [acreage] and acreage.starts_with("10.319 acres")
}

test "one wrong digit anywhere has a fix, and every fix closes" (place: u8, digit: u8, loose: u8) {
  places = List.filled_by(orchard.size, at => at).filter(at => orchard[at].is_digit())
  at = places[place % places.size]
  text = slips.replaced(orchard, Span { start: at, end: at + 1 }, "{digit % 10}")
  tolerance = 1 + loose % 40
  current = plat.of(text, Int(tolerance) * foot)
  fixes = suggest(current).fixes
  expect fixes.is_empty() == (not current.is_complete() or current.parcel().outline.closes)
  for fix in fixes {
    expect plain_gap(fix.change.applied_to(text)) <= F64(tolerance) + 1e-5
  }
}

fn with_edge(edges: [Edge], index: Size, edge: Edge) -> List<Edge> {
  var changed = copy edges
  changed[index] = edge
  changed
}

// The smallest gap that any slip in this part of this clause would leave, in feet.
fn least_gap(edges: [Edge], index: Size, part: Part) -> F64 {
  var least = F64.infinity()
  for slip in slip_model.Slip.all {
    for edge in edges[index].after(slip, part) {
      least = min(least, slip_model.gap(with_edge(edges, index, edge)))
    }
  }

  least
}

fn is_for(fix: Fix, index: Size, part: Part) -> Bool {
  fix.change is :slip(correction)
    and correction.clause == index
    and correction.phrase[0].is_letter() == (part is :direction)
}

// Gaps are compared to a hundredth of a foot.
const as_good = 0.0101

test "the slip that was made is undone, unless a change to the same words is as good" (seed: u64) {
  var rng = random.new(seed)
  for slip in slip_model.Slip.all {
    for part in Part.all {
      meant = slip_model.closed_outline(edit rng)
      index = rng.below(meant.size)
      some(written) = rng.choice(meant[index].after(slip, part)) else continue
      edges = with_edge(meant, index, written)
      if slip_model.gap(edges) < 1.001 { continue }

      text = slip_model.description(edges)
      found = for_slips(plat.of(text, foot)).filter(fix => is_for(fix, index, part))
      expect found is [fix]
        and plain_gap(fix.change.applied_to(text)) <= slip_model.gap(meant) + as_good
    }
  }
}

// A loose tolerance lets several clauses explain the miss, and a second slip may leave none that
// do.
test "the fixes are the best that a search of every slip finds" (seed: u64, loose: u8) {
  var rng = random.new(seed), edges = slip_model.closed_outline(edit rng)
  for _ in 0..rng.between(1, 2) {
    index = rng.below(edges.size)
    part = one_of(edit rng, Part.all)
    slips = slip_model.Slip.all.flat_map(slip => edges[index].after(slip, part))
    edges[index] = one_of(edit rng, slips)
  }

  tolerance = 1.0 + F64(loose) + 1.0 / 1024.0
  text = slip_model.description(edges)
  fixes = for_slips(plat.of(text, nearest_int(tolerance * 1e6)))
  if slip_model.gap(edges) <= tolerance {
    expect fixes.is_empty()
    return
  }

  gaps = fixes.map(fix => plain_gap(fix.change.applied_to(text)))
  for index in 0..edges.size {
    for part in Part.all {
      least = least_gap(edges, index, part)
      if fixes.find_where(fix => is_for(fix, index, part)) is some(at) {
        expect fixes.count(fix => is_for(fix, index, part)) == 1
        expect least - 1e-4 <= gaps[at] <= min(least + as_good, tolerance)
      } else {
        expect least > tolerance or (fixes.size == 9 and gaps.all(gap => gap <= least + as_good))
      }
    }
  }

  for at in 1..fixes.size {
    (earlier, later) = (fixes[at - 1].still_crosses, fixes[at].still_crosses)
    expect if earlier == later { gaps[at - 1] <= gaps[at] + as_good } else { later }
  }
}

// --- The way back ---

fn listed(text: Str, tolerance: Length = foot) -> List<Text> {
  current = plat.of(text, tolerance)
  suggest(current).fixes.map(fix => report.fix(current, fix))
}

fn after_last_fix(text: Str) -> Text {
  fix = suggest(plat.of(text, foot)).fixes.last() else panic("nothing was suggested")
  fix.change.applied_to(text)
}

test "the way back closes the parcel and then its exception, each with its own tie's name" {
  parcel =
    "Commencing at the section corner; thence South 30 feet to the true point of beginning; thence "
      + "East 660 feet; thence South 1320 feet; thence West 660 feet"
  lot = ". EXCEPTING a homesite: Beginning at the true point of beginning; thence East 200 feet; "
    + "thence South 250 feet; thence West 200 feet"

  expect listed(parcel + lot).last() is some(line) and line.starts_with("Add clause 5: North 1,320")
  once = after_last_fix(parcel + lot)
  expect once == "{parcel}; thence North 1,320 feet to the true point of beginning{lot}"
  expect listed(once).last() is some(next) and next.starts_with("Add clause 9: North 250 feet")
  twice = after_last_fix(once)
  expect twice == "{once}; thence North 250 feet to the point of beginning"
  expect net(twice) == "18.852 acres (821,200 sq ft): 20.000 less 1.148 excepted"
}

const three_sides = "thence East 50 feet; thence South 100 feet; thence West 50 feet"

test "the way back says “true” just if its part's tie does" {
  name = each("the point of beginning", "the true point of beginning")
  lead = each("Commencing at a pin", "{tied_block} Except, commencing at the point of beginning")
  text = "{lead}; thence East 9 feet to a post; thence South 9 feet to {name}; {three_sides}"
  expect after_last_fix(text) == "{text}; thence North 100 feet to {name}"
}

test "the way back goes before an exception, and doesn't run into the next word" {
  (corner, rest, space) = each(
    (" to a post", ", except the road", ""),
    ("", "; SAVE AND EXCEPT the road", ""),
    (" to Lot 4", "Excepting the road", " "),
    (", excepting the well", ".", ""),
  )

  expect after_last_fix("{three_sides}{corner}{rest}")
    == "{three_sides}{corner}; thence North 100 feet to the point of beginning{space}{rest}"
}

test "a way back that leaves a crossing says so" {
  text =
    "Beginning at the well; thence North 600 feet; thence West 300 feet; thence North 300 feet."
  expect listed(text) == [
    "Add clause 4: S 18°26' E 948.68 feet (the way back; misses by 0.03 ft, but crosses itself)",
  ]
  expect plat.of(after_last_fix(text), foot).verdict() is :crosses(_)
}

test "there's no way back after an arrival, or with under three edges" {
  two = "Beginning at the well; thence North 640 feet; thence East 300 feet"
  name = each("the point of beginning", "the said point of beginning")
  expect suggested("{two}; thence South 460 feet; thence West 300 feet to {name}.")
    == ["1: 460 feet", "3: 640 feet"]
  expect suggested(two).is_empty()
  expect suggested("thence South 30 feet to the true point of beginning; {two}").is_empty()
}

test "there's no way back if its rounded figures wouldn't close the outline, or can't be read" {
  (text, tight, loose) = each(
    ("thence N 900 ft thence E 1250 ft thence S 520 ft", foot / 10, foot / 5),
    ("thence N 9000 ft thence E 12500 ft thence S 5200 ft", foot, 2 * foot),
    ("thence N 9 ft thence E 9.004 ft thence S 9 ft", 0, foot / 200),
  )

  expect not listed(text, tight).any(line => line.starts_with("Add"))
  expect listed(text, loose).any(line => line.starts_with("Add"))
  expect listed("thence N 9 ft thence E 9 ft thence S 9 ft thence W 9.004 ft", 0)
    .all(line => not line.starts_with("Add"))
  expect listed("thence N 777,777 ft ".repeat(3)).is_empty()
}

const remarks = """
  . . . , ; : ( ) " and running to containing The A Iron post row Rd é 4 north beginning of less or
  save also except EXCEPTING "Lot 4" “28”
  """

test "the way back closes any outline, and adds to its words without changing them" (seed: u64) {
  var rng = random.new(seed)
  for _ in 0..10 {
    edges = slip_model.closed_outline(edit rng)[1..]
    remark = jumble(edit rng, remarks, ["", " ", " ", " ", "\n\n"], 7)
    text = "{slip_model.description(edges).trim_suffix(" to a post;")}{remark}"

    // Half a minute is under 2 feet at the longest miss.
    current = plat.of(text, 2 * foot)
    if edges.size < 3 or not current.is_complete() or plain_gap(text) < 2.01 { continue }

    (offer, slip_fixes) = (suggest(current), for_slips(current))
    [.., fix] = offer.fixes else panic("nothing was offered for {text}")
    expect offer.fixes == slip_fixes.first_items(8) + [fix] and offer.slip_count == slip_fixes.size
    :way_back(back) = fix.change else panic("there's no way back for {text}")
    expect (F64(back.course.length) / 1e6 - plain_gap(text)).abs() < 0.00501

    fixed = fix.change.applied_to(text)
    expect fixed.replace(back.phrase, "") == text and plain_gap(fixed) <= 2.0
    found = plat.of(fixed, 2 * foot).clauses
    expect found[..edges.size].map(each => each.reading)
      == current.clauses.map(each => each.reading)
    expect found[edges.size..] is [added]
      and added.course() == back.course
      and added.arrival is not none
  }
}

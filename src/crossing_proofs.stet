// What an area says about the points that an outline's edges have in common. These claims call none
// of the code that looks for crossings, so loosening that code breaks them.
part of survey

// If an outline has an area, two edges that aren't neighbors have no point in common.
pub proof fn area_means_no_shared_point(
  steps: [Point],
  tolerance: Length,
  first: Size,
  i: Int,
  second: Size,
  j: Int,
  parts: Int,
) {
  require first + 1 < second < steps.size, first != 0 or second != steps.size - 1

  claim if of(steps, tolerance) returns outline {
    outline.square_feet is none
      or not segments.coincide(outline.edges[first], i, outline.edges[second], j, parts)
  }

  if of(steps, tolerance) returns outline {
    if segments.coincide(outline.edges[first], i, outline.edges[second], j, parts) {
      segments.shared_point_is_found(outline.edges[first], i, outline.edges[second], j, parts)
    }
  }
}

// If an outline has an area, two neighbors have no point in common but their corner.
pub proof fn area_means_no_retracing(
  steps: [Point],
  tolerance: Length,
  first: Size,
  i: Int,
  j: Int,
  parts: Int,
) {
  require first + 1 < steps.size

  claim if of(steps, tolerance) returns outline and outline.square_feet is not none {
    if segments.coincide(outline.edges[first], i, outline.edges[first + 1], j, parts) {
      i == parts and j == 0
    }
  }

  if of(steps, tolerance) returns outline {
    if segments.coincide(outline.edges[first], i, outline.edges[first + 1], j, parts) {
      segments.retracing_is_found(outline.edges[first], i, outline.edges[first + 1], j, parts)
    }
  }
}

// If an outline has an area, only its first and last edges reach the line that closes the gap.
pub proof fn area_means_clear_gap(
  steps: [Point],
  tolerance: Length,
  edge: Size,
  i: Int,
  j: Int,
  parts: Int,
) {
  require 0 < edge < steps.size - 1

  claim if of(steps, tolerance) returns outline and outline.square_feet is not none {
    not segments.coincide(outline.edges[edge], i, gap_of(outline), j, parts)
  }

  if of(steps, tolerance) returns outline {
    if segments.coincide(outline.edges[edge], i, gap_of(outline), j, parts) {
      segments.shared_point_is_found(outline.edges[edge], i, gap_of(outline), j, parts)
    }
  }
}

spec fn gap_of(outline: Survey) -> Segment { Segment { from: outline.miss, to: Point {} } }

// If an outline has an area, its first and last edges only meet within the tolerance and a
// thousandth of a foot of both the start and the end, unless one of those is on the other edge,
// give or take a millionth of a foot for each edge.
pub proof fn area_means_ends_meet_nearby(
  steps: [Point],
  tolerance: Length,
  i: Int,
  j: Int,
  parts: Int,
) {
  claim if of(steps, tolerance) returns outline and outline.square_feet is not none {
    only_nicks(outline.edges[0], i, outline.edges[steps.size - 1], j, parts, tolerance, steps.size)
  }

  if of(steps, tolerance) returns outline and outline.square_feet is not none {
    prove not clash(outline.edges, 0, steps.size - 1, tolerance)
    ends_only_nick(
      outline.edges[0],
      i,
      outline.edges[steps.size - 1],
      j,
      parts,
      tolerance,
      steps.size,
    )
  }
}

spec fn only_nicks(
  first: Segment,
  i: Int,
  last: Segment,
  j: Int,
  parts: Int,
  tolerance: Int,
  rounding: Int,
) -> Bool {
  not segments.coincide(first, i, last, j, parts)
    or (segments.is_almost_on(first, last.to)
      and segments.could_be_in_line(first, last.to, rounding))
    or (segments.is_almost_on(last, first.from)
      and segments.could_be_in_line(last, first.from, rounding))
    or (segments.share_is_within(first, i, parts, tolerance + 1000)
      and segments.share_is_within(last, parts - j, parts, tolerance + 1000))
}

proof fn ends_only_nick(
  first: Segment,
  i: Int,
  last: Segment,
  j: Int,
  parts: Int,
  tolerance: Length,
  rounding: Size,
) {
  claim if ends_clash(first, last, tolerance, rounding) returns false {
    only_nicks(first, i, last, j, parts, tolerance, rounding)
  }

  if segments.coincide(first, i, last, j, parts) {
    // Unless they cross, the end or the start is on the other edge.
    segments.cross_or_end_on(first, i, last, j, parts)
    segments.touching_is_near(first, last.to)
    segments.touching_is_near(last, first.from)  // This is the same, the other way about.
    if first.crosses(last) {
      segments.crossing_is_measured(first, i, last, j, parts, tolerance + hair)
      segments.crossing_is_measured(last.reversed(), parts - j, first, i, parts, tolerance + hair)
    }
  }
}

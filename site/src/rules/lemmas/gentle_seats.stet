// The proof that a gentle edge lifts a roller gently.
//
// A roller rests on a corner of the outline, or on an edge and so only just above one of its two
// corners. A degree earlier, that corner's neighbor was in its place, and at most 0.45 mm lower.
// There's little to spare: the lowest roller may rise by 464 µm, and the edge steps by 450.
//
// The lemmas go from the whole cam, to one tip or edge, to the geometry of a circle. Lengths are in
// micrometers, so 8000 is the roller's radius, and 64e6 is its square.
import ../cam { Angle, Cam, Radius, is_gentle, spoke_at }
import ../geometry { Point }
import ../roller {
  corner, directions, height_on_corner, height_on_edge, is_near_top, on_edge, on_tip, seat, span,
  support,
}
import ./supports { clears_tip, length_at, support_is_one_of_three }

// In a degree, the roller rises by at most 1.222% of its height.
pub spec fn is_small_rise(before: Int, after: Int) -> Bool {
  (after - before) * 100_000 <= before * 1222
}

pub proof fn rises_gently(wheel: Cam, angle: Angle) {
  require is_gentle(wheel), angle > 0

  spec before = seat(wheel, angle - 1).height
  spec after = seat(wheel, angle).height
  claim is_small_rise(before, after)

  prove every offset in -span..=span {
    if after == support(wheel, spoke_at(angle + offset), offset) { is_small_rise(before, after) }
  } by {
    // Each spoke holds the roller by its tip, or by the edge on one side of it.
    support_is_one_of_three(wheel, angle, offset)
    from_tip(wheel, angle, offset)
    from_edge(wheel, angle, offset)
    from_edge(wheel, angle, offset + 1)
  }
}

spec fn are_close(length: Int, other: Int) -> Bool { -450 <= length - other <= 450 }

proof fn from_tip(wheel: Cam, angle: Angle, offset: Int) {
  require is_gentle(wheel), angle > 0, -span <= offset <= span

  spec length = length_at(wheel, angle + offset)
  claim if seat(wheel, angle).height == on_tip(length, offset) {
    seat(wheel, angle).height <= seat(wheel, angle - 1).height + 451
  }

  spec inward = if offset > 0 { offset - 1 } else { offset + 1 }
  clears_tip(wheel, angle, inward)
  tip_rises_gently(
    length,
    length_at(wheel, angle - 1 + offset),
    length_at(wheel, angle + inward),
    offset,
  )
}

proof fn from_edge(wheel: Cam, angle: Angle, offset: Int) {
  require is_gentle(wheel), angle > 0, -span <= offset <= span + 1

  spec behind = length_at(wheel, angle + offset - 1)
  spec length = length_at(wheel, angle + offset)
  claim is_small_rise(seat(wheel, angle - 1).height, on_edge(behind, length, offset))

  // A degree earlier, the roller cleared the tip that was where this edge now begins.
  if offset > -span { clears_tip(wheel, angle - 1, offset - 1) }

  // It cleared the one that was where the edge now ends, too.
  if offset <= span { clears_tip(wheel, angle - 1, offset) }
  edge_rises_gently(length_at(wheel, angle + offset - 2), behind, length, offset)
}

// A roller can't rest far round its rim, since the next tip inward would hold it higher.
proof fn tip_rises_gently(length: Radius, earlier: Radius, inner: Radius, offset: Int) {
  require -span <= offset <= span, are_close(length, earlier), are_close(length, inner)

  spec inward = if offset > 0 { offset - 1 } else { offset + 1 }
  claim on_tip(length, offset) <= on_tip(earlier, offset) + 451
    or on_tip(length, offset) < on_tip(inner, inward)

  tip_is_rounded(length, offset)
  if corner(length, offset).x.abs() <= 7000.0 {
    tip_is_rounded(earlier, offset)
    neighbor_is_nearly_as_high(length, earlier, offset)
  } else {
    tip_is_rounded(inner, inward)
    inner_corner_is_higher(length, inner, offset)
  }
}

proof fn tip_is_rounded(length: Radius, offset: Int) {
  require -span - 1 <= offset <= span + 1
  claim F64(on_tip(length, offset))
    <= height_on_corner(corner(length, offset))
    < F64(on_tip(length, offset) + 1)
}

// A roller could have come to this height from the spoke that was at `offset` a degree earlier.
spec fn is_reached_from(earlier: Radius, offset: Int, height: Int) -> Bool {
  -span <= offset <= span and is_small_rise(max(38_000, on_tip(earlier, offset)), height)
}

proof fn edge_rises_gently(earlier: Radius, behind: Radius, length: Radius, offset: Int) {
  require -span <= offset <= span + 1, are_close(earlier, behind), are_close(behind, length)

  spec height = on_edge(behind, length, offset)
  claim height == 0
    or is_reached_from(earlier, offset - 1, height)
    or is_reached_from(behind, offset, height)

  spec left = corner(behind, offset - 1)
  spec right = corner(length, offset)
  spec exact = height_on_edge(left, right)
  if exact != 0.0 {
    touched_edge_is_shallow(behind, length, offset)
    edge_is_short(behind, length, offset)
    edge_is_near_an_end(left, right)
    if is_just_above(exact, left, sag(left, right)) {
      near_tip_rises_gently(behind, earlier, offset - 1, height, sag(left, right))
    } else {
      near_tip_rises_gently(length, behind, offset, height, sag(left, right))
    }
  }
}

// The most by which an edge that ends at a spoke of this length holds a roller above that end.
spec fn most_sag(length: Radius) -> F64 { 10.98 + F64(length - 30_000) * 0.00071 }

proof fn near_tip_rises_gently(
  length: Radius,
  earlier: Radius,
  offset: Int,
  height: Int,
  leeway: F64,
) {
  require -span - 1 <= offset <= span + 1, are_close(length, earlier), 0 <= height <= 80_000

  spec tip = corner(length, offset)

  require is_just_above(F64(height), tip, leeway), 0.0 <= leeway <= most_sag(length)

  claim is_reached_from(earlier, offset, height)

  is_well_above_tip(length, offset)
  tip_is_rounded(earlier, offset)
  neighbor_is_nearly_as_high(length, earlier, offset)
  sag_is_small(length, height_on_corner(tip), leeway, on_tip(earlier, offset), height)
}

proof fn is_well_above_tip(length: Radius, offset: Int) {
  require -span - 1 <= offset <= span + 1, corner(length, offset).x.abs() <= 5700.0
  claim height_on_corner(corner(length, offset)) >= 0.97 * F64(length) + 5600.0
  claim -span <= offset <= span

  points_up(offset)
}

proof fn sag_is_small(length: Radius, on_corner: F64, leeway: F64, before: Int, after: Int) {
  require 0 <= before <= 80_000, 0 <= after <= 80_000, 0.0 <= leeway <= most_sag(length)
  require 0.97 * F64(length) + 5600.0 <= on_corner <= F64(before) + 451.2
  require F64(after) <= on_corner + leeway
  claim is_small_rise(max(38_000, before), after)

  prove if length <= 34_100 { F64(after) - F64(before) <= 465.5 }
  prove if length <= 33_900 { F64(after) < F64(before) + 464.99 }
  prove if length <= 33_900 { after <= before + 464 }
  prove F64(after) - F64(before) <= 462.2 + F64(length - 30_000) * 0.00071 + 0.001
  prove (after - before) * 1000 <= 462_300 + (length - 30_000) * 71 / 100 + 1
  prove before * 100 >= 97 * length + 514_800
}

spec fn is_upright(way: Point) -> Bool { way.x.abs() <= 0.242 and -1.0 <= way.y <= -0.97 }

proof fn points_up(offset: Int) {
  require -span - 1 <= offset <= span + 1
  claim is_upright(directions[offset + span + 1])
  claim if offset.abs() > span { directions[offset + span + 1].x.abs() >= 0.24 }
}

proof fn neighbor_is_nearly_as_high(length: Radius, other: Radius, offset: Int) {
  require -span <= offset <= span, are_close(length, other)

  spec tip = corner(length, offset)
  spec next = corner(other, offset)

  require tip.x.abs() <= 7000.0

  claim height_on_corner(tip) <= height_on_corner(next) + 450.1

  points_up(offset)
  prove if other <= length {
    next.x.abs() <= tip.x.abs() + 0.001 and next.y - tip.y <= 450.01
  }

  prove if other > length {
    next.x.abs() <= tip.x.abs() + 120.0 and next.y - tip.y <= 0.01
  }

  rim_curves(tip.x, next.x)
}

proof fn inner_corner_is_higher(length: Radius, other: Radius, offset: Int) {
  require -span <= offset <= span, are_close(length, other)

  spec tip = corner(length, offset)
  spec next = corner(other, if offset > 0 { offset - 1 } else { offset + 1 })

  require tip.x.abs() > 7000.0

  claim height_on_corner(tip) == 0.0 or height_on_corner(tip) + 2.0 <= height_on_corner(next)

  prove next.x.abs() <= tip.x.abs() - 400.0 and next.y - tip.y <= 451.0 by { cases offset }
  if tip.x.abs() <= 8000.0 { rim_curves(tip.x, next.x) }
}

// How far a roller's rim is below its axle, at a distance to one side.
spec fn rim_depth(x: F64) -> F64 { (64e6 - x * x).sqrt() }

proof fn rim_curves(x: F64, other: F64) {
  require x.abs() <= 8000.0, other.abs() <= 7700.0
  claim if x.abs() <= 7000.0 and other.abs() <= x.abs() + 0.001 {
    rim_depth(x) <= rim_depth(other) + 0.01
  }

  claim if x.abs() <= 7000.0 and other.abs() <= x.abs() + 120.0 {
    rim_depth(x) <= rim_depth(other) + 400.0
  }

  claim if x.abs() >= 7000.0 and other.abs() <= x.abs() - 400.0 {
    rim_depth(x) + 500.0 <= rim_depth(other)
  }
}

spec fn is_shallow(left: Point, right: Point) -> Bool {
  500.0 <= right.x - left.x <= 1400.0 and (right.y - left.y).abs() <= 451.0
}

proof fn touched_edge_is_shallow(behind: Radius, length: Radius, offset: Int) {
  require -span <= offset <= span + 1, are_close(behind, length)

  spec left = corner(behind, offset - 1)
  spec right = corner(length, offset)
  claim height_on_edge(left, right) == 0.0 or is_shallow(left, right)

  prove is_shallow(left, right) or faces_away(left, right) by { cases offset }
  misses_edge_that_faces_away(left, right)
}

// The edge is all on one side of the rod, and slopes down away from it.
spec fn faces_away(left: Point, right: Point) -> Bool {
  (left.x >= 0.0 and right.y - left.y >= 1.0) or (right.x <= 0.0 and left.y - right.y >= 1.0)
}

proof fn misses_edge_that_faces_away(left: Point, right: Point) {
  require is_near_top(left), is_near_top(right)
  claim if faces_away(left, right) { height_on_edge(left, right) == 0.0 }
}

spec fn squared(along: Point) -> F64 { along.x * along.x + along.y * along.y }

// A roller on an edge is at most this much higher than it would be on the nearer end.
spec fn sag(left: Point, right: Point) -> F64 { squared(right - left) / 44_000.0 }

proof fn edge_is_short(behind: Radius, length: Radius, offset: Int) {
  require -span <= offset <= span + 1, are_close(behind, length)

  spec left = corner(behind, offset - 1)
  spec right = corner(length, offset)
  claim 0.0 <= sag(left, right) <= most_sag(behind) and sag(left, right) <= most_sag(length)

  prove squared(right - left) <= 482_000.0 + 31.0 * F64(min(behind, length) - 30_000) by {
    cases offset
  }
}

spec fn is_just_above(height: F64, tip: Point, leeway: F64) -> Bool {
  is_near_top(tip) and tip.x.abs() <= 5700.0 and height <= height_on_corner(tip) + leeway
}

proof fn edge_is_near_an_end(left: Point, right: Point) {
  spec height = height_on_edge(left, right)

  require is_near_top(left), is_near_top(right), is_shallow(left, right), height != 0.0

  claim is_just_above(height, left, sag(left, right))
    or is_just_above(height, right, sag(left, right))

  spec along = right - left
  spec rim = along * (8000.0 / along.length())
  spec end = if -rim.y - left.x <= along.x / 2.0 { left } else { right }

  // This is the way from the nearer end to where the roller touches, at right angles to its radius.
  spec run = -rim.y - end.x
  spec climb = along.y * run / along.x
  prove (squared(rim) - 64e6).abs() <= 0.001
  prove rim.y.abs() + along.x / 2.0 <= 5690.0
  prove run.abs() <= along.x / 2.0 + 0.000001
  prove climb.abs() <= along.y.abs() / 2.0 + 0.00001
  prove (height + end.y - (rim.x - climb)).abs() <= 0.000001
  prove (rim.x * climb - rim.y * run).abs() <= 0.01
  pythagoras(rim, along, run, climb, height + end.y, end.x)
  near_the_rim(end, height, squared(along))
}

proof fn half_squared(part: F64, whole: F64) {
  require part.abs() <= whole.abs() / 2.0 + 0.00001, whole.abs() <= 1400.0
  claim part * part <= whole * whole / 4.0 + 0.02
}

proof fn pythagoras(rim: Point, along: Point, run: F64, climb: F64, depth: F64, x: F64) {
  require rim.x.abs() <= 8001.0, rim.y.abs() <= 8001.0, (squared(rim) - 64e6).abs() <= 0.001
  require along.x.abs() <= 1400.0, run.abs() <= along.x.abs() / 2.0 + 0.00001
  require along.y.abs() <= 1400.0, climb.abs() <= along.y.abs() / 2.0 + 0.00001
  require (rim.x * climb - rim.y * run).abs() <= 0.01
  require (depth - (rim.x - climb)).abs() <= 0.000001, (x + rim.y + run).abs() <= 0.000001
  claim depth * depth + x * x <= 64e6 + squared(along) / 4.0 + 1.0

  half_squared(run, along.x)
  half_squared(climb, along.y)
  prove depth * depth + x * x <= squared(rim) + run * run + climb * climb + 0.5
}

proof fn near_the_rim(end: Point, height: F64, square: F64) {
  spec depth = height + end.y

  require is_near_top(end),
    end.x.abs() <= 5700.0,
    0.0 <= height <= 80_000.0,
    200_000.0 <= square <= 3e6
  require depth * depth + end.x * end.x <= 64e6 + square / 4.0 + 1.0

  claim is_just_above(height, end, square / 44_000.0)
}

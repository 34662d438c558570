// The proof that the brass plate keeps a roller at rest when the turn begins, whatever has been
// carved.
import ../cam { Cam, Radius, plate_reach, rest_radius, spoke_at }
import ../geometry { Point }
import ../roller {
  corner, height_on_corner, height_on_edge, is_a_share, is_near_top, on_edge, on_tip, seat, span,
  support,
}
import ./supports { length_at, support_is_one_of_three }

const at_rest = rest_radius + roller.radius

pub proof fn begins_at_rest(wheel: Cam) {
  claim seat(wheel, 0).height == at_rest

  prove every offset in -span..=span { support(wheel, spoke_at(offset), offset) <= at_rest } by {
    // Each spoke holds the roller by its tip, or by the edge on one side of it.
    support_is_one_of_three(wheel, 0, offset)
    tip_is_low(length_at(wheel, offset), offset)
    edge_is_low(length_at(wheel, offset - 1), length_at(wheel, offset), offset)

    // This is the edge ahead, which the next spoke has behind it.
    edge_is_low(length_at(wheel, offset), length_at(wheel, offset + 1), offset + 1)
  }
}

spec fn fits_plate(length: Radius, offset: Int) -> Bool {
  offset.abs() > plate_reach or length == rest_radius
}

// Wood that's 10° or more to one side is too far round for its length to lift the roller.
spec fn is_aside(point: Point) -> Bool { -point.y <= 5.7 * point.x.abs() }

proof fn tip_is_low(length: Radius, offset: Int) {
  require -span <= offset <= span, fits_plate(length, offset)
  claim on_tip(length, offset) <= at_rest

  spec tip = corner(length, offset)
  prove is_aside(tip) or tip.y >= -40_000.1 by { cases offset }
  if is_aside(tip) and tip.x.abs() <= 8000.0 { rim_is_low((64e6 - tip.x * tip.x).sqrt(), tip.x) }
  prove height_on_corner(tip) <= 48_000.9
}

proof fn edge_is_low(behind: Radius, length: Radius, offset: Int) {
  require -span <= offset <= span + 1, fits_plate(behind, offset - 1), fits_plate(length, offset)
  claim on_edge(behind, length, offset) <= at_rest

  spec left = corner(behind, offset - 1)
  spec right = corner(length, offset)
  prove (is_aside(left) and is_aside(right) and (left.x > 0.0) == (right.x > 0.0))
      or min(left.y, right.y) >= -40_000.1 by {
    cases offset
  }

  aside_edge_is_low(left, right)
  prove height_on_edge(left, right) <= 48_000.9
}

proof fn aside_edge_is_low(left: Point, right: Point) {
  require is_near_top(left), is_near_top(right)
  claim if is_aside(left) and is_aside(right) and (left.x > 0.0) == (right.x > 0.0) {
    height_on_edge(left, right) <= 47_500.0
  }

  spec along = right - left
  spec rim = along * (8000.0 / along.length())
  if is_aside(left)
      and is_aside(right)
      and (left.x > 0.0) == (right.x > 0.0)
      and along.x >= 0.001
      and left.x <= -rim.y <= right.x {
    rim_is_low(rim.x, rim.y)
    stays_aside(left, right, -rim.y)
  }
}

// An edge between two points on the same side is to that side all along its length.
proof fn stays_aside(left: Point, right: Point, x: F64) {
  spec along = right - left

  require is_near_top(left), is_near_top(right), is_aside(left), is_aside(right)
  require (left.x > 0.0) == (right.x > 0.0), along.x >= 0.001, left.x <= x <= right.x

  claim -(left.y + along.y * (x - left.x) / along.x) <= 5.7 * x.abs() + 100.0

  spec run = x - left.x
  spec slope = if left.x > 0.0 { 5.7 } else { -5.7 }
  spec margin = left.y + slope * left.x
  spec gain = along.y + slope * along.x
  is_a_share(gain, run, along.x)
  prove margin >= -0.01 and margin + gain >= -0.01 by { cases left.x > 0.0 }
  prove margin + gain * run / along.x >= -0.1
  prove along.y * run / along.x + slope * run >= gain * run / along.x - 1.0 by {
    cases left.x > 0.0
  }

  prove left.y + along.y * run / along.x + slope * x >= -2.0 by { cases left.x > 0.0 }
}

proof fn rim_is_low(depth: F64, x: F64) {
  require depth.abs() <= 8001.0, x.abs() <= 8001.0, depth * depth + x * x <= 64e6 + 1.0
  claim depth + 5.7 * x.abs() <= 47_000.0

  // The sum is greatest where the depth is 1382 and x is 7880.
  prove depth * depth >= 2764.0 * depth - 1382.0 * 1382.0 - 1.0
  prove x * x >= 15_760.0 * x.abs() - 7880.0 * 7880.0 - 1.0
}

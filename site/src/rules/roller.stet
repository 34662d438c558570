// Where a roller sits on a cam. The roller has a width, so it rests on whichever wood it meets
// first, and that's often not the wood straight under its rod.
import ./cam { Angle, Cam, Radius, Spoke, full_turn, mm, spoke_at }
import ./geometry { Point, polar }

pub const radius = 8 * mm

// This allows a micrometer for rounding.
pub const highest_seat = cam.max_radius + radius + 1

// Even at its lowest, a roller can't touch a spoke that's more degrees than this from its rod.
pub const span = 13

// An edge that's less wide than this, as the roller sees it, is a wall or an overhang.
const narrowest_edge = 0.001

// A dip that the roller misses by less than this isn't worth calling a notch.
const shallowest_notch = 2 * mm

// `height` is from the shaft to the roller's axle, and `spoke` is the wood that holds it there.
pub data Seat { height: Int, spoke: Spoke }

// The way that each spoke within the span points, and one more at each end.
pub const directions: List<Point> =
  List.filled_by(2 * span + 3, index => polar(1.0, F64(index - span - 1)))

// How high the wood at one spoke would hold the roller, when it's `offset` degrees from the rod.
// That's the spoke's tip, and the edges that slope down from it to its neighbors.
pub fn support(wheel: Cam, spoke: Spoke, offset: Int) -> Int {
  require -span <= offset <= span
  claim offset != 0 or result >= wheel.radii[spoke] + radius
  claim 0 <= result <= highest_seat

  length = wheel.radii[spoke]
  (behind, ahead) = (wheel.radii[spoke_at(spoke - 1)], wheel.radii[spoke_at(spoke + 1)])
  var height = on_tip(length, offset)
  if behind < length { height = max(height, on_edge(behind, length, offset)) }
  if ahead <= length { height = max(height, on_edge(length, ahead, offset + 1)) }

  // Straight under the rod, no rounding may let the roller into the wood.
  max(height, if offset == 0 { length + radius } else { 0 })
}

// How high the tip of a spoke would hold the roller.
pub fn on_tip(length: Radius, offset: Int) -> Int {
  require -span - 1 <= offset <= span + 1
  claim 0 <= result <= highest_seat

  height_on_corner(corner(length, offset)).to_int_clamped()
}

// The same for the edge that runs to that tip from the one behind it.
pub fn on_edge(behind: Radius, length: Radius, offset: Int) -> Int {
  require -span <= offset <= span + 1
  claim 0 <= result <= highest_seat

  height_on_edge(corner(behind, offset - 1), corner(length, offset)).to_int_clamped()
}

pub fn corner(length: Radius, offset: Int) -> Point {
  require -span - 1 <= offset <= span + 1
  claim is_near_top(result)

  directions[offset + span + 1] * F64(length)
}

// The wood that a roller could touch is all in this box.
pub spec fn is_near_top(point: Point) -> Bool {
  point.x.abs() <= 17_000.0 and -70_000.1 <= point.y <= -29_000.0
}

// This and the next give 0 for wood that the roller would miss.
pub fn height_on_corner(point: Point) -> F64 {
  claim if is_near_top(point) { 0.0 <= result <= 8000.5 - point.y }

  if point.x.abs() > F64(radius) { return 0.0 }
  (F64(radius * radius) - point.x * point.x).sqrt() - point.y
}

pub fn height_on_edge(left: Point, right: Point) -> F64 {
  spec are_near_top = is_near_top(left) and is_near_top(right)
  claim if are_near_top { 0.0 <= result <= 8000.5 - min(left.y, right.y) }

  along = right - left
  if along.x < narrowest_edge { return 0.0 }

  // The roller touches an edge where its own rim is parallel to it.
  rim = along * (F64(radius) / along.length())
  touch_x = -rim.y
  if not (left.x <= touch_x <= right.x) { return 0.0 }
  prove if are_near_top { 0.0 <= rim.x <= 8000.1 }
  proof is_a_share(along.y, touch_x - left.x, along.x)
  rim.x - (left.y + along.y * (touch_x - left.x) / along.x)
}

pub proof fn is_a_share(amount: F64, part: F64, whole: F64) {
  claim if amount.abs() <= 1e6 and narrowest_edge <= whole <= 1e5 and 0.0 <= part <= whole {
    min(0.0, amount) - 0.01 <= amount * part / whole <= max(0.0, amount) + 0.01
  }
}

// Lowers the roller onto a cam that has turned by `angle`.
pub fn seat(wheel: Cam, angle: Angle) -> Seat {
  // It clears every spoke within its span, and rests on the one that it names.
  claim every offset in -span..=span {
    result.height >= support(wheel, spoke_at(angle + offset), offset)
  }

  claim any offset in -span..=span {
    result.spoke == spoke_at(angle + offset)
      and result.height == support(wheel, result.spoke, offset)
  }

  // It never sinks into the wood under its rod.
  claim result.height - radius >= wheel.radii[spoke_at(angle)]
  claim result.height <= highest_seat

  var best = Seat { height: support(wheel, spoke_at(angle), 0), spoke: spoke_at(angle) }
  for offset in -span..=span {
    spoke = spoke_at(angle + offset)
    height = support(wheel, spoke, offset)
    if height > best.height { best = Seat { height, spoke } }
  }

  best
}

// In the degree that ends at `angle`, the roller steps from one lip to another, over this wood,
// which is 2 mm or more below both. A crank that stops at `last_angle` takes it all the way across.
pub spec fn steps_over(spoke: Int, wheel: Cam, angle: Int, last_angle: Int) -> Bool {
  if not (1 <= angle <= full_turn) { return false }
  (from, to) = (seat(wheel, angle - 1).spoke, seat(wheel, angle).spoke)
  from < spoke < to <= last_angle
    and wheel.radii[spoke] + 2000 <= min(wheel.radii[from], wheel.radii[to])
}

pub spec fn is_ridden_over(spoke: Spoke, wheel: Cam, last_angle: Int) -> Bool {
  any angle in 1..=full_turn { steps_over(spoke, wheel, angle, last_angle) }
}

pub spec fn skips_at(wheel: Cam, angle: Int, last_angle: Int) -> Bool {
  any spoke in 0..full_turn { steps_over(spoke, wheel, angle, last_angle) }
}

pub spec fn count_of_skips(wheel: Cam, last_angle: Int) -> Int {
  range_list(1, full_turn + 1).count(angle => skips_at(wheel, angle, last_angle))
}

// The middle of each notch that the roller has crossed by `last_angle`. One that it jams in, or
// never gets to the end of, isn't skipped.
pub fn skipped_notches(wheel: Cam, last_angle: Int) -> List<Spoke> {
  claim every spoke in result { is_ridden_over(spoke, wheel, last_angle) }

  // Each time that the roller skips, there's one entry for it.
  claim result.size == count_of_skips(wheel, last_angle)
  claim every angle in 1..=full_turn {
    if skips_at(wheel, angle, last_angle) {
      any spoke in result { steps_over(spoke, wheel, angle, last_angle) }
    }
  }

  var middles = List<Spoke>(), from = seat(wheel, 0).spoke
  for angle in 1..=full_turn {
    invariant from == seat(wheel, angle - 1).spoke
    invariant middles.size == range_list(1, angle).count(it => skips_at(wheel, it, last_angle))

    to = seat(wheel, angle).spoke
    if to <= last_angle and middle_of_notch(wheel, from, to) is some(spoke) { middles.push(spoke) }
    from = to
  }

  middles
}

// Only the sunken wood between two lips counts. Below a cliff, the roller skips level wood too.
fn middle_of_notch(wheel: Cam, from: Spoke, to: Spoke) -> Spoke? {
  claim if result is some(spoke) {
    from < spoke < to and wheel.radii[spoke] + 2000 <= min(wheel.radii[from], wheel.radii[to])
  }

  claim if result is none {
    every spoke in (from + 1)..to {
      wheel.radii[spoke] + 2000 > min(wheel.radii[from], wheel.radii[to])
    }
  }

  lip = min(wheel.radii[from], wheel.radii[to])
  var sunken = List<Spoke>()
  for spoke in (from + 1)..to {
    if lip - wheel.radii[spoke] >= shallowest_notch { sunken.push(spoke) }
  }

  sunken.get(sunken.size / 2)
}

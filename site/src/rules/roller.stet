// Where a roller sits on a cam. The roller has a width, so it rests on whichever wood it meets
// first, and that's often not the wood straight under its rod.
import ./cam { Angle, Cam, Spoke, full_turn, mm, spoke_at, turn_between }
import ./geometry { Point, polar }

pub const radius = 8 * mm

// Even at its lowest, a roller can't touch a spoke that's more degrees than this from its rod.
const span = 13

// A dip that the roller misses by less than this isn't worth calling a notch.
const shallowest_notch = 2 * mm

// `height` is from the shaft to the roller's axle, and `spoke` is the wood that holds it there.
pub data Seat { height: Int, spoke: Spoke }

// A stretch of the outline that the roller steps over, clockwise from one lip to the other.
pub data Notch { from: Spoke, to: Spoke }

// The way that each spoke within the span points, and one more at each end.
const directions: List<Point> =
  List.filled_by(2 * span + 3, index => polar(1.0, F64(index - span - 1)))

// How high the wood at one spoke would hold the roller, when it's `offset` degrees from the rod.
// That's the spoke's tip, and the edges that slope down from it to its neighbors.
fn support(wheel: Cam, spoke: Spoke, offset: Int) -> Int {
  claim offset != 0 or result >= wheel.radii[spoke] + radius

  length = wheel.radii[spoke]
  (behind, ahead) = (wheel.radii[spoke_at(spoke - 1)], wheel.radii[spoke_at(spoke + 1)])
  tip = corner(length, offset)
  var height = height_on_corner(tip)
  if behind < length {
    height = max(height, height_on_edge(corner(behind, offset - 1), tip))
  }

  if ahead <= length {
    height = max(height, height_on_edge(tip, corner(ahead, offset + 1)))
  }

  // Straight under the rod, no rounding may let the roller into the wood.
  max(height.to_int_clamped(), if offset == 0 { length + radius } else { 0 })
}

fn corner(length: Int, offset: Int) -> Point { directions[offset + span + 1] * F64(length) }

// This and the next give 0 for wood that the roller would miss.
fn height_on_corner(point: Point) -> F64 {
  if point.x.abs() > F64(radius) { return 0.0 }
  (F64(radius * radius) - point.x * point.x).sqrt() - point.y
}

fn height_on_edge(left: Point, right: Point) -> F64 {
  along = right - left
  if along.x <= 0.0 { return 0.0 }

  // The roller touches an edge where its own rim is parallel to it.
  rim = along * (F64(radius) / along.length())
  touch_x = -rim.y
  if not (left.x <= touch_x <= right.x) { return 0.0 }
  rim.x - (left.y + along.y * (touch_x - left.x) / along.x)
}

// Lowers the roller onto a cam that has turned by `angle`.
pub fn seat(wheel: Cam, angle: Angle) -> Seat {
  // It clears every spoke within its span, and rests on the one that it names.
  claim every offset in -span..=span {
    result.height >= support(wheel, spoke_at(angle + offset), offset)
  }

  claim any offset in -span..=span {
    result.spoke == spoke_at(angle + offset)
      and result.height == support(wheel, result.spoke, offset)
  }

  // It never sinks into the wood under its rod.
  claim result.height - radius >= wheel.radii[spoke_at(angle)]

  var best = Seat { height: support(wheel, spoke_at(angle), 0), spoke: spoke_at(angle) }
  for offset in -span..=span {
    spoke = spoke_at(angle + offset)
    height = support(wheel, spoke, offset)
    if height > best.height { best = Seat { height, spoke } }
  }

  best
}

pub fn skipped_notches(wheel: Cam) -> List<Notch> {
  var notches = List<Notch>(), from = seat(wheel, 0).spoke
  for angle in 1..=full_turn {
    notch = Notch { from, to: seat(wheel, angle).spoke }
    if notch.depth(wheel) >= shallowest_notch { notches.push(notch) }
    from = notch.to
  }

  notches
}

pub fn Notch.width(self) -> Int { turn_between(@from, @to) }
pub fn Notch.middle(self) -> Spoke { spoke_at(@from + @width() / 2) }

// How far its floor lies below its lower lip.
fn Notch.depth(self, wheel: Cam) -> Int {
  lip = min(wheel.radii[@from], wheel.radii[@to])
  var floor = lip
  for offset in 0..@width() { floor = min(floor, wheel.radii[spoke_at(@from + offset)]) }

  lip - floor
}

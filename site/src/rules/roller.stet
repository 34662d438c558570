// Where a roller sits on a cam. The roller has a width, so it rests on whichever wood it meets
// first, and that's often not the wood straight under its rod.
import ./cam { Angle, Cam, Spoke, full_turn, mm, spoke_at, turn_between }

pub const radius = 8 * mm

// Even at its lowest, a roller can't touch a spoke that's more degrees than this from its rod.
const span = 12

// A dip that the roller misses by less than this isn't worth calling a notch.
const shallowest_notch = 2 * mm

// `height` is from the shaft to the roller's axle, and `spoke` is the wood that holds it there.
pub data Seat { height: Int, spoke: Spoke }

// A stretch of the outline that the roller steps over, clockwise from one lip to the other.
pub data Notch { from: Spoke, to: Spoke }

data Slant { sine: F64, cosine: F64 }

const slants: List<Slant> = List.filled_by(span + 1, degrees => slant_of(degrees))

fn slant_of(degrees: Int) -> Slant {
  angle = F64(degrees).to_radians()
  Slant { sine: angle.sin(), cosine: angle.cos() }
}

// How high one spoke would hold the roller, when it's `offset` degrees from the rod.
fn support(length: Int, offset: Int) -> Int {
  if offset == 0 { return length + radius }
  slant = slants[offset.abs()]

  // The roller meets a long spoke on its side, short of the tip.
  touched = min(F64(length), F64(radius) * slant.cosine / slant.sine)
  across = touched * slant.sine
  (touched * slant.cosine + (F64(radius * radius) - across * across).sqrt()).to_int_clamped()
}

// Lowers the roller onto a cam that has turned by `angle`.
pub fn seat(wheel: Cam, angle: Angle) -> Seat {
  // It clears every spoke within its span, and rests on the one that it names.
  claim every offset in -span..=span {
    result.height >= support(wheel.radii[spoke_at(angle + offset)], offset)
  }

  claim any offset in -span..=span {
    result.spoke == spoke_at(angle + offset)
      and result.height == support(wheel.radii[result.spoke], offset)
  }

  // It never sinks into the wood under its rod.
  claim result.height - radius >= wheel.radii[spoke_at(angle)]

  var best = Seat { height: support(wheel.radii[spoke_at(angle)], 0), spoke: spoke_at(angle) }
  for offset in -span..=span {
    spoke = spoke_at(angle + offset)
    height = support(wheel.radii[spoke], offset)
    if height > best.height { best = Seat { height, spoke } }
  }

  best
}

pub fn skipped_notches(wheel: Cam) -> List<Notch> {
  var notches = List<Notch>(), from = seat(wheel, 0).spoke
  for angle in 1..=full_turn {
    notch = Notch { from, to: seat(wheel, angle).spoke }
    if notch.depth(wheel) >= shallowest_notch { notches.push(notch) }
    from = notch.to
  }

  notches
}

pub fn Notch.width(self) -> Int { turn_between(@from, @to) }
pub fn Notch.middle(self) -> Spoke { spoke_at(@from + @width() / 2) }

// How far its floor lies below its lower lip.
fn Notch.depth(self, wheel: Cam) -> Int {
  lip = min(wheel.radii[@from], wheel.radii[@to])
  var floor = lip
  for offset in 0..@width() { floor = min(floor, wheel.radii[spoke_at(@from + offset)]) }

  lip - floor
}

// A cam's outline. It's kept as the length of one spoke for each degree, clockwise from the top.
// Every length in the mechanism is a whole number of micrometers.
//
// Throughout this folder, claims and spec functions spell out numbers that the code has constants
// for, such as 450 for `ramp_slope`, 11 and 349 for `first_free` and `last_free`, and 40_100 for
// `least_relief` above 40 mm. They're the numbers in README.md's rules. Keep them apart from the
// constants, so that changing a constant fails a proof, and doesn't quietly change a rule.
import json { Json }

pub const mm = 1000
pub const full_turn = 360

pub const min_radius = 30 * mm
pub const rest_radius = 40 * mm
pub const max_radius = 70 * mm

// A brass plate covers this many degrees on each side of the start. It can't be carved, so the
// sweethearts always begin apart, and have to travel to their kiss.
pub const plate_reach = 10

pub type Spoke = Int where 0 <= it < full_turn
pub type Angle = Int where 0 <= it <= full_turn
pub type Radius = Int where min_radius <= it <= max_radius

pub type Cam { pub readonly radii: List<Radius> }
  claim @radii.size == full_turn
  claim every spoke in 0..full_turn {
    if is_under_plate(spoke) { @radii[spoke] == rest_radius }
  }

pub Cam is Json

pub fn is_under_plate(spoke: Int) -> Bool {
  spoke <= plate_reach or spoke >= full_turn - plate_reach
}

pub fn spoke_at(degrees: Int) -> Spoke { degrees.floor_mod(full_turn) }

// The shorter way round from one spoke to another, in degrees. Clockwise is positive.
pub fn turn_between(from: Spoke, to: Spoke) -> Int {
  claim -180 <= result < 180 and spoke_at(from + result) == to

  (to - from + 180).floor_mod(full_turn) - 180
}

pub fn in_mm(length: Int) -> F64 { F64(length) / F64(mm) }

// A plain wheel, which moves nothing.
pub fn Cam.blank() -> Cam {
  claim is_gentle(result) and every length in result.radii { length == rest_radius }

  radius: Radius = rest_radius
  Cam { radii: List.filled(full_turn, radius) }
}

// Sets the length of one spoke, unless the plate covers it.
pub fn Cam.cut(edit self, spoke: Spoke, radius: Radius) {
  claim is_under_plate(spoke) or @radii[spoke] == radius
  claim every other in 0..full_turn { other == spoke or @radii[other] == old @radii[other] }

  if not is_under_plate(spoke) { @radii[spoke] = radius }
}

// The edge nowhere climbs or drops by more than 0.45 mm in a degree.
pub spec fn is_gentle(wheel: Cam) -> Bool {
  every spoke in 1..full_turn { -450 <= wheel.radii[spoke] - wheel.radii[spoke - 1] <= 450 }
}

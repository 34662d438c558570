// What Shape, Pencil and Sand do to a cam. The fourth tool, Move, is in moving.stet and
// height.stet.
import ./cam {
  Cam, Radius, Spoke, full_turn, is_gentle, is_under_plate, plate_reach, spoke_at, turn_between,
}

// The ramps that the Shape tool leaves climb this far in a degree, which any rod can follow.
pub const ramp_slope = 450

// They level off over this many degrees, so that a rod isn't thrown from the top.
const shoulder = 9

const sanding_reach = 24

// These work at a spot, whereas Move works on a whole lobe.
pub type Cutter = shape | pencil | sand

pub table Tool | cutter: Cutter? {
  shape        | :shape
  pencil       | :pencil
  sand         | :sand
  move         | none
}

// A place on a cam's face.
pub data Spot { spoke: Spoke, radius: Radius }

pub fn nearest_radius(length: Int) -> Radius { length.clamp(cam.min_radius, cam.max_radius) }

// Takes a cutter from one spot to another, the shorter way round.
pub fn carve(edit wheel: Cam, cutter: Cutter, from: Spot, to: Spot) {
  // Only Pencil makes a cliff. A blank is gentle, and `travel` claims that a gentle cam never jams.
  claim if cutter != :pencil and is_gentle(old wheel) { is_gentle(wheel) }

  match cutter {
    :shape => for spot in spots_between(from, to) { shape(edit wheel, spot) }
    :pencil => for spot in spots_between(from, to) { wheel.cut(spot.spoke, spot.radius) }
    :sand => sand(edit wheel, to.spoke)
  }
}

// A quick pointer skips many spokes between two events, and this fills them in.
fn spots_between(from: Spot, to: Spot) -> List<Spot> {
  turn = turn_between(from.spoke, to.spoke)
  steps = turn.abs()
  if steps == 0 { return [to] }

  List.filled_by(steps + 1, step => Spot {
    spoke: spoke_at(from.spoke + turn * step / steps),
    radius: nearest_radius(from.radius + (to.radius - from.radius) * step / steps),
  })
}

// Brings the edge to a spot, and as much of the wood on each side as makes a gentle ramp. If a ramp
// from the plate can't reach the spot, the edge comes as near as one can.
fn shape(edit wheel: Cam, spot: Spot) {
  claim if is_gentle(old wheel) { is_gentle(wheel) }

  if is_under_plate(spot.spoke) { return }
  spec before = wheel.radii
  for spoke in 0..full_turn {
    invariant every it in 0..spoke { wheel.radii[it] == shaped(before[it], it, spot) }
    invariant every it in spoke..full_turn { wheel.radii[it] == before[it] }

    proof meets_the_plate(spoke, spot)
    wheel.cut(spoke, shaped(wheel.radii[spoke], spoke, spot))
  }

  prove every it in 1..full_turn {
    if is_gentle(old wheel) { -450 <= wheel.radii[it] - wheel.radii[it - 1] <= 450 }
  } by {
    stays_gentle(before[it - 1], before[it], it, spot)
  }
}

// One spoke's radius, once Shape has been at a spot.
fn shaped(radius: Radius, spoke: Spoke, spot: Spot) -> Radius {
  plate_edge = if spot.spoke < full_turn / 2 { plate_reach } else { full_turn - plate_reach }
  reached = near_rest(spot.radius, ramp_height((spot.spoke - plate_edge).abs()))

  // This distance is never taken across the plate, so the ramps end there.
  slack = ramp_height((spoke - spot.spoke).abs())

  // Wood that a longer ramp has already brought nearer to the spot stays where it is.
  ramped = radius.clamp(min(reached, spot.radius) - slack, max(reached, spot.radius) + slack)
  if reached == spot.radius { return nearest_radius(ramped) }

  // A ramp that's short of room runs right to the plate, through any cliff in its way.
  nearest_radius(near_rest(ramped, ramp_slope * (spoke - plate_edge).abs()))
}

fn near_rest(length: Int, leeway: Int) -> Int {
  length.clamp(cam.rest_radius - leeway, cam.rest_radius + leeway)
}

fn ramp_height(degrees: Int) -> Int {
  if degrees < shoulder {
    ramp_slope * degrees * degrees / (2 * shoulder)
  } else {
    ramp_slope * degrees - ramp_slope * shoulder / 2
  }
}

// Evens out the edge round a spoke, most of all in the middle.
fn sand(edit wheel: Cam, middle: Spoke) {
  // It leaves no step that's steeper than the steepest that was within its reach.
  claim every limit: Int {
    if has_no_step_over(limit, old wheel, middle) { has_no_step_over(limit, wheel, middle) }
  }

  claim every spoke in 0..full_turn {
    is_in_reach(spoke, middle) or wheel.radii[spoke] == old wheel.radii[spoke]
  }

  // Each pass is wider than the last, so the middle gets them all.
  for reach in 0..sanding_reach {
    for offset in -reach..=reach { even_out(edit wheel, spoke_at(middle + offset)) }
  }
}

// Takes a spoke part of the way to halfway between its neighbors. The steps on its two sides come
// nearer to each other, so neither ends up steeper than the steeper was. The plate is no exception,
// since a spoke that stays put changes no step.
fn even_out(edit wheel: Cam, spoke: Spoke) {
  if is_under_plate(spoke) { return }
  radius = wheel.radii[spoke]
  bend = (wheel.radii[spoke + 1] - radius) - (radius - wheel.radii[spoke - 1])

  // Half of the bend would be the whole way. This share sets how quickly Sand works.
  wheel.cut(spoke, radius + bend * 2 / 7)
}

// Sand reaches wood that's under 24° away, either way round.
spec fn is_in_reach(spoke: Int, middle: Int) -> Bool {
  (spoke - middle).abs() < 24 or (spoke - middle).abs() > full_turn - 24
}

// This takes in each step that has wood within reach on either side, even a step onto the plate.
spec fn has_no_step_over(limit: Int, wheel: Cam, middle: Spoke) -> Bool {
  every spoke in 1..full_turn {
    if is_in_reach(spoke - 1, middle) or is_in_reach(spoke, middle) {
      -limit <= wheel.radii[spoke] - wheel.radii[spoke - 1] <= limit
    }
  }
}

// A blank, after one clockwise sweep of a cutter at a steady distance from the shaft.
pub fn swept(cutter: Cutter, from: Spoke, to: Spoke, radius: Radius) -> Cam {
  var wheel = Cam.blank()
  for spoke in from..=to {
    spot = Spot { spoke, radius }
    carve(edit wheel, cutter, spot, spot)
  }

  wheel
}

// The ramps come to rest by the time they meet the plate, so it leaves no step in them.
proof fn meets_the_plate(spoke: Spoke, spot: Spot) {
  require not is_under_plate(spot.spoke)
  claim if is_under_plate(spoke) { shaped(cam.rest_radius, spoke, spot) == cam.rest_radius }
}

// Nor do they make a cliff between any two neighboring spokes.
proof fn stays_gentle(behind: Radius, radius: Radius, spoke: Spoke, spot: Spot) {
  require spoke > 0
  claim if -450 <= radius - behind <= 450 {
    -450 <= shaped(radius, spoke, spot) - shaped(behind, spoke - 1, spot) <= 450
  }
}

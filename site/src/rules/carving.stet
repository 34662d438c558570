// What each tool does to a cam.
import ./cam { Cam, Radius, Spoke, full_turn, is_under_plate, spoke_at, turn_between }

// The ramps that the Shape tool leaves climb this far in a degree, which any rod can follow.
const ramp_slope = 450

// They level off over this many degrees, so that a rod isn't thrown from the top.
const shoulder = 9

const sanding_reach = 24
const sanding_blur = 6

pub type Tool = shape | pencil | sand

// A place on a cam's face.
pub data Spot { spoke: Spoke, radius: Radius }

pub fn nearest_radius(length: Int) -> Radius { length.clamp(cam.min_radius, cam.max_radius) }

// The edge nowhere climbs or drops by more than 0.45 mm in a degree.
spec fn is_gentle(wheel: Cam) -> Bool {
  every spoke in 1..full_turn { -450 <= wheel.radii[spoke] - wheel.radii[spoke - 1] <= 450 }
}

// Moves a tool from one spot to another, the shorter way round.
pub fn carve(edit wheel: Cam, tool: Tool, from: Spot, to: Spot) {
  // Shape never makes a cliff, wherever it goes.
  claim if tool == :shape and is_gentle(old wheel) { is_gentle(wheel) }

  match tool {
    :shape => for spot in spots_between(from, to) { shape(edit wheel, spot) }
    :pencil => for spot in spots_between(from, to) { wheel.cut(spot.spoke, spot.radius) }
    :sand => sand(edit wheel, to.spoke)
  }
}

// A quick pointer skips many spokes between two events, and this fills them in.
fn spots_between(from: Spot, to: Spot) -> List<Spot> {
  turn = turn_between(from.spoke, to.spoke)
  steps = turn.abs()
  if steps == 0 { return [to] }

  List.filled_by(steps + 1, step => Spot {
    spoke: spoke_at(from.spoke + turn * step / steps),
    radius: nearest_radius(from.radius + (to.radius - from.radius) * step / steps),
  })
}

// Brings the edge to a spot, and as much of the wood on each side as makes a gentle ramp.
fn shape(edit wheel: Cam, spot: Spot) {
  for spoke in 0..full_turn {
    slack = ramp_height(turn_between(spot.spoke, spoke).abs())
    ramped = wheel.radii[spoke].clamp(spot.radius - slack, spot.radius + slack)
    wheel.cut(spoke, nearest_radius(ramped))
  }
}

fn ramp_height(degrees: Int) -> Int {
  if degrees < shoulder {
    ramp_slope * degrees * degrees / (2 * shoulder)
  } else {
    ramp_slope * degrees - ramp_slope * shoulder / 2
  }
}

// Evens out the edge round a spoke, most of all in the middle.
fn sand(edit wheel: Cam, middle: Spoke) {
  rough = copy wheel.radii
  for offset in -sanding_reach..=sanding_reach {
    spoke = spoke_at(middle + offset)
    var total = 0
    for near in -sanding_blur..=sanding_blur { total += rough[spoke_at(spoke + near)] }

    excess = rough[spoke] - total / (2 * sanding_blur + 1)
    pressure = sanding_reach - offset.abs()
    wheel.cut(spoke, nearest_radius(rough[spoke] - excess * pressure / sanding_reach))
  }
}

// A blank, after one clockwise sweep of a tool at a steady distance from the shaft.
pub fn swept(tool: Tool, from: Spoke, to: Spoke, radius: Radius) -> Cam {
  var wheel = Cam.blank()
  for spoke in from..=to {
    spot = Spot { spoke, radius }
    carve(edit wheel, tool, spot, spot)
  }

  wheel
}

import ./cam { Radius, mm }
import ./carving { nearest_radius, swept }

// Climbs from 100° by `slope` in each degree, as far as 60 mm, and drops sheer after `edge`.
fn snail(slope: Int, edge: Spoke = 250) -> Cam {
  var wheel = Cam.blank()
  for spoke in 100..=edge {
    wheel.cut(spoke, nearest_radius(min(60 * mm, 40 * mm + slope * (spoke - 100))))
  }

  wheel
}

test "a blank moves nothing" {
  turn = travel(Cam.blank())
  expect turn.rods.size == 361 and turn.rods.all(rod => rod.lift() == 0 and rod.motion == :rolling)
}

test "the Shape tool's ramps neither jam nor bounce" (radius: Radius) {
  turn = travel(swept(:shape, 120, 240, radius))
  expect turn.jam is none and turn.bounces().is_empty()
  expect turn.rods[180].lift() == radius - 40 * mm
}

test "a steep rise jams, and a slightly gentler one doesn't" {
  // The roller's path slopes at 35° where wood 40 mm from the shaft rises by 0.62 mm in a degree.
  expect travel(snail(600)).jam is none
  steep = travel(snail(660))
  expect steep.jam is some(100..=105) and 95 < steep.rods.size < 101
}

test "a rod falls off a sudden drop, bounces and settles" {
  turn = travel(snail(400))
  [frame] = turn.bounces() else panic("there should be one bounce")

  // Falling 20 mm takes √(2 × 20 / 0.12), or 18 degrees.
  expect frame is 267..=269
  expect turn.rods[frame].lift() == 0 and turn.rods[frame].spoke == 250

  // It comes back at half the speed, so to about a quarter of the height.
  expect turn.rods[frame..].map(rod => rod.lift()).max() is some(4000..=5000)
  expect turn.rods[340] == Rod { height: 48 * mm, speed: 0, motion: :rolling, spoke: 340 }
}

test "a drop at the very end of the turn is still a bounce" {
  expect travel(snail(400, edge: 349)).bounces() == [360]
}

test "a rod that's in the air clears a steep rise, which is still marked" {
  var wheel = snail(400)
  for spoke in 267..=268 { wheel.cut(spoke, 44 * mm) }
  expect travel(wheel).jam is none and not steep_spokes(wheel).is_empty()

  // Further on, the rod has come down by the time that it gets there.
  for spoke in 330..=331 { wheel.cut(spoke, 44 * mm) }
  expect travel(wheel).jam == 330
}

test "the limit is a slope of 35°" (height: Radius) {
  // In one degree, the wood under a roller moves on by this much.
  run = F64(height) * (1.0).to_radians()
  for (degrees, jams) in [(34.9, false), (35.1, true)] {
    rise = (run * degrees.to_radians().tan()).round().to_int_clamped()
    expect is_too_steep(Seat { height, spoke: 0 }, Seat { height: height + rise, spoke: 1 }) == jams
  }
}

test "a drop of 1 mm is gentle, and one of 4 mm bounces" {
  (drop, bounces) = each((1 * mm, 0), (4 * mm, 1))
  var wheel = swept(:shape, 120, 240, 60 * mm)
  for spoke in 181..350 { wheel.cut(spoke, min(wheel.radii[spoke], 60 * mm - drop)) }
  expect travel(wheel).bounces().size == bounces
}

test "the steepest ramp that Shape may leave doesn't jam, even up from the deepest hollow" {
  // Where the tips fall under the roller depends on the length of the ramp's first step.
  first_step = each(0..9) * 50
  var wheel = Cam.blank()
  for spoke in 11..350 {
    down = 40 * mm - 450 * (spoke - 10)
    up = min(30 * mm + first_step + 450 * (spoke - 100), 40 * mm + 450 * (350 - spoke))
    wheel.cut(spoke, nearest_radius(max(down, up)))
  }

  expect wheel.radii[60] == 30 * mm and wheel.radii[200] == 70 * mm
  expect travel(wheel).jam is none
}

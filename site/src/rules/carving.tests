import ./cam { mm }
import ./rod { travel }
import ./samples { sanded, shaped_once, steepest_step }

fn runs_smoothly(wheel: Cam) -> Bool {
  turn = travel(wheel)
  turn.jam is none and turn.bounces().is_empty()
}

test "the pencil joins two spots, in either direction, and leaves the rest" {
  (low, high) = (Spot { spoke: 100, radius: 50 * mm }, Spot { spoke: 103, radius: 56 * mm })
  (from, to) = each((low, high), (high, low))
  var wheel = Cam.blank()
  carve(edit wheel, :pencil, from, to)
  expect wheel.radii[99..105].map(radius => radius / mm) == [40, 50, 52, 54, 56, 40]
}

test "a stroke across the start goes the short way, and spares the plate" {
  var wheel = Cam.blank()
  carve(
    edit wheel,
    :pencil,
    Spot { spoke: 345, radius: 60 * mm },
    Spot { spoke: 15, radius: 60 * mm },
  )
  expect wheel.radii.count(radius => radius == 60 * mm) == 10
  expect wheel.radii[0] == 40 * mm and wheel.radii[180] == 40 * mm
}

test "shaping reaches the spot by gentle ramps" (strokes: List<(u8, Radius)>) {
  var wheel = Cam.blank()
  for (place, radius) in strokes {
    // Nearer to the plate than this, there's no room for a whole ramp.
    spot = Spot { spoke: 90 + Int(place) % 180, radius }
    carve(edit wheel, :shape, spot, spot)
    expect wheel.radii[spot.spoke] == radius
  }

  expect steepest_step(wheel) <= 450
}

test "a sweep that begins too near the plate climbs from it by a ramp" {
  wheel = swept(:shape, 40, 140, 68 * mm)
  expect runs_smoothly(wheel)
  expect 50 * mm < wheel.radii[40] < 60 * mm and wheel.radii[349] == 40 * mm
  expect wheel.radii[90..141].all(radius => radius == 68 * mm)
}

test "a sweep that ends too near the plate raises nothing beyond it" {
  wheel = swept(:shape, 220, 320, 68 * mm)
  expect runs_smoothly(wheel) and wheel.radii[11] == 40 * mm
  expect wheel.radii[220..271].all(radius => radius == 68 * mm)
}

test "a hollow that ends too near the plate climbs back to it by a ramp" {
  wheel = swept(:shape, 200, 340, 30 * mm)
  expect runs_smoothly(wheel) and wheel.radii[270] == 30 * mm
}

test "a spot that's out of reach gets the tallest ramp that there's room for" {
  // Either spoke is 30° from the plate. That's 13.5 mm of ramp, less 2.025 mm for leveling off.
  (radius, reached) = each((68 * mm, 51475), (51476, 51475), (51474, 51474))
  spoke = each(40, 320)
  wheel = swept(:shape, spoke, spoke, radius)
  expect wheel.radii[spoke] == reached and wheel.radii.max() == reached
}

test "on shaped wood, the edge never moves away from the tool" (spots: List<Spot>) {
  var wheel = Cam.blank()
  for spot in spots {
    before = wheel.radii[spot.spoke]
    carve(edit wheel, :shape, spot, spot)
    expect min(before, spot.radius) <= wheel.radii[spot.spoke] <= max(before, spot.radius)
  }
}

test "a ramp ends at the plate, and spares a cliff on its far side" {
  var wheel = swept(:pencil, 0, 359, 70 * mm)
  (near, far) = each((11, 349), (349, 11))
  spot = Spot { spoke: near, radius: each(30 * mm, 40 * mm, 70 * mm) }
  carve(edit wheel, :shape, spot, spot)
  expect (wheel.radii[near] - 40 * mm).abs() <= 450 and wheel.radii[far] == 70 * mm
}

test "a spot with room for its ramp spares a cliff that the ramp doesn't meet" {
  before = swept(:pencil, 11, 120, 60 * mm)
  var wheel = copy before
  spot = Spot { spoke: 60, radius: 60 * mm }
  carve(edit wheel, :shape, spot, spot)
  expect wheel == before
}

test "shaping over the plate carves nothing" {
  before = each(Cam.blank(), swept(:pencil, 0, 359, 50 * mm))
  spot = Spot { spoke: each(350, 0, 10), radius: 60 * mm }
  var wheel = copy before
  carve(edit wheel, :shape, spot, spot)
  expect wheel == before
}

test "shaping frees a penciled jam beside the plate, and leaves the drop beyond it" {
  var wheel = swept(:pencil, 11, 60, 60 * mm)
  expect travel(wheel).jam == 11 and travel(wheel).rods.size == 2
  carve(
    edit wheel,
    :shape,
    Spot { spoke: 11, radius: 50 * mm },
    Spot { spoke: 20, radius: 50 * mm },
  )
  turn = travel(wheel)
  expect turn.jam is none and turn.bounces().map(frame => turn.rods[frame].spoke) == [60]
}

test "sanding wears a cliff down, and leaves the far side alone" {
  var wheel = swept(:pencil, 100, 200, 60 * mm)
  spot = Spot { spoke: 100, radius: 30 * mm }
  carve(edit wheel, :sand, spot, spot)
  expect 0 < wheel.radii[100] - wheel.radii[99] < 2 * mm
  expect wheel.radii[200] - wheel.radii[201] == 20 * mm
}

test "sanding a ramp on either side of the plate leaves it gentle" {
  // The second is the toy maker's cam for Otto's neck in The Golden Wedding.
  wheel =
    each(sanded(shaped_once(200, 340, 30), 325, 335), sanded(shaped_once(83, 277, 70), 12, 30))
  expect steepest_step(wheel) <= 450 and runs_smoothly(wheel)
}

test "Sand wears down a cliff and a crest at its usual pace" {
  // Each is in micrometers, and may be off by 15%.
  (from, to, cliff_left, crest_lost) =
    each((150, 150, 1924, 1445), (145, 155, 771, 4003), (130, 170, 568, 5943))
  cliff = sanded(swept(:pencil, 150, 250, 60 * mm), from, to)
  step = List.filled_by(100, it => cliff.radii[101 + it] - cliff.radii[100 + it]).max() else 0
  expect (step - cliff_left).abs() <= cliff_left * 15 / 100

  var crest = Cam.blank()
  for spoke in 110..=190 { crest.cut(spoke, 60 * mm - 450 * (spoke - 150).abs()) }
  lost = 60 * mm - (sanded(crest, from, to).radii.max() else 0)
  expect (lost - crest_lost).abs() <= crest_lost * 15 / 100
}

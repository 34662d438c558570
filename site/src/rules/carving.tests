import ./cam { mm }

fn steepest_step(wheel: Cam) -> Int {
  var steepest = 0
  for spoke, radius in wheel.radii {
    steepest = max(steepest, (wheel.radii[spoke_at(spoke + 1)] - radius).abs())
  }

  steepest
}

test "the pencil joins two spots, in either direction, and leaves the rest" {
  (low, high) = (Spot { spoke: 100, radius: 50 * mm }, Spot { spoke: 103, radius: 56 * mm })
  (from, to) = each((low, high), (high, low))
  var wheel = Cam.blank()
  carve(edit wheel, :pencil, from, to)
  expect wheel.radii[99..105].map(radius => radius / mm) == [40, 50, 52, 54, 56, 40]
}

test "a stroke across the start goes the short way, and spares the plate" {
  var wheel = Cam.blank()
  carve(
    edit wheel,
    :pencil,
    Spot { spoke: 345, radius: 60 * mm },
    Spot { spoke: 15, radius: 60 * mm },
  )
  expect wheel.radii.count(radius => radius == 60 * mm) == 10
  expect wheel.radii[0] == 40 * mm and wheel.radii[180] == 40 * mm
}

test "shaping reaches the spot by gentle ramps" (strokes: List<(u8, Radius)>) {
  var wheel = Cam.blank()
  for (place, radius) in strokes {
    // Nearer to the plate than this, there's no room for a whole ramp.
    spot = Spot { spoke: 90 + Int(place) % 180, radius }
    carve(edit wheel, :shape, spot, spot)
    expect wheel.radii[spot.spoke] == radius
  }

  expect steepest_step(wheel) <= 450
}

test "shaping beside the plate leaves a cliff" {
  expect steepest_step(swept(:shape, 11, 20, 60 * mm)) == 20 * mm
}

test "sanding wears a cliff down, and leaves the far side alone" {
  var wheel = swept(:pencil, 100, 200, 60 * mm)
  spot = Spot { spoke: 100, radius: 30 * mm }
  carve(edit wheel, :sand, spot, spot)
  expect 0 < wheel.radii[100] - wheel.radii[99] < 2 * mm
  expect wheel.radii[200] - wheel.radii[201] == 20 * mm
}

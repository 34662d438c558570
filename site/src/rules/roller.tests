import ./cam { Radius }
import ./carving { swept }

// A plateau 60 mm from the shaft, with a notch down to 40 mm on each side of 180°.
fn notched(half_width: Int) -> Cam {
  var wheel = swept(:shape, 120, 240, 60 * mm)
  for spoke in (180 - half_width)..=(180 + half_width) { wheel.cut(spoke, 40 * mm) }

  wheel
}

fn hacked(cuts: [(Spoke, u8, Radius)]) -> Cam {
  var wheel = Cam.blank()
  for (from, width, length) in cuts {
    for offset in 0..=Int(width) % 40 { wheel.cut(spoke_at(from + offset), length) }
  }

  wheel
}

// The distance from the roller's axle to the outline as it's drawn, which is a polygon.
fn distance_to_outline(wheel: Cam, angle: Int, height: Int) -> F64 {
  corners = List.filled_by(361, spoke => {
    (turn, length) = (F64(spoke - angle).to_radians(), F64(wheel.radii[spoke % 360]))
    (length * turn.sin(), length * turn.cos() - F64(height))
  })

  var nearest = F64.infinity()
  for i in 0..360 {
    (x, y) = corners[i]
    (dx, dy) = (corners[i + 1].0 - x, corners[i + 1].1 - y)
    along = (-(x * dx + y * dy) / (dx * dx + dy * dy)).clamp(0.0, 1.0)
    nearest = min(nearest, (x + along * dx).hypot(y + along * dy))
  }

  nearest
}

test "the roller just touches the drawn outline" (cuts: List<(Spoke, u8, Radius)>, angle: Spoke) {
  wheel = hacked(cuts)
  expect distance_to_outline(wheel, angle, seat(wheel, angle).height).is_near(8000.0, 1.0)
}

test "it does so all round a smooth cam, and a cam with cliffs" {
  cliffs = hacked([(19, 17, 62413), (11, 24, 46181), (7, 27, 30000)])
  wheel = each(swept(:shape, 120, 240, 70 * mm), cliffs)
  for angle in 0..360 {
    expect distance_to_outline(wheel, angle, seat(wheel, angle).height).is_near(8000.0, 1.0)
  }
}

test "no carving lifts the roller at the start" (cuts: List<(Spoke, u8, Radius)>) {
  wheel = each(hacked(cuts), swept(:pencil, 0, 359, 70 * mm))
  expect seat(wheel, 0) == Seat { height: 48 * mm, spoke: 0 }
}

test "a narrow notch is skipped" {
  // The lips are 3° to each side, so the axle is at 60 cos 3° + √(8² − (60 sin 3°)²) = 67.27 mm.
  expect seat(notched(2), 180).height / 10 == 6727
  expect skipped_notches(notched(2), 360) == [180]

  // It's across once its rod is over the far lip.
  expect skipped_notches(notched(2), 183) == [180] and skipped_notches(notched(2), 182).is_empty()
}

test "a wide notch is followed to its floor" {
  expect seat(notched(20), 180) == Seat { height: 48 * mm, spoke: 180 }
  expect skipped_notches(notched(20), 360).is_empty()
}

test "on a rise the roller rests on wood ahead of its rod" {
  expect seat(swept(:shape, 120, 240, 60 * mm), 100).spoke == 104
}

import ./cam { mm }
import ./carving { swept }
import ./samples { penciled, shaped, shaped_once }

fn ends_of(wheel: Cam) -> List<(Int, Int)> {
  lobes_of(wheel).map(it => (Int(it.start), Int(it.end)))
}

test "a blank has no lobes" {
  expect lobes_of(Cam.blank()).is_empty() and nearest_lobe(Cam.blank(), 180) is none
}

test "a lobe takes in its ramps, and may be a hollow" {
  expect ends_of(shaped_once(120, 200, 60)) == [(72, 248)]
  expect ends_of(shaped([(60, 70, 50), (200, 220, 32)])) == [(34, 96), (178, 242)]
}

test "wood that goes straight from over 40 mm to under it is two lobes" {
  expect ends_of(shaped([(100, 120, 55), (160, 180, 32)])) == [(63, 137), (138, 202)]
}

test "a lobe may be one degree, the least bit off 40 mm, or all that the plate leaves" {
  expect ends_of(swept(:pencil, 349, 349, 40 * mm + 1)) == [(349, 349)]
  expect ends_of(swept(:pencil, 0, 359, 40 * mm - 1)) == [(11, 349)]
}

test "the nearest lobe is never across the plate, and a tie goes to the earlier" {
  wheel = penciled([(11, 20, 50), (100, 110, 35), (200, 210, 45)])
  (angle, start) =
    each((0, 11), (60, 11), (61, 100), (105, 100), (155, 100), (156, 200), (360, 200))
  expect nearest_lobe(wheel, angle)?.start == start
}

test "a crest is the first degree that's furthest from 40 mm, in a hollow too" {
  (near, far) = each((45, 50), (35, 30))
  wheel = penciled([(100, 140, near), (110, 112, far), (130, 132, far)])
  expect crest_of(wheel, Lobe { start: 100, end: 140 }) == 110
}

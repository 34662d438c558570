import ./cam { Cam, mm }
import ./carving { swept }
import ./figure { Figure }
import ./geometry { Point }
import ./samples { mirrored, shaft_of, shaped_once, twins }

test "blank cams turn once, and nobody moves" {
  show = perform(twins(), Shaft.blank())
  expect show.frames == List.filled(361, Frame { embrace: Embrace {}, touches: [] })
}

test "the earliest jam stops every cam" {
  (early, late) = (swept(:pencil, 100, 120, 60 * mm), swept(:pencil, 200, 220, 60 * mm))
  show = perform(twins(), shaft_of([(:left_neck, late), (:right_arm, early)]))

  // The roller meets a wall asin(8 / 48), or 9.6°, before its rod does.
  expect show.last_frame() == 90 and not show.is_complete()
}

test "noses that are pressed together stop where they touch, and part again" {
  show = perform(twins(), mirrored(shaped_once(150, 210, 70), Cam.blank()))
  expect show.frames[180].touches.map(touch => (touch.left, touch.right)) == [(:nose, :nose)]

  // The cams ask for 39°, but 174 sin a + 76 cos a + 6 reaches 114 at 11.1°.
  expect show.frames[180].embrace.left.lean == 39.0
  expect show.frames[180].embrace.pose(:left).lean.is_near(11.25, 0.15)
  expect show.frames.all(frame => frame.touches.all(touch => touch.gap.width >= -1.5))
  expect show.frames[360] == show.frames[0]
}

test "hats that meet fall off, and stay off" {
  show = perform(twins(hat: :cartwheel), mirrored(shaped_once(150, 210, 46), Cam.blank()))
  expect show.frames.flat_map(frame => frame.touches.map(it => (it.left, it.right)))
    == [(:hat, :hat)]
  expect not show.frames[360].embrace.left.wears_hat
    and not show.frames[360].embrace.right.wears_hat
}

test "a nose knocks off only the hat that it touches" {
  var couple = twins(hat: :cartwheel)
  couple.right = Figure { legs: 135.0, nose: Point(76.0, 2.0), hat: :pillbox }
  ending = perform(couple, mirrored(shaped_once(150, 210, 47), Cam.blank())).frames[360].embrace
  expect not ending.left.wears_hat and ending.right.wears_hat
}

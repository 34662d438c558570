import ./cam { Radius }
import ./geometry { searched_width }
import ./scenes { SceneId }
import ./shaft { pose_of }

// `heights` are of the wood under the six rods.
fn embrace_on(heights: [Radius; 6], give: u8) -> Embrace {
  lifts = heights.map(height => height - cam.rest_radius)
  Embrace { left: pose_of(:left, lifts), right: pose_of(:right, lifts), give }
}

test "the touches are the overlaps that a search of every two pieces finds" (
  scene: SceneId,
  heights: [Radius; 6],
  give: u8,
) {
  set_time_limit(120s)
  (couple, embrace) = (scenes.all[Int(scene)].couple, embrace_on(heights, give))
  var expected = List<(Part, Part)>()
  for left in couple.left.pieces(:left, embrace.pose(:left)) {
    for right in couple.right.pieces(:right, embrace.pose(:right)) {
      expect is_on_stage(left.shape) and is_on_stage(right.shape)
      if searched_width(left.shape, right.shape) <= 0.0 { expected.push((left.part, right.part)) }
    }
  }

  expect embrace.touches(couple).map(touch => (touch.left, touch.right)) == expected
}

test "figures whose noses would begin crossed can't be a couple" {
  doll = scenes.all[0].couple.left

  // His nose reaches 80 + 6 of the 228 between their hips, which leaves 136 + 6 for hers.
  expect not stand_apart(doll, Figure { ..doll, nose: Point(137.0, -7.0) })
  expect stand_apart(doll, Figure { ..doll, nose: Point(135.0, -7.0) })
}

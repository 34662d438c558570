import ./performance { perform }
import ./verdict { Heart, judge }

fn hearts_for(scene: Scene, carved: Shaft) -> List<Heart> {
  judge(perform(scene.couple, carved), scene.linger).hearts
}

expect all.map(scene => scene.id) == SceneId.all

test "every scene begins apart and unsolved, and can be won" {
  scene = all[each(0..5)]
  expect perform(scene.couple, Shaft.blank()).frames[0].touches.is_empty()
  expect hearts_for(scene, shaft_with(scene.begun)).is_empty()
  expect hearts_for(scene, shaft_with(scene.solution)) == Heart.all
}

test "the last two scenes can't be won by tracing one figure's cams for the other" {
  scene = each(long_and_short, golden_wedding)
  var carved = shaft_with(scene.solution)
  for index in each([0, 1, 2], [3, 4, 5]) { carved.cams[index] = copy carved.cams[5 - index] }
  expect hearts_for(scene, carved).is_empty()
}

import ./cam { Cam, Radius, Spoke, mm }
import ./carving { Spot, carve, swept }
import ./contact { Couple }
import ./figure { Figure }
import ./geometry { Point }
import ./performance { perform }
import ./samples { mirrored, shaft_of, shaped_once, twins }
import ./scenes { SceneId }
import ./shaft { Shaft }

fn replay(carved: Shaft) -> List<Incident> { incidents_in(perform(twins(), carved)) }

test "a bump is blamed on the cam that was moving, and not on one that had already stopped" {
  (early, late) = each((Drive.left_waist, Drive.right_waist), (Drive.right_waist, Drive.left_waist))
  [bump] = replay(shaft_of([(early, shaped_once(60, 300, 49)), (late, shaped_once(180, 200, 49))]))
    else panic("one bump")
  expect bump.what is :bump(Touch { left: :nose, right: :nose, .. })
  expect bump.cause.drive == late and bump.frame is 165..180
}

test "the wood that's blamed is the wood that did it" {
  carved =
    shaft_of([(:left_waist, shaped_once(60, 300, 49)), (:right_waist, shaped_once(180, 200, 55))])
  bump = replay(carved)[0]
  expect bump.cause.spoke > bump.frame

  // A cam that's planed level with that spoke still bumps, and one that's planed a little lower
  // doesn't. On this ramp, a roller's underside is two spokes' rise below the wood that it touches.
  for (offset, bumps) in [(-4, 0), (0, 1)] {
    var planed = copy carved
    level = carved.cams[5].radii[bump.cause.spoke + offset]
    for spoke in 0..360 {
      planed.cams[5].cut(spoke, min(level, carved.cams[5].radii[spoke]))
    }

    expect replay(planed).size == bumps
  }
}

test "a neck that nods during a kiss is blamed for the bump" {
  var carved = mirrored(shaped_once(150, 290, 64), shaped_once(100, 290, 65))
  carved.cams[4] = shaped_once(100, 180, 65)
  found = replay(carved)
  expect found[0].what is :kiss(_) and found[0].cause.drive.joint == :waist
  expect found[1].what is :bump(_) and found[1].cause.drive == :right_neck
}

test "a bump by a falling rod is blamed on the edge that it fell from" {
  var carved = mirrored(shaped_once(150, 290, 64), shaped_once(100, 290, 65))
  for spoke in 201..350 { carved.cams[4].cut(spoke, 40 * mm) }
  bump = replay(carved)[1]
  expect bump.what is :bump(_) and bump.frame > 207
  expect bump.cause == Cause { drive: :right_neck, spoke: 200 }
}

test "nothing beyond a jam is reported" {
  carved = shaft_of([
    (:left_arm, swept(:pencil, 100, 120, 60 * mm)),
    (:left_neck, swept(:pencil, 200, 202, 30 * mm)),
  ])
  expect replay(carved)
    == [Incident { frame: 90, what: :jam, cause: Cause { drive: :left_arm, spoke: 100 } }]
}

test "every pair of parts that touches is in the replay" (strokes: List<(Drive, u8, Radius)>) {
  var carved = mirrored(shaped_once(150, 200, 64), Cam.blank())
  for (drive, place, radius) in strokes {
    spot = Spot { spoke: 60 + Int(place), radius }
    carve(edit carved.cams[Int(drive)], :shape, spot, spot)
  }

  show = perform(twins(), carved)
  reported = incidents_in(show).filter_map(it => it.touch())
  for touch in show.frames.flat_map(frame => frame.touches) {
    expect reported.any(it => it.left == touch.left and it.right == touch.right)
  }
}

test "noses that meet only because the springs gave are blamed on the cam that pressed" {
  // His nose lies just over hers, so they cross when both figures are pushed back.
  couple = Couple {
    left: Figure { legs: 117.0, nose: Point(150.0, -1.0), hat: :boater, prop: :bouquet },
    right: Figure { nose: Point(150.0, -1.0), hat: :pillbox, prop: :parasol },
  }

  carved = shaft_of([(:right_arm, shaped_once(150, 210, 70))])
  found = incidents_in(perform(couple, carved))
  expect found.any(it => it.what is :bump(Touch { left: :nose, right: :nose, .. }))
  expect found.all(it => it.cause.drive == :right_arm)
}

test "in every scene, a blank cam is never blamed" (
  scene: SceneId,
  strokes: [(Drive, u8, Radius); 3],
) {
  var carved = Shaft.blank()
  for (drive, place, radius) in strokes {
    spot = Spot { spoke: 90 + Int(place), radius }
    carve(edit carved.cams[Int(drive)], :shape, spot, spot)
  }

  couple = scenes.all[Int(scene)].couple
  for incident in incidents_in(perform(couple, carved)) {
    expect carved.cams[Int(incident.cause.drive)] != Cam.blank()
  }
}

// What's blamed for the touches that begin in one frame of a scene.
fn causes_at(frame: Int, scene: SceneId, carved: Shaft) -> List<Cause> {
  couple = scenes.all[Int(scene)].couple
  meetings(perform(couple, carved)).filter(it => it.frame == frame).map(it => it.cause)
}

test "a neck that lets the springs push a nose into a face is blamed, and not a waist that's still" {
  carved = shaft_of([
    (:left_waist, shaped_once(150, 240, 54)),
    (:right_waist, shaped_once(90, 170, 66)),
    (:right_neck, shaped_once(90, 140, 66)),
  ])
  expect causes_at(127, :sunday, carved) == [Cause { drive: :left_waist, spoke: 131 }]
  expect causes_at(164, :sunday, carved) == [Cause { drive: :right_neck, spoke: 161 }]
}

test "a waist that draws back, and lets the other spring forward, is blamed" {
  carved =
    shaft_of([(:left_waist, shaped_once(170, 200, 58)), (:right_waist, shaped_once(190, 270, 60))])

  // The noses slip apart for a frame, and meet again just as his nose reaches her face.
  expect causes_at(218, :sunday, carved)
    == [Cause { drive: :left_waist, spoke: 211 }, Cause { drive: :left_waist, spoke: 214 }]
}

test "a bump long after both waists stopped is blamed on the neck that's moving" {
  carved = shaft_of([
    (:left_waist, shaped_once(140, 270, 68)),
    (:right_waist, shaped_once(140, 240, 68)),
    (:left_neck, shaped_once(90, 220, 52)),
  ])
  expect causes_at(237, :moonlight, carved) == [Cause { drive: :left_neck, spoke: 233 }]
}

test "lips that spring together as the noses part are traced to a neck" {
  var carved = mirrored(shaped_once(90, 270, 64), shaped_once(90, 270, 66))
  carved.cams[0] = shaped_once(90, 270, 62)
  expect causes_at(78, :sunday, carved) == [Cause { drive: :left_neck, spoke: 81 }]
}

test "a bump that takes two rods is blamed on one of them, in its own frame" {
  // At 87°, neither Otto's arm nor Pia's waist would close the gap without the other.
  carved = shaft_of([
    (:left_waist, shaped_once(110, 170, 60)),
    (:left_arm, shaped_once(120, 210, 66)),
    (:right_waist, shaped_once(120, 120, 68)),
  ])
  expect causes_at(87, :golden, carved) == [Cause { drive: :right_waist, spoke: 90 }]
}

test "springs that are still catching up are traced to the last move that closed the gap" {
  // The noses slip apart at 190°, when Otto's roller is 3° behind his rod on the way down.
  carved =
    shaft_of([(:left_waist, shaped_once(150, 180, 50)), (:right_waist, shaped_once(170, 260, 50))])
  expect causes_at(191, :golden, carved) == List.filled(2, Cause { drive: :left_waist, spoke: 187 })
}

test "noses that part, and are soon bumped again by another cam, are listed again" {
  carved = shaft_of([
    (:left_waist, shaped_once(144, 191, 67)),
    (:right_arm, shaped_once(96, 159, 60)),
    (:right_waist, shaped_once(147, 223, 67)),
  ])

  // Pia's parasol pries the noses apart after 183°, and lets them spring together at 190°.
  noses = incidents_in(perform(scenes.all[Int(SceneId.flowers)].couple, carved))
    .filter(it => it.what is :bump(Touch { left: :nose, right: :nose, .. }))
  expect noses.map(it => it.frame) == [95, 190, 209]
  expect noses.map(it => it.cause.drive) == [:right_waist, :right_arm, :right_arm]
}

test "a notch that the roller jams in isn't said to be skipped" {
  found = replay(shaft_of([(:left_neck, swept(:pencil, 50, 66, 30 * mm))]))
  expect found.map(it => it.what) == [:jam]
}

test "a skipped notch at the foot of a cliff is named where it is" {
  var wheel = shaped_once(120, 200, 60)
  for spoke in 201..350 {
    wheel.cut(spoke, if spoke <= 203 { 30 * mm } else { 40 * mm })
  }

  notches = replay(shaft_of([(:left_arm, wheel)])).filter(it => it.what == :skipped_notch)
  expect notches.map(it => it.cause.spoke) == [202]
}

test "a penciled notch is never both skipped and jammed in, and is named within its walls" (
  level: Radius,
  floor: Radius,
  size: u8,
) {
  last = 170 + Int(size) % 30
  var wheel = swept(:shape, 120, 240, level)
  for spoke in 170..=last { wheel.cut(spoke, min(level, floor)) }
  show = perform(twins(), shaft_of([(:left_arm, wheel)]))
  notches = incidents_in(show).filter(it => it.what == :skipped_notch)
  if level - floor >= 2 * mm and last < 174 { expect notches.size == 1 }
  expect notches.all(it => show.is_complete() and 170 <= it.cause.spoke <= last)
}

test "each narrow notch is listed once, on any of the six cams" (
  notches: List<(Drive, u8, Radius)>,
) {
  var carved = Shaft.blank(), cut = Set<Cause>()
  for (drive, place, floor) in notches {
    // Each is 3° wide and 2 to 10 mm deep, at one of sixteen places that are well apart.
    spoke = Spoke(30 + Int(place) % 16 * 20)
    for offset in -1..=1 {
      carved.cams[Int(drive)].cut(spoke + offset, min(floor, 38 * mm))
    }

    cut.add(Cause { drive, spoke })
  }

  listed = replay(carved).filter(it => it.what == :skipped_notch).map(it => it.cause)
  expect listed.size == cut.size and Set.of(listed) == cut
}

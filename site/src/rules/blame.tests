import random
import ./cam { rest_radius }
import ./incidents { incidents_in }
import ./performance { perform }
import ./samples { shaft_of, shaped_once, twins }
import ./scenes
import ./shaft { Shaft }

// Most cams have a lobe, the waists lean far enough to press, and some lobes end in a sheer drop.
fn random_toy(seed: u32, index: Int) -> Shaft {
  var rng = random.stream(seed, index), carved = Shaft.blank()
  for drive in Drive.all {
    if rng.chance(0.25) { continue }
    from = rng.between(90, 190)
    to = from + rng.below(80)
    var wheel = shaped_once(from, to, rng.between(if drive.joint == :waist { 50 } else { 30 }, 70))
    if wheel.radii[to] > rest_radius and rng.chance(0.25) {
      for spoke in (to + 1)..360 { wheel.cut(spoke, rest_radius) }
    }

    carved.cams[Int(drive)] = wheel
  }

  carved
}

// Acts a frame again with every rod but `mover` held, and says how far two parts then overlap.
fn overlap(mover: Drive?, touch: Touch, show: Performance, frame: Int) -> F64 {
  var lifts = show.travels.map(it => it.rods[frame - 1].lift())
  if mover is some(drive) { lifts[Int(drive)] = show.rod(drive, frame).lift() }
  var embrace = copy show.frames[frame - 1].embrace
  found = embrace.advance(show.couple, pose_of(:left, lifts), pose_of(:right, lifts))
  same = found.filter(it => it.left == touch.left and it.right == touch.right)
  same.map(it => -it.gap.width).max() else 0.0
}

fn is_moving_wood(cause: Cause, show: Performance, frame: Int) -> Bool {
  rod = show.rod(cause.drive, frame)
  rod.spoke == cause.spoke and rod.height != show.rod(cause.drive, frame - 1).height
}

test "a touch is blamed on wood that moved its rod, and no other rod did more" (seed: u32) {
  set_time_limit(120s)
  for index, scene in scenes.all {
    show = perform(scene.couple, random_toy(seed, index))
    for incident in incidents_in(show) {
      touch = incident.touch() else continue
      (cause, frame) = (incident.cause, incident.frame)
      unaided = overlap(none, touch, show, frame)
      aided = Drive.all.map(drive => overlap(drive, touch, show, frame))
      if aided.any(it => it > unaided) {
        expect is_moving_wood(cause, show, frame) and aided.max() == aided[Int(cause.drive)]
      } else if unaided == 0.0 {
        // It took several rods to bring this about.
        expect is_moving_wood(cause, show, frame)
      } else {
        // The springs were still answering an earlier move.
        expect any step in 1..=frame { is_moving_wood(cause, show, step) }
      }
    }
  }
}

test "where any two of three rods would close a gap, a fourth that's moving isn't blamed" {
  moving: List<Drive> = [:left_waist, :left_neck, :left_arm, :right_arm]
  idle = each(moving)
  closer =
    closer_among(moving, movers => if movers.count(it => it != idle) < 2 { 1.0 } else { 0.0 })
  expect closer is some(drive) and drive != idle
}

test "a gap that no rod ever narrowed is blamed on the last rod to move, or the furthest" {
  carved = shaft_of([
    (:left_waist, shaped_once(100, 260, 55)),
    (:right_waist, shaped_once(100, 260, 55)),
    (:left_arm, shaped_once(140, 170, 44)),
    (:right_arm, shaped_once(150, 160, 44)),
  ])
  show = perform(twins(), carved)

  // The twins carry no flowers, so this gap is the same whatever the rods do.
  touch = Touch { ..show.frames[200].touches[0], left: :bouquet, right: :bouquet }

  // Otto's arm is the last to come down. At 138° it's leveling off, while Pia's is still climbing.
  expect cause_of(touch, show, 200) == Cause { drive: :left_arm, spoke: 187 }
  expect cause_of(touch, show, 138) == Cause { drive: :right_arm, spoke: 143 }
}

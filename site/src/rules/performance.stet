// One turn of the crank, worked out frame by frame. There's a frame for each degree, from 0° to
// 360°, so a frame's number is the angle of the shaft and of every cam on it.
import ./cam { full_turn }
import ./contact { Couple, Embrace, Touch, comes_after, most_give, stays_at_rest }
import ./figure { Pose, Side }
import ./rod { Rod, Travel, rides, travel }
import ./roller { seat }
import ./shaft { Drive, Shaft, is_driven_by, no_lift_is_rest, pose_of }

pub data Frame { embrace: Embrace, touches: List<Touch> }

// It keeps the couple and the cams that it came from, so that its claims can tie it to them.
pub type Performance {
  pub readonly couple: Couple,
  pub readonly carved: Shaft,
  pub readonly travels: List<Travel>,
  pub readonly frames: List<Frame>,
}
  claim @travels.size == 6 and 1 <= @frames.size <= full_turn + 1
  claim every each_travel in @travels { each_travel.rods.size >= @frames.size }
  claim every frame in @frames { frame.embrace.give <= most_give }

  // Each rod moves as its own cam drives it, and each frame follows from the rods.
  claim every index in 0..6 { identical(@travels[index], travel(@carved.cams[index])) }
  claim every angle in 0..@frames.size { is_acted(@frames, angle, @travels, @couple) }

// A frame's poses are the ones that the six rods ask for at its angle. Nothing else moves the
// couple but the springs, and its touches and hats are those of where that leaves them.
pub spec fn is_acted(frames: [Frame], angle: Int, travels: [Travel], couple: Couple) -> Bool {
  opaque

  if not (0 <= angle < frames.size and travels.size == 6) { return false }
  if not (every it in travels { angle < it.rods.size }) { return false }
  embrace = frames[angle].embrace
  last = if angle == 0 { Embrace {} } else { frames[angle - 1].embrace }

  // On a blank, a roller's axle is 48 mm from the shaft.
  lifts = travels.map(it => it.rods[angle].height - 48_000)
  is_driven_by(embrace.left, lifts[0], lifts[1], lifts[2])
    and is_driven_by(embrace.right, lifts[5], lifts[4], lifts[3])
    and comes_after(embrace, frames[angle].touches, last, couple)
}

// A rod isn't where it was in the frame before.
pub spec fn has_moved(drive: Drive, show: Performance, frame: Int) -> Bool {
  rods = show.travels[Int(drive)].rods
  1 <= frame < show.frames.size and rods[frame].height != rods[frame - 1].height
}

// The couple begin apart, and until a rod has moved, they don't move and nothing touches.
pub proof fn waits_for_a_rod(show: Performance, frame: Int) {
  require 0 <= frame < show.frames.size
  require every step in 1..=frame {
    every drive: Drive { not has_moved(drive, show, step) }
  }

  claim identical(show.frames[frame].embrace, Embrace {}) and show.frames[frame].touches.is_empty()
  claim every drive: Drive { show.rod(drive, frame).lift() == 0 }

  if frame > 0 { waits_for_a_rod(show, frame - 1) }
  prove is_acted(show.frames, frame, show.travels, show.couple)

  // No rod is lifted, so Otto is asked to stand at rest.
  no_lift_is_rest(show.frames[frame].embrace.left)

  // So is Pia.
  no_lift_is_rest(show.frames[frame].embrace.right)
  stays_at_rest(show.frames[frame].embrace, show.frames[frame].touches, show.couple)
}

pub fn perform(couple: Couple, carved: Shaft) -> Performance {
  claim never panics
  claim identical(result.couple, couple) and identical(result.carved, carved)

  // The shaft makes exactly one turn, unless a rod jams, which stops all of its cams together.
  claim result.is_complete() == result.travels.all(it => it.jam is none)
  claim result.travels.any(it => it.rods.size == result.frames.size)

  // In each frame, every rod rides its own cam, and all of them are turned to that frame's angle.
  claim every index in 0..6 {
    every angle in 0..result.frames.size {
      rides(result.travels[index].rods[angle], seat(carved.cams[index], angle))
    }
  }

  travels = carved.cams.map(wheel => travel(wheel))
  var length = full_turn + 1
  for each_travel in travels { length = min(length, each_travel.rods.size) }

  Performance { couple, carved, frames: act_out(couple, travels, length), travels }
}

fn act_out(couple: Couple, travels: [Travel], length: Int) -> List<Frame> {
  require 0 <= length <= full_turn + 1, travels.size == 6, travels.all(it => it.rods.size >= length)
  claim result.size == length and every frame in result { frame.embrace.give <= most_give }
  claim every angle in 0..length { is_acted(result, angle, travels, couple) }

  var frames = List<Frame>(), embrace = Embrace {}
  for angle in 0..length {
    invariant identical(embrace, if angle == 0 { Embrace {} } else { frames[angle - 1].embrace })
    invariant every earlier in 0..angle { is_acted(frames, earlier, travels, couple) }

    lifts = travels.map(it => it.rods[angle].lift())
    touches = embrace.advance(couple, pose_of(:left, lifts), pose_of(:right, lifts))
    frames.push(Frame { embrace, touches })
  }

  frames
}

pub fn Performance.last_frame(self) -> Int { @frames.size - 1 }
pub fn Performance.is_complete(self) -> Bool { @last_frame() == full_turn }
pub fn Performance.rod(self, drive: Drive, frame: Int) -> Rod { @travels[Int(drive)].rods[frame] }

pub fn Performance.pose(self, side: Side, frame: Int) -> Pose { @frames[frame].embrace.pose(side) }

// Traces a touch back to the wood that caused it.
import ./cam { Spoke }
import ./contact { Embrace, Touch }
import ./performance { Performance, has_moved, waits_for_a_rod }
import ./rod { is_wood_behind, keeps_its_wood }
import ./shaft { Drive, pose_of }

// One degree of one cam's outline.
pub data Cause { drive: Drive, spoke: Spoke }

// The rod that's to blame, and the frame in which it moved.
data Culprit { drive: Drive, frame: Int }

// Something has to touch in `frame`.
pub fn cause_of(touch: Touch, show: Performance, frame: Int) -> Cause {
  require 0 <= frame < show.frames.size, not show.frames[frame].touches.is_empty()
  claim never panics
  claim terminates
  claim is_to_blame(result, touch, show, frame)

  culprit = last_to_close(touch, show, frame) else last_to_move(show, frame)
  proof keeps_its_wood(show.carved.cams[Int(culprit.drive)], culprit.frame)
  cause = Cause { drive: culprit.drive, spoke: show.rod(culprit.drive, culprit.frame).spoke }
  prove if not is_closed_by_rods(touch, show, culprit.frame) {
    is_strongest(culprit.drive, touch, show, culprit.frame)
  }

  prove is_blamed_in(culprit.frame, cause, touch, show, frame)
  cause
}

pub spec fn is_to_blame(cause: Cause, touch: Touch, show: Performance, frame: Int) -> Bool {
  opaque

  any step in 1..=frame { is_blamed_in(step, cause, touch, show, frame) }
}

// The wood moved its rod in `step`, which is the latest frame in which rods closed the gap, if they
// ever did. So a rod that stood still is never blamed for what moving ones brought about.
spec fn is_blamed_in(step: Int, cause: Cause, touch: Touch, show: Performance, frame: Int) -> Bool {
  opaque

  since = if is_closed_by_rods(touch, show, step) { step } else { 0 }
  is_moving_wood(cause, show, step)
    and is_strongest(cause.drive, touch, show, step)
    and every later in (since + 1)..=frame { not is_closed_by_rods(touch, show, later) }
}

// The cam moved its rod in this frame, and this is the wood that its roller touched or flew off.
spec fn is_moving_wood(cause: Cause, show: Performance, frame: Int) -> Bool {
  index = Int(cause.drive)
  has_moved(cause.drive, show, frame)
    and is_wood_behind(cause.spoke, show.travels[index].rods, frame, show.carved.cams[index])
}

// If no rod's move closed the gap in this frame, the springs were still catching up with an earlier
// one, and the latest that closed it is blamed.
fn last_to_close(touch: Touch, show: Performance, frame: Int) -> Culprit? {
  require 0 <= frame < show.frames.size
  claim if result is some(culprit) {
    1 <= culprit.frame <= frame
      and has_moved(culprit.drive, show, culprit.frame)
      and is_closed_by_rods(touch, show, culprit.frame)
      and is_strongest(culprit.drive, touch, show, culprit.frame)
  }

  claim every later in ((result?.frame else 0) + 1)..=frame {
    not is_closed_by_rods(touch, show, later)
  }

  for step in reverse 1..=frame {
    drive = closer_in(touch, show, step) else continue
    return Culprit { drive, frame: step }
  }

  none
}

// Springs that are catching up could close a gap that no rod ever narrowed. It was a rod that set
// them going, so the last to move is blamed, or of several, the one that moved furthest.
fn last_to_move(show: Performance, frame: Int) -> Culprit {
  require 0 <= frame < show.frames.size, not show.frames[frame].touches.is_empty()
  claim never panics
  claim 1 <= result.frame <= frame and has_moved(result.drive, show, result.frame)

  for step in reverse 1..=frame {
    moving = moving_in(show, step)
    drive = moving.max_by(it => (show.rod(it, step).height - show.rod(it, step - 1).height).abs())
      else continue
    return Culprit { drive, frame: step }
  }

  proof waits_for_a_rod(show, frame)
  panic("nothing touches until a rod has moved")
}

// One rod's move closed a touch's gap in this frame, or all of their moves together did.
spec fn is_closed_by_rods(touch: Touch, show: Performance, frame: Int) -> Bool {
  opaque

  1 <= frame < show.frames.size
    and ((any drive: Drive { closes_alone(drive, touch, show, frame) })
      or gap_after(moving_in(show, frame), touch, show, frame) < gap_after([], touch, show, frame))
}

spec fn closes_alone(drive: Drive, touch: Touch, show: Performance, frame: Int) -> Bool {
  has_moved(drive, show, frame)
    and gap_after([drive], touch, show, frame) < gap_after([], touch, show, frame)
}

// No other rod's move closed the gap more than this one's.
spec fn is_strongest(drive: Drive, touch: Touch, show: Performance, frame: Int) -> Bool {
  opaque

  every other: Drive {
    if closes_alone(other, touch, show, frame) {
      gap_after([drive], touch, show, frame) <= gap_after([other], touch, show, frame)
    }
  }
}

fn closer_in(touch: Touch, show: Performance, frame: Int) -> Drive? {
  require 1 <= frame < show.frames.size
  claim (result is not none) == is_closed_by_rods(touch, show, frame)
  claim if result is some(drive) {
    has_moved(drive, show, frame) and is_strongest(drive, touch, show, frame)
  }

  closer_among(moving_in(show, frame), movers => gap_after(movers, touch, show, frame))
}

fn moving_in(show: Performance, frame: Int) -> List<Drive> {
  require 1 <= frame < show.frames.size
  claim every drive: Drive { result.has(drive) == has_moved(drive, show, frame) }

  Drive.all.filter(it => show.rod(it, frame).height != show.rod(it, frame - 1).height)
}

// The rod whose move closes a gap most. `gap` says how wide it ends up if only some of them move.
fn closer_among(moving: [Drive], gap: fn([Drive]) -> F64) -> Drive? {
  spec is_closed = gap(moving) < gap([]) or any drive in moving { gap([drive]) < gap([]) }
  claim (result is not none) == is_closed
  claim if result is some(drive) {
    moving.has(drive) and every other in moving {
      if gap([other]) < gap([]) { gap([drive]) <= gap([other]) }
    }
  }

  unmoved = gap([])
  strongest = try moving.min_by(drive => gap([drive]))
  if gap([strongest]) < unmoved { return strongest }

  // Rods can shift the springs together where none would alone. So they're held one after another,
  // the most missed first, until the gap no longer closes.
  var team = moving.list(), held: Drive? = none
  while gap(team) < unmoved {
    invariant every drive in team { moving.has(drive) }
    invariant match held {
      none => identical(team, moving.list())
      some(drive) => moving.has(drive) and gap(moving) < unmoved
    }

    decreases team.size

    held = team.max_by(drive => gap(team.filter(it => it != drive)))
    team.retain(it => it != held)
  }

  held
}

// How far apart a touch's two parts would be, if only `movers` had taken the step into a frame, and
// the springs had answered.
fn gap_after(movers: [Drive], touch: Touch, show: Performance, frame: Int) -> F64 {
  require 1 <= frame < show.frames.size
  claim never panics
  claim terminates

  lifts = Drive.all.map(
    drive => show.rod(drive, if movers.has(drive) { frame } else { frame - 1 }).lift()
  )
  give = show.frames[frame - 1].embrace.give
  var embrace = Embrace { left: pose_of(:left, lifts), right: pose_of(:right, lifts), give }
  _ = embrace.settle(show.couple)

  var least = F64.infinity()
  right_pieces = show.couple.right.pieces(:right, embrace.pose(:right))
  for left in show.couple.left.pieces(:left, embrace.pose(:left)) {
    for right in right_pieces {
      if left.part == touch.left and right.part == touch.right {
        least = min(least, left.shape.gap_to(right.shape).width)
      }
    }
  }

  least
}

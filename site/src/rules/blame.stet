// Traces a touch back to the wood that caused it.
import ./cam { Spoke }
import ./contact { Couple, Embrace, Touch }
import ./performance { Performance }
import ./shaft { Drive, pose_of }

// One degree of one cam's outline.
pub data Cause { drive: Drive, spoke: Spoke }

// If no rod moved the two parts together in this frame, the springs did. They gave because
// something else was pressed, or they were still catching up with an earlier step.
pub fn cause_of(touch: Touch, couple: Couple, show: Performance, frame: Int) -> Cause? {
  for step in reverse 1..=frame {
    if closer_of(touch, couple, show, step) is some(cause) { return cause }
    if show.frames[step].embrace.give <= show.frames[step - 1].embrace.give { continue }
    for pressed in show.frames[step].touches + show.frames[step - 1].touches {
      if closer_of(pressed, couple, show, step) is some(cause) { return cause }
    }
  }

  none
}

// Replays the step into `frame` with one rod moving at a time, and blames the rod that brought the
// two parts closest.
fn closer_of(touch: Touch, couple: Couple, show: Performance, frame: Int) -> Cause? {
  var closest = gap_after(none, touch, couple, show, frame)
  var cause: Cause? = none
  for drive in Drive.all {
    gap = gap_after(drive, touch, couple, show, frame)
    if gap < closest {
      closest = gap
      cause = Cause { drive, spoke: show.rod(drive, frame).spoke }
    }
  }

  cause
}

// How far apart a touch's two parts would be, if only `mover` had taken the step into a frame.
fn gap_after(mover: Drive?, touch: Touch, couple: Couple, show: Performance, frame: Int) -> F64 {
  lifts =
    Drive.all.map(drive => show.rod(drive, if mover == drive { frame } else { frame - 1 }).lift())
  give = show.frames[frame - 1].embrace.give
  embrace = Embrace { left: pose_of(:left, lifts), right: pose_of(:right, lifts), give }

  var least = F64.infinity()
  right_pieces = couple.right.pieces(:right, embrace.pose(:right))
  for left in couple.left.pieces(:left, embrace.pose(:left)) {
    for right in right_pieces {
      if left.part == touch.left and right.part == touch.right {
        least = min(least, left.shape.gap_to(right.shape).width)
      }
    }
  }

  least
}

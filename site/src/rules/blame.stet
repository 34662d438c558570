// Traces a touch back to the wood that caused it.
import ./cam { Spoke }
import ./contact { Embrace, Touch }
import ./performance { Performance }
import ./shaft { Drive, pose_of }

// One degree of one cam's outline.
pub data Cause { drive: Drive, spoke: Spoke }

// If no rod's move closed the gap in this frame, the springs were still catching up with an earlier
// one, and the latest that closed it is blamed.
pub fn cause_of(touch: Touch, show: Performance, frame: Int) -> Cause? {
  for step in reverse 1..=frame {
    moving = Drive.all.filter(it => show.rod(it, step).height != show.rod(it, step - 1).height)
    drive = closer_among(moving, movers => gap_after(movers, touch, show, step)) else continue
    return Cause { drive, spoke: show.rod(drive, step).spoke }
  }

  none
}

// The rod whose move closes a gap most. `gap` says how wide it ends up if only some of them move.
fn closer_among(moving: [Drive], gap: fn([Drive]) -> F64) -> Drive? {
  unmoved = gap([])
  strongest = try moving.min_by(drive => gap([drive]))
  if gap([strongest]) < unmoved { return strongest }

  // Rods can shift the springs together where none would alone. So they're held one after another,
  // the most missed first, until the gap no longer closes.
  var team = moving.list(), held: Drive? = none
  while gap(team) < unmoved {
    held = team.max_by(drive => gap(team.filter(it => it != drive)))
    team.retain(it => it != held)
  }

  held
}

// How far apart a touch's two parts would be, if only `movers` had taken the step into a frame, and
// the springs had answered.
fn gap_after(movers: [Drive], touch: Touch, show: Performance, frame: Int) -> F64 {
  lifts = Drive.all.map(
    drive => show.rod(drive, if movers.has(drive) { frame } else { frame - 1 }).lift()
  )
  give = show.frames[frame - 1].embrace.give
  var embrace = Embrace { left: pose_of(:left, lifts), right: pose_of(:right, lifts), give }
  _ = embrace.settle(show.couple)

  var least = F64.infinity()
  right_pieces = show.couple.right.pieces(:right, embrace.pose(:right))
  for left in show.couple.left.pieces(:left, embrace.pose(:left)) {
    for right in right_pieces {
      if left.part == touch.left and right.part == touch.right {
        least = min(least, left.shape.gap_to(right.shape).width)
      }
    }
  }

  least
}

// What the Move tool does to a cam.
import ./cam { Cam, Radius, Spoke, full_turn, rest_radius }
import ./lobes { FreeSpoke, Lobe, first_free, last_free }

pub type Obstacle = plate | next_lobe

// The cam after a move, and where the lobe now is. There's an obstacle if it fell short.
pub data Moved { wheel: Cam, lobe: Lobe, obstacle: Obstacle? }

// How many degrees something can go, and what's there. Earlier is negative.
data Limit { degrees: Int, obstacle: Obstacle }

// Slides a lobe, and any that touch it, as far as they can go toward `wanted` degrees later.
pub fn slide(wheel: Cam, lobe: Lobe, wanted: Int) -> Moved {
  (first, last) = (first_touching(wheel, lobe.start), last_touching(wheel, lobe.end))
  (degrees, obstacle) = within(wanted, limit_before(wheel, first), limit_after(wheel, last))
  var slid = copy wheel
  for spoke in 0..full_turn {
    if first <= spoke - degrees <= last {
      slid.cut(spoke, wheel.radii[spoke - degrees])
    } else if first <= spoke <= last {
      slid.cut(spoke, rest_radius)
    }
  }

  Moved {
    wheel: slid,
    lobe: Lobe { start: lobe.start + degrees, end: lobe.end + degrees },
    obstacle,
  }
}

fn within(wanted: Int, earliest: Limit, latest: Limit) -> (Int, Obstacle?) {
  if wanted < earliest.degrees { return (earliest.degrees, earliest.obstacle) }
  if wanted > latest.degrees { return (latest.degrees, latest.obstacle) }
  (wanted, none)
}

// These two go from a lobe's end to the far end of the lobes that touch it.
fn first_touching(wheel: Cam, start: FreeSpoke) -> FreeSpoke {
  var first = start
  while wheel.radii[first - 1] != rest_radius { first -= 1 }

  first
}

fn last_touching(wheel: Cam, end: FreeSpoke) -> FreeSpoke {
  var last = end
  while wheel.radii[last + 1] != rest_radius { last += 1 }

  last
}

// An end can go right up to the plate, but stays a degree clear of a lobe. If it touches one
// already, it can't go that way at all.
fn limit_before(wheel: Cam, start: FreeSpoke) -> Limit {
  for spoke in reverse first_free..start {
    if wheel.radii[spoke] != rest_radius {
      return Limit { degrees: min(0, spoke + 2 - start), obstacle: :next_lobe }
    }
  }

  Limit { degrees: first_free - start, obstacle: :plate }
}

fn limit_after(wheel: Cam, end: FreeSpoke) -> Limit {
  for spoke in (end + 1)..=last_free {
    if wheel.radii[spoke] != rest_radius {
      return Limit { degrees: max(0, spoke - 2 - end), obstacle: :next_lobe }
    }
  }

  Limit { degrees: last_free - end, obstacle: :plate }
}

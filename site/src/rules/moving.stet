// What the Move tool does to a cam.
import ./cam { Cam, Radius, Spoke, full_turn, rest_radius }
import ./lobes { FreeSpoke, Lobe, crest_of, first_free, last_free, relief }

// A lobe is held by its body, or by the handle at one end.
pub type Grip = body | start | end

pub type Obstacle = plate | next_lobe | other_end

// The cam after a move, and where the lobe now is. There's an obstacle if it fell short.
pub data Moved { wheel: Cam, lobe: Lobe, obstacle: Obstacle? }

// How many degrees something can go, and what's there. Earlier is negative.
data Limit { degrees: Int, obstacle: Obstacle }

// Moves what's held as far as it can go toward `wanted` degrees later.
pub fn move(wheel: Cam, lobe: Lobe, grip: Grip, wanted: Int) -> Moved {
  match grip {
    :body => slide(wheel, lobe, wanted)
    :start => move_start(wheel, lobe, wanted)
    :end => move_end(wheel, lobe, wanted)
  }
}

pub fn without(wheel: Cam, lobe: Lobe) -> Cam {
  var planed = copy wheel
  for spoke in lobe.start..=lobe.end { planed.cut(spoke, rest_radius) }

  planed
}

// Any lobes that touch this one go with it.
fn slide(wheel: Cam, lobe: Lobe, wanted: Int) -> Moved {
  (first, last) = (first_touching(wheel, lobe.start), last_touching(wheel, lobe.end))
  (degrees, obstacle) = within(wanted, limit_before(wheel, first), limit_after(wheel, last))
  var slid = copy wheel
  for spoke in 0..full_turn {
    if first <= spoke - degrees <= last {
      slid.cut(spoke, wheel.radii[spoke - degrees])
    } else if first <= spoke <= last {
      slid.cut(spoke, rest_radius)
    }
  }

  Moved {
    wheel: slid,
    lobe: Lobe { start: lobe.start + degrees, end: lobe.end + degrees },
    obstacle,
  }
}

fn move_start(wheel: Cam, lobe: Lobe, wanted: Int) -> Moved {
  latest = Limit { degrees: lobe.end - lobe.start, obstacle: :other_end }
  (degrees, obstacle) = within(wanted, limit_before(wheel, lobe.start), latest)
  fitted = Lobe { start: lobe.start + degrees, end: lobe.end }
  Moved { wheel: refitted(wheel, lobe, fitted), lobe: fitted, obstacle }
}

fn move_end(wheel: Cam, lobe: Lobe, wanted: Int) -> Moved {
  earliest = Limit { degrees: lobe.start - lobe.end, obstacle: :other_end }
  (degrees, obstacle) = within(wanted, earliest, limit_after(wheel, lobe.end))
  fitted = Lobe { start: lobe.start, end: lobe.end + degrees }
  Moved { wheel: refitted(wheel, lobe, fitted), lobe: fitted, obstacle }
}

// Slides each side of a lobe to its end of `fitted`.
fn refitted(wheel: Cam, lobe: Lobe, fitted: Lobe) -> Cam {
  crest = crest_of(wheel, lobe)
  var refit = without(wheel, lobe)
  for spoke in fitted.start..=fitted.end {
    // Each side goes on level past the crest, which fills any gap between the two.
    early = wheel.radii[min(crest, lobe.start + (spoke - fitted.start))]
    late = wheel.radii[max(crest, lobe.end - (fitted.end - spoke))]
    refit.cut(spoke, if relief(early) <= relief(late) { early } else { late })
  }

  refit
}

fn within(wanted: Int, earliest: Limit, latest: Limit) -> (Int, Obstacle?) {
  if wanted < earliest.degrees { return (earliest.degrees, earliest.obstacle) }
  if wanted > latest.degrees { return (latest.degrees, latest.obstacle) }
  (wanted, none)
}

// These two go from a lobe's end to the far end of the lobes that touch it.
fn first_touching(wheel: Cam, start: FreeSpoke) -> FreeSpoke {
  var first = start
  while wheel.radii[first - 1] != rest_radius { first -= 1 }

  first
}

fn last_touching(wheel: Cam, end: FreeSpoke) -> FreeSpoke {
  var last = end
  while wheel.radii[last + 1] != rest_radius { last += 1 }

  last
}

// An end can go right up to the plate, but stays a degree clear of a lobe. If it touches one
// already, it can't go that way at all.
fn limit_before(wheel: Cam, start: FreeSpoke) -> Limit {
  for spoke in reverse first_free..start {
    if wheel.radii[spoke] != rest_radius {
      return Limit { degrees: min(0, spoke + 2 - start), obstacle: :next_lobe }
    }
  }

  Limit { degrees: first_free - start, obstacle: :plate }
}

fn limit_after(wheel: Cam, end: FreeSpoke) -> Limit {
  for spoke in (end + 1)..=last_free {
    if wheel.radii[spoke] != rest_radius {
      return Limit { degrees: max(0, spoke - 2 - end), obstacle: :next_lobe }
    }
  }

  Limit { degrees: last_free - end, obstacle: :plate }
}

// What the Move tool does to a cam.
import ./cam { Cam, Radius, Spoke, full_turn, is_gentle, rest_radius }
import ./lobes { FreeSpoke, Lobe, crest_of, first_free, is_lobe, last_free, relief }

// A lobe is held by its body, or by the handle at one end.
pub type Grip = body | start | end

// The last three stop only a change of height.
pub type Obstacle = plate | next_lobe | other_end | max_radius | min_radius | rest_radius

// The cam after a move, and where the lobe now is. There's an obstacle if it fell short.
pub data Moved { wheel: Cam, lobe: Lobe, obstacle: Obstacle? }

// How many degrees something can go, and what's there. Earlier is negative.
pub data Limit { degrees: Int, obstacle: Obstacle }

// Moves what's held as far as it can go toward `wanted` degrees later.
pub fn move(wheel: Cam, lobe: Lobe, grip: Grip, wanted: Int) -> Moved {
  spec first = if grip == :body { first_touching(wheel, lobe.start) } else { lobe.start }
  spec last = if grip == :body { last_touching(wheel, lobe.end) } else { lobe.end }

  require is_lobe(wheel, lobe.start, lobe.end)
  claim never panics

  // It goes the whole way, unless it's right up against the obstacle that it names.
  claim has_gone(result, lobe, grip, wanted)
  claim if result.obstacle is some(obstacle) {
    is_up_against(
      obstacle,
      wheel,
      first + result.lobe.start - lobe.start,
      last + result.lobe.end - lobe.end,
      wanted,
    )
  }

  // Whichever end advances has 40 mm wood in front of it still.
  claim if result.lobe.start < lobe.start {
    result.wheel.radii[first + result.lobe.start - lobe.start - 1] == rest_radius
  }

  claim if result.lobe.end > lobe.end {
    result.wheel.radii[last + result.lobe.end - lobe.end + 1] == rest_radius
  }

  // It leaves 40 mm behind, and the rest of the cam as it was.
  claim every spoke in 0..full_turn {
    first + result.lobe.start - lobe.start <= spoke <= last + result.lobe.end - lobe.end
      or result.wheel.radii[spoke]
        == if first <= spoke <= last { rest_radius } else { wheel.radii[spoke] }
  }

  // It's still a lobe of its own, and so is every other. Only a handle changes an outline.
  claim is_lobe(result.wheel, result.lobe.start, result.lobe.end)
  claim if grip == :body {
    is_slid(result.wheel, wheel, lobe, result.lobe.start - lobe.start)
  }

  claim if grip != :body { has_slid_sides(result, wheel, lobe) }
  claim every other: Lobe {
    if is_lobe(wheel, other.start, other.end) and other != lobe {
      is_carried = grip == :body and are_joined(wheel, lobe.start, other.start)
      is_slid(
        result.wheel,
        wheel,
        other,
        if is_carried { result.lobe.start - lobe.start } else { 0 },
      )
    }
  }

  // Move never makes a cliff, and `travel` claims that a gentle cam never jams.
  claim if is_gentle(wheel) { is_gentle(result.wheel) }

  match grip {
    :body => slide(wheel, lobe, wanted)
    :start => move_start(wheel, lobe, wanted)
    :end => move_end(wheel, lobe, wanted)
  }
}

spec fn has_gone(moved: Moved, lobe: Lobe, grip: Grip, wanted: Int) -> Bool {
  (early, late) = (moved.lobe.start - lobe.start, moved.lobe.end - lobe.end)
  gone = if grip == :end { late } else { early }
  min(0, wanted) <= gone <= max(0, wanted)
    and (gone == wanted) == (moved.obstacle is none)
    and match grip {
      :body => early == late
      :start => late == 0
      :end => early == 0
    }
}

// The wood that now runs from `first` to `last` can't go another degree the way that it was going.
pub spec fn is_up_against(
  obstacle: Obstacle,
  wheel: Cam,
  first: Int,
  last: Int,
  wanted: Int,
) -> Bool {
  (lead, step) = if wanted < 0 { (first, -1) } else { (last, 1) }
  match obstacle {
    :plate => lead == if wanted < 0 { 11 } else { 349 }
    :next_lobe => 11 <= lead <= 349
      and (wheel.radii[lead + step] != rest_radius or wheel.radii[lead + 2 * step] != rest_radius)
    :other_end => first == last
    :max_radius | :min_radius | :rest_radius => false
  }
}

// The lobe is on `after` too, so many degrees later, with the same outline.
pub spec fn is_slid(after: Cam, before: Cam, lobe: Lobe, degrees: Int) -> Bool {
  is_lobe(after, lobe.start + degrees, lobe.end + degrees)
    and every spoke in lobe.start..=lobe.end { after.radii[spoke + degrees] == before.radii[spoke] }
}

// Each side has gone with its end. A gap between them is level with the crest, and where they
// overlap, the wood is whichever was nearer 40 mm.
spec fn has_slid_sides(moved: Moved, before: Cam, lobe: Lobe) -> Bool {
  crest = crest_of(before, lobe)
  every spoke in moved.lobe.start..=moved.lobe.end {
    (early, late) = (spoke - moved.lobe.start + lobe.start, spoke - moved.lobe.end + lobe.end)
    moved.wheel.radii[spoke] == match (early <= crest, late >= crest) {
      (true, false) => before.radii[early]
      (false, true) => before.radii[late]
      (false, false) => before.radii[crest]
      (true, true) => if before.radii[crest] > rest_radius {
        min(before.radii[early], before.radii[late])
      } else {
        max(before.radii[early], before.radii[late])
      }
    }
  }
}

// No 40 mm wood lies from one to the other.
spec fn are_joined(wheel: Cam, one: Spoke, other: Spoke) -> Bool {
  every spoke in min(one, other)..=max(one, other) { wheel.radii[spoke] != rest_radius }
}

pub proof fn slides_back(wheel: Cam, lobe: Lobe, wanted: Int) {
  spec moved = move(wheel, lobe, :body, wanted)

  require is_lobe(wheel, lobe.start, lobe.end)

  claim move(moved.wheel, moved.lobe, :body, lobe.start - moved.lobe.start).wheel == wheel
}

pub fn without(wheel: Cam, lobe: Lobe) -> Cam {
  require is_lobe(wheel, lobe.start, lobe.end)
  claim every spoke in 0..full_turn {
    result.radii[spoke]
      == if lobe.start <= spoke <= lobe.end { rest_radius } else { wheel.radii[spoke] }
  }

  claim every other: Lobe {
    if is_lobe(wheel, other.start, other.end) and other != lobe { is_slid(result, wheel, other, 0) }
  }

  claim if is_gentle(wheel) { is_gentle(result) }

  var planed = copy wheel
  for spoke in lobe.start..=lobe.end { planed.cut(spoke, rest_radius) }

  planed
}

// Any lobes that touch this one go with it.
fn slide(wheel: Cam, lobe: Lobe, wanted: Int) -> Moved {
  (first, last) = (first_touching(wheel, lobe.start), last_touching(wheel, lobe.end))
  (degrees, obstacle) = within(wanted, limit_before(wheel, first), limit_after(wheel, last))
  prove has_room_to_slide(wheel, first, last, degrees)
  Moved {
    wheel: shifted(wheel, first, last, degrees),
    lobe: Lobe { start: lobe.start + degrees, end: lobe.end + degrees },
    obstacle,
  }
}

// There's only 40 mm wood on each side, as far as a degree beyond where the run is going.
spec fn has_room_to_slide(wheel: Cam, first: Int, last: Int, degrees: Int) -> Bool {
  every spoke in (first + min(0, degrees) - 1)..=(last + max(0, degrees) + 1) {
    first <= spoke <= last or wheel.radii[spoke] == rest_radius
  }
}

fn shifted(wheel: Cam, first: FreeSpoke, last: FreeSpoke, degrees: Int) -> Cam {
  require first <= last, first_free - first <= degrees <= last_free - last
  claim every spoke in 0..full_turn {
    result.radii[spoke]
      == if first <= spoke - degrees <= last {
        wheel.radii[spoke - degrees]
      } else if first <= spoke <= last {
        rest_radius
      } else {
        wheel.radii[spoke]
      }
  }

  claim if is_gentle(wheel) and has_room_to_slide(wheel, first, last, degrees) { is_gentle(result) }
  claim if has_room_to_slide(wheel, first, last, degrees) {
    every other: Lobe {
      if is_lobe(wheel, other.start, other.end) {
        is_slid(result, wheel, other, if first <= other.start <= last { degrees } else { 0 })
      }
    }
  }

  var slid = copy wheel
  for spoke in first..=last { slid.cut(spoke, rest_radius) }
  for spoke in first..=last { slid.cut(spoke + degrees, wheel.radii[spoke]) }

  slid
}

fn move_start(wheel: Cam, lobe: Lobe, wanted: Int) -> Moved {
  latest = Limit { degrees: lobe.end - lobe.start, obstacle: :other_end }
  (degrees, obstacle) = within(wanted, limit_before(wheel, lobe.start), latest)
  fitted = Lobe { start: lobe.start + degrees, end: lobe.end }
  prove fits(wheel, lobe, fitted)
  Moved { wheel: refitted(wheel, lobe, fitted), lobe: fitted, obstacle }
}

fn move_end(wheel: Cam, lobe: Lobe, wanted: Int) -> Moved {
  earliest = Limit { degrees: lobe.start - lobe.end, obstacle: :other_end }
  (degrees, obstacle) = within(wanted, earliest, limit_after(wheel, lobe.end))
  fitted = Lobe { start: lobe.start, end: lobe.end + degrees }
  prove fits(wheel, lobe, fitted)
  Moved { wheel: refitted(wheel, lobe, fitted), lobe: fitted, obstacle }
}

// An end that goes outward has only 40 mm wood in its way, and a degree of it to spare.
spec fn fits(wheel: Cam, lobe: Lobe, fitted: Lobe) -> Bool {
  (fitted.start == lobe.start or fitted.end == lobe.end)
    and (fitted.start >= lobe.start
      or every spoke in (fitted.start - 1)..lobe.start { wheel.radii[spoke] == rest_radius })
    and (fitted.end <= lobe.end
      or every spoke in (lobe.end + 1)..=(fitted.end + 1) { wheel.radii[spoke] == rest_radius })
}

// Slides each side of a lobe to its end of `fitted`.
fn refitted(wheel: Cam, lobe: Lobe, fitted: Lobe) -> Cam {
  require is_lobe(wheel, lobe.start, lobe.end)
  claim every spoke in 0..full_turn {
    result.radii[spoke]
      == if fitted.start <= spoke <= fitted.end {
        refitted_at(spoke, wheel, lobe, crest_of(wheel, lobe), fitted)
      } else if lobe.start <= spoke <= lobe.end {
        rest_radius
      } else {
        wheel.radii[spoke]
      }
  }

  claim if is_gentle(wheel) and fits(wheel, lobe, fitted) { is_gentle(result) }
  claim if fits(wheel, lobe, fitted) {
    every other: Lobe {
      if is_lobe(wheel, other.start, other.end) and other != lobe {
        is_slid(result, wheel, other, 0)
      }
    }
  }

  crest = crest_of(wheel, lobe)
  var refit = without(wheel, lobe)
  for spoke in fitted.start..=fitted.end {
    refit.cut(spoke, refitted_at(spoke, wheel, lobe, crest, fitted))
  }

  prove every spoke in fitted.start..=fitted.end {
    (refit.radii[spoke] > rest_radius) == (wheel.radii[lobe.start] > rest_radius)
      and refit.radii[spoke] != rest_radius
  }

  prove every other: Lobe {
    if is_lobe(wheel, other.start, other.end) and other != lobe {
      other.end < lobe.start or other.start > lobe.end
    }
  }

  prove every other: Lobe {
    if fits(wheel, lobe, fitted) and is_lobe(wheel, other.start, other.end) and other != lobe {
      other.end < fitted.start or other.start > fitted.end
    }
  }

  refit
}

// Each side goes on level past the crest, which fills any gap between the two.
fn refitted_at(spoke: Spoke, wheel: Cam, lobe: Lobe, crest: Spoke, fitted: Lobe) -> Radius {
  require fitted.start <= spoke <= fitted.end

  early = wheel.radii[min(crest, lobe.start + (spoke - fitted.start))]
  late = wheel.radii[max(crest, lobe.end - (fitted.end - spoke))]
  if relief(early) <= relief(late) { early } else { late }
}

fn within(wanted: Int, earliest: Limit, latest: Limit) -> (Int, Obstacle?) {
  if wanted < earliest.degrees { return (earliest.degrees, earliest.obstacle) }
  if wanted > latest.degrees { return (latest.degrees, latest.obstacle) }
  (wanted, none)
}

// These two go from a lobe's end to the far end of the lobes that touch it.
fn first_touching(wheel: Cam, start: FreeSpoke) -> FreeSpoke {
  claim result <= start and wheel.radii[result - 1] == rest_radius
  claim every spoke in result..start { wheel.radii[spoke] != rest_radius }

  var first = start
  while wheel.radii[first - 1] != rest_radius { first -= 1 }

  first
}

fn last_touching(wheel: Cam, end: FreeSpoke) -> FreeSpoke {
  claim result >= end and wheel.radii[result + 1] == rest_radius
  claim every spoke in (end + 1)..=result { wheel.radii[spoke] != rest_radius }

  var last = end
  while wheel.radii[last + 1] != rest_radius { last += 1 }

  last
}

// An end can go right up to the plate, but stays a degree clear of a lobe. If it touches one
// already, it can't go that way at all.
pub fn limit_before(wheel: Cam, start: FreeSpoke) -> Limit {
  claim first_free - start <= result.degrees <= 0 and result.obstacle != :other_end
  claim is_up_against(result.obstacle, wheel, start + result.degrees, start, -1)
  claim if result.degrees < 0 {
    every spoke in (start + result.degrees - 1)..start { wheel.radii[spoke] == rest_radius }
  }

  for spoke in reverse first_free..start {
    if wheel.radii[spoke] != rest_radius {
      return Limit { degrees: min(0, spoke + 2 - start), obstacle: :next_lobe }
    }
  }

  Limit { degrees: first_free - start, obstacle: :plate }
}

pub fn limit_after(wheel: Cam, end: FreeSpoke) -> Limit {
  claim 0 <= result.degrees <= last_free - end and result.obstacle != :other_end
  claim is_up_against(result.obstacle, wheel, end, end + result.degrees, 1)
  claim if result.degrees > 0 {
    every spoke in (end + 1)..=(end + result.degrees + 1) { wheel.radii[spoke] == rest_radius }
  }

  for spoke in (end + 1)..=last_free {
    if wheel.radii[spoke] != rest_radius {
      return Limit { degrees: max(0, spoke - 2 - end), obstacle: :next_lobe }
    }
  }

  Limit { degrees: last_free - end, obstacle: :plate }
}

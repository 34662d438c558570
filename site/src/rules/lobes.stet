// The lobes of a cam. They're read from its outline, so it doesn't matter how they were carved.
import ./cam { Cam, Radius, full_turn, plate_reach, rest_radius }

// The plate leaves these degrees free.
pub const first_free = plate_reach + 1
pub const last_free = full_turn - plate_reach - 1

pub type FreeSpoke = Int where first_free <= it <= last_free

// An unbroken run of degrees whose wood is all over 40 mm, or all under it. `start` and `end` are
// its first and last.
pub data Lobe { start: FreeSpoke, end: FreeSpoke } where start <= end

pub fn is_lobe(wheel: Cam, start: Int, end: Int) -> Bool {
  if not (first_free <= start <= end <= last_free) { return false }
  (before, after) = (wheel.radii[start - 1], wheel.radii[end + 1])
  ((every spoke in start..=end { wheel.radii[spoke] > rest_radius })
      and before <= rest_radius
      and after <= rest_radius)
    or ((every spoke in start..=end { wheel.radii[spoke] < rest_radius })
      and before >= rest_radius
      and after >= rest_radius)
}

type Level = under | rest | over

fn level_of(radius: Radius) -> Level {
  if radius < rest_radius { :under } else if radius > rest_radius { :over } else { :rest }
}

// A cam's lobes, from the earliest to the latest.
pub fn lobes_of(wheel: Cam) -> List<Lobe> {
  claim every lobe: Lobe { result.has(lobe) == is_lobe(wheel, lobe.start, lobe.end) }
  claim every later in 0..result.size {
    every earlier in 0..later { result[earlier].end < result[later].start }
  }

  var lobes = List<Lobe>(), start: FreeSpoke = first_free
  for spoke in first_free..=last_free {
    invariant if wheel.radii[spoke - 1] != rest_radius {
      start < spoke
        and level_of(wheel.radii[start - 1]) != level_of(wheel.radii[start])
        and every it in start..spoke { level_of(wheel.radii[it]) == level_of(wheel.radii[start]) }
    }

    invariant every lobe in lobes { lobe.end < spoke and is_lobe(wheel, lobe.start, lobe.end) }
    invariant every lobe: Lobe {
      if lobe.end < spoke and is_lobe(wheel, lobe.start, lobe.end) { lobes.has(lobe) }
    }

    level = level_of(wheel.radii[spoke])
    if level != level_of(wheel.radii[spoke - 1]) { start = spoke }
    if level != :rest and level != level_of(wheel.radii[spoke + 1]) {
      lobes.push(Lobe { start, end: spoke })
    }
  }

  lobes
}

// The lobe that a degree belongs to.
pub fn lobe_at(wheel: Cam, spoke: FreeSpoke) -> Lobe {
  require wheel.radii[spoke] != rest_radius
  claim is_lobe(wheel, result.start, result.end) and result.start <= spoke <= result.end

  level = level_of(wheel.radii[spoke])
  var start = spoke, end = spoke
  while level_of(wheel.radii[start - 1]) == level { start -= 1 }
  while level_of(wheel.radii[end + 1]) == level { end += 1 }

  Lobe { start, end }
}

// The first of a lobe's degrees that's furthest from 40 mm.
pub fn crest_of(wheel: Cam, lobe: Lobe) -> FreeSpoke {
  claim lobe.start <= result <= lobe.end
  claim every spoke in lobe.start..result {
    relief(wheel.radii[spoke]) < relief(wheel.radii[result])
  }

  claim every spoke in result..=lobe.end {
    relief(wheel.radii[spoke]) <= relief(wheel.radii[result])
  }

  var crest = lobe.start
  for spoke in lobe.start..=lobe.end {
    if relief(wheel.radii[spoke]) > relief(wheel.radii[crest]) { crest = spoke }
  }

  crest
}

// How far wood is from 40 mm, either way.
pub fn relief(radius: Radius) -> Int { (radius - rest_radius).abs() }

// This is never measured across the plate.
pub fn Lobe.distance_to(self, angle: Int) -> Int { max(0, max(@start - angle, angle - @end)) }

// Of two that are as near, it's the earlier.
pub fn nearest_lobe(wheel: Cam, angle: Int) -> Lobe? {
  claim if result is some(found) { is_lobe(wheel, found.start, found.end) }
  claim every other: Lobe {
    if is_lobe(wheel, other.start, other.end) {
      result is some(found)
        and (found.distance_to(angle), found.start) <= (other.distance_to(angle), other.start)
    }
  }

  lobes_of(wheel).min_by(it => it.distance_to(angle))
}

// The lobes of a cam. They're read from its outline, so it doesn't matter how they were carved.
import ./cam { Cam, Radius, full_turn, plate_reach, rest_radius }

// The plate leaves these degrees free.
pub const first_free = plate_reach + 1
pub const last_free = full_turn - plate_reach - 1

pub type FreeSpoke = Int where first_free <= it <= last_free

// An unbroken run of degrees whose wood is all over 40 mm, or all under it. `start` and `end` are
// its first and last.
pub data Lobe { start: FreeSpoke, end: FreeSpoke } where start <= end

pub type Level = under | rest | over

pub fn level_of(radius: Radius) -> Level {
  if radius < rest_radius { :under } else if radius > rest_radius { :over } else { :rest }
}

// A cam's lobes, from the earliest to the latest.
pub fn lobes_of(wheel: Cam) -> List<Lobe> {
  var lobes = List<Lobe>(), start: FreeSpoke = first_free
  for spoke in first_free..=last_free {
    level = level_of(wheel.radii[spoke])
    if level != level_of(wheel.radii[spoke - 1]) { start = spoke }
    if level != :rest and level != level_of(wheel.radii[spoke + 1]) {
      lobes.push(Lobe { start, end: spoke })
    }
  }

  lobes
}

// The first of a lobe's degrees that's furthest from 40 mm.
pub fn crest_of(wheel: Cam, lobe: Lobe) -> FreeSpoke {
  var crest = lobe.start
  for spoke in lobe.start..=lobe.end {
    if relief(wheel.radii[spoke]) > relief(wheel.radii[crest]) { crest = spoke }
  }

  crest
}

// How far wood is from 40 mm, either way.
pub fn relief(radius: Radius) -> Int { (radius - rest_radius).abs() }

// This is never measured across the plate.
pub fn Lobe.distance_to(self, angle: Int) -> Int { max(0, max(@start - angle, angle - @end)) }

// Of two that are as near, it's the earlier.
pub fn nearest_lobe(wheel: Cam, angle: Int) -> Lobe? {
  lobes_of(wheel).min_by(it => it.distance_to(angle))
}

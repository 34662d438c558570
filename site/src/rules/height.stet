// What entering a Height does to a cam. A lobe grows as its wood goes away from 40 mm, up or down,
// and its growth is negative as it comes back.
import ./cam { Cam, Radius, Spoke, full_turn, is_gentle, max_radius, min_radius, mm, rest_radius }
import ./carving { ramp_slope }
import ./lobes { FreeSpoke, Lobe, crest_of, is_lobe, lobe_at, relief }
import ./moving { Limit, Moved, Obstacle, is_slid, is_up_against, limit_after, limit_before }

// No entry brings a crest nearer to 40 mm than this.
const least_relief = mm / 10

// The distance from the shaft to a lobe's crest.
pub fn height_of(wheel: Cam, lobe: Lobe) -> Radius { wheel.radii[crest_of(wheel, lobe)] }

// Takes the crest as far as it can go toward `wanted`. If the lobe parts, the result has the part
// with the crest.
pub fn with_height(wheel: Cam, lobe: Lobe, wanted: Size) -> Moved {
  spec crest = crest_of(wheel, lobe)
  spec was = wheel.radii[crest]

  require is_lobe(wheel, lobe.start, lobe.end)
  claim never panics

  // The crest stays at its degree, and on its side of 40 mm.
  claim is_lobe(result.wheel, result.lobe.start, result.lobe.end)
  claim crest_of(result.wheel, result.lobe) == crest
  claim if was > rest_radius { result.wheel.radii[crest] >= min(was, 40_100) }
  claim if was < rest_radius { result.wheel.radii[crest] <= max(was, 39_900) }

  // It goes the whole way, unless it's right up against the obstacle that it names.
  claim min(was, wanted) <= result.wheel.radii[crest] <= max(was, wanted)
  claim (result.wheel.radii[crest] == wanted) == (result.obstacle is none)
  claim if result.obstacle is some(obstacle) {
    is_stopped_by(obstacle, result, wheel, lobe, wanted)
  }

  // Wood that's in the lobe both before and after has all gone as far as the crest.
  claim every spoke in max(lobe.start, result.lobe.start)..=min(lobe.end, result.lobe.end) {
    result.wheel.radii[spoke] - wheel.radii[spoke] == result.wheel.radii[crest] - was
  }

  claim has_risen(result.wheel, wheel, lobe, result.wheel.radii[crest] - was)

  // An end that spreads has 40 mm wood in front of it still, and every other lobe is as it was.
  claim if result.lobe.start < lobe.start {
    result.wheel.radii[result.lobe.start - 1] == rest_radius
  }

  claim if result.lobe.end > lobe.end { result.wheel.radii[result.lobe.end + 1] == rest_radius }
  claim every other: Lobe {
    if is_lobe(wheel, other.start, other.end) and other != lobe {
      is_slid(result.wheel, wheel, other, 0)
    }
  }

  // It never makes a cliff, and `travel` claims that a gentle cam never jams.
  claim if is_gentle(wheel) { is_gentle(result.wheel) }

  height = height_of(wheel, lobe)
  wanted_growth = if height > rest_radius { wanted - height } else { height - wanted }
  bound = if wanted_growth > 0 { most_growth(wheel, lobe, height) } else { least_growth(height) }
  is_stopped = wanted_growth.abs() > bound.growth.abs()
  after = grown(wheel, lobe, if is_stopped { bound.growth } else { wanted_growth })
  Moved {
    wheel: after,
    lobe: lobe_at(after, crest_of(wheel, lobe)),
    obstacle: if is_stopped { bound.obstacle } else { none },
  }
}

// The lobe's wood has gone up by `rise`, or down if that's negative, but not past 40 mm. If that's
// away from 40 mm, each end runs on to it by 0.45 mm a degree. No other wood has changed.
spec fn has_risen(after: Cam, before: Cam, lobe: Lobe, rise: Int) -> Bool {
  is_over = before.radii[lobe.start] > rest_radius
  every spoke in 0..full_turn {
    (end, degrees) = if spoke < lobe.start {
      (lobe.start, lobe.start - spoke)
    } else {
      (lobe.end, spoke - lobe.end)
    }

    after.radii[spoke]
      == if lobe.start <= spoke <= lobe.end {
        moved = before.radii[spoke] + rise
        if is_over { max(moved, rest_radius) } else { min(moved, rest_radius) }
      } else if is_over and rise > 0 and before.radii[end] + rise - 450 * degrees > rest_radius {
        before.radii[end] + rise - 450 * degrees
      } else if not is_over
          and rise < 0
          and before.radii[end] + rise + 450 * degrees < rest_radius {
            before.radii[end] + rise + 450 * degrees
          } else {
            before.radii[spoke]
          }
  }
}

// The crest can't go another micrometer toward `wanted`.
spec fn is_stopped_by(
  obstacle: Obstacle,
  moved: Moved,
  before: Cam,
  lobe: Lobe,
  wanted: Int,
) -> Bool {
  crest = crest_of(before, lobe)
  height = moved.wheel.radii[crest]
  rise = height - before.radii[crest]
  is_away = (wanted > height) == (height > rest_radius)
  match obstacle {
    :max_radius => is_away and height == 70_000
    :min_radius => is_away and height == 30_000
    :rest_radius => not is_away and 39_900 <= height <= 40_100
    :plate | :next_lobe => is_away
      and (is_out_of_room(obstacle, before, lobe.start, -1, rise)
        or is_out_of_room(obstacle, before, lobe.end, 1, rise))
    :other_end => false
  }
}

// The end touches a lobe, or with any more rise its ramp would go beyond the last degree it may
// have.
spec fn is_out_of_room(
  obstacle: Obstacle,
  before: Cam,
  end: FreeSpoke,
  step: Int,
  rise: Int,
) -> Bool {
  reach = (before.radii[end] + rise - rest_radius).abs() / 450
  (obstacle == :next_lobe and before.radii[if step < 0 { end - 1 } else { end + 1 }] != rest_radius)
    or any last in 11..=349 {
      0 <= (if step < 0 { end - last } else { last - end }) < reach
        and is_up_against(obstacle, before, last, last, step)
    }
}

// How far a lobe can grow or shrink, and what stops it there.
data Bound { growth: Int, obstacle: Obstacle }

fn least_growth(height: Radius) -> Bound {
  Bound { growth: min(0, least_relief - relief(height)), obstacle: :rest_radius }
}

fn most_growth(wheel: Cam, lobe: Lobe, height: Radius) -> Bound {
  at_crest = if height > rest_radius {
    Bound { growth: max_radius - height, obstacle: :max_radius }
  } else {
    Bound { growth: height - min_radius, obstacle: :min_radius }
  }

  at_start = ramp_bound(wheel, lobe.start, lobe.start - 1, limit_before(wheel, lobe.start))
  at_end = ramp_bound(wheel, lobe.end, lobe.end + 1, limit_after(wheel, lobe.end))
  tighter(at_crest, tighter(at_start, at_end))
}

// An end's ramp has to come to 40 mm within its room, so one that touches a lobe can't grow at all.
fn ramp_bound(wheel: Cam, end: Spoke, beside: Spoke, room: Limit) -> Bound {
  reach = if wheel.radii[beside] == rest_radius { ramp_slope * (room.degrees.abs() + 1) } else { 0 }
  Bound { growth: max(0, reach - relief(wheel.radii[end])), obstacle: room.obstacle }
}

fn tighter(one: Bound, other: Bound) -> Bound {
  if other.growth < one.growth { other } else { one }
}

// Each end's ramp comes to 40 mm short of the plate, over 40 mm wood, with a degree of it to spare.
spec fn has_room_for_ramps(wheel: Cam, lobe: Lobe, growth: Int) -> Bool {
  (early, late) = (relief(wheel.radii[lobe.start]) + growth, relief(wheel.radii[lobe.end]) + growth)
  early <= 450 * (lobe.start - 10)
    and late <= 450 * (350 - lobe.end)
    and (every spoke in 0..lobe.start {
      if early > 450 * (lobe.start - spoke - 1) { wheel.radii[spoke] == rest_radius }
    })
    and (every spoke in (lobe.end + 1)..full_turn {
      if late > 450 * (spoke - lobe.end - 1) { wheel.radii[spoke] == rest_radius }
    })
}

fn grown(wheel: Cam, lobe: Lobe, growth: Int) -> Cam {
  require is_lobe(wheel, lobe.start, lobe.end)
  proved require growth <= 0 or has_room_for_ramps(wheel, lobe, growth)
  claim has_risen(
    result,
    wheel,
    lobe,
    if wheel.radii[lobe.start] > rest_radius { growth } else { -growth },
  )
  claim if is_gentle(wheel) { is_gentle(result) }
  claim every other: Lobe {
    if is_lobe(wheel, other.start, other.end) and other != lobe { is_slid(result, wheel, other, 0) }
  }

  var after = copy wheel
  for spoke in 0..full_turn { after.cut(spoke, grown_at(spoke, wheel, lobe, growth)) }

  after
}

// Beyond its ends, a lobe that grows runs on in a ramp from the nearer one.
fn grown_at(spoke: Spoke, wheel: Cam, lobe: Lobe, growth: Int) -> Radius {
  nearest = wheel.radii[spoke.clamp(lobe.start, lobe.end)]
  beyond = lobe.distance_to(spoke)
  new_relief = max(0, relief(nearest) + growth - ramp_slope * beyond)
  if beyond > 0 and (growth <= 0 or new_relief == 0) { return wheel.radii[spoke] }
  if nearest > rest_radius { rest_radius + new_relief } else { rest_radius - new_relief }
}

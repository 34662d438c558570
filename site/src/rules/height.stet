// What entering a Height does to a cam. A lobe grows as its wood goes away from 40 mm, up or down,
// and its growth is negative as it comes back.
import ./cam { Cam, Radius, Spoke, full_turn, max_radius, min_radius, mm, rest_radius }
import ./carving { ramp_slope }
import ./lobes { Lobe, crest_of, is_lobe, lobe_at, relief }
import ./moving { Limit, Moved, Obstacle, limit_after, limit_before }

// No entry brings a crest nearer to 40 mm than this.
const least_relief = mm / 10

// The distance from the shaft to a lobe's crest.
pub fn height_of(wheel: Cam, lobe: Lobe) -> Radius { wheel.radii[crest_of(wheel, lobe)] }

// Takes the crest as far as it can go toward `wanted`. If the lobe parts, the result has the part
// with the crest.
pub fn with_height(wheel: Cam, lobe: Lobe, wanted: Size) -> Moved {
  require is_lobe(wheel, lobe.start, lobe.end)

  height = height_of(wheel, lobe)
  wanted_growth = if height > rest_radius { wanted - height } else { height - wanted }
  bound = if wanted_growth > 0 { most_growth(wheel, lobe, height) } else { least_growth(height) }
  is_stopped = wanted_growth.abs() > bound.growth.abs()
  after = grown(wheel, lobe, if is_stopped { bound.growth } else { wanted_growth })
  Moved {
    wheel: after,
    lobe: lobe_at(after, crest_of(wheel, lobe)),
    obstacle: if is_stopped { bound.obstacle } else { none },
  }
}

// How far a lobe can grow or shrink, and what stops it there.
data Bound { growth: Int, obstacle: Obstacle }

fn least_growth(height: Radius) -> Bound {
  Bound { growth: min(0, least_relief - relief(height)), obstacle: :rest_radius }
}

fn most_growth(wheel: Cam, lobe: Lobe, height: Radius) -> Bound {
  at_crest = if height > rest_radius {
    Bound { growth: max_radius - height, obstacle: :max_radius }
  } else {
    Bound { growth: height - min_radius, obstacle: :min_radius }
  }

  at_start = ramp_bound(wheel, lobe.start, lobe.start - 1, limit_before(wheel, lobe.start))
  at_end = ramp_bound(wheel, lobe.end, lobe.end + 1, limit_after(wheel, lobe.end))
  tighter(at_crest, tighter(at_start, at_end))
}

// An end's ramp has to come to 40 mm within its room, so one that touches a lobe can't grow at all.
fn ramp_bound(wheel: Cam, end: Spoke, beside: Spoke, room: Limit) -> Bound {
  reach = if wheel.radii[beside] == rest_radius { ramp_slope * (room.degrees.abs() + 1) } else { 0 }
  Bound { growth: max(0, reach - relief(wheel.radii[end])), obstacle: room.obstacle }
}

fn tighter(one: Bound, other: Bound) -> Bound {
  if other.growth < one.growth { other } else { one }
}

fn grown(wheel: Cam, lobe: Lobe, growth: Int) -> Cam {
  var after = copy wheel
  for spoke in 0..full_turn { after.cut(spoke, grown_at(spoke, wheel, lobe, growth)) }

  after
}

// Beyond its ends, a lobe that grows runs on in a ramp from the nearer one.
fn grown_at(spoke: Spoke, wheel: Cam, lobe: Lobe, growth: Int) -> Radius {
  nearest = wheel.radii[spoke.clamp(lobe.start, lobe.end)]
  beyond = lobe.distance_to(spoke)
  new_relief = max(0, relief(nearest) + growth - ramp_slope * beyond)
  if beyond > 0 and (growth <= 0 or new_relief == 0) { return wheel.radii[spoke] }
  if nearest > rest_radius { rest_radius + new_relief } else { rest_radius - new_relief }
}

// How a rod moves as its cam turns. Time is counted in degrees of the crank, so a performance is
// the same however fast it's played.
import ./cam { Cam, Spoke, full_turn, is_gentle }
import ./lemmas/first_seat { begins_at_rest }
import ./lemmas/gentle_seats { rises_gently }
import ./roller { Seat, seat }

pub const rest_height = cam.rest_radius + roller.radius

// A falling rod gains this much speed in each degree.
const gravity = 120

// A rod that lands faster than this bounces. It takes a fall of about 2 mm.
const hard_landing = 700

// A slope steeper than 35° pushes a rod sideways into its guide, harder than it pushes it up. In
// one degree, that's a rise of tan 35° × π / 180 of the roller's height, given here in millionths.
const steepest_rise = 12221

// A rod is `striking` for the one frame of a hard landing, and then `rebounding` until it settles.
pub type Motion = rolling | falling | striking | rebounding

// `spoke` is the wood that put the rod where it is. That's where its roller touches, or until it's
// rolling again, the edge that it flew off.
pub data Rod { height: Int, speed: Int, motion: Motion, spoke: Spoke }

// `rods` has the rod at each degree that it reached, and `jam` is the wood that stopped it.
pub type Travel { pub readonly rods: List<Rod>, pub readonly jam: Spoke? }
  claim 1 <= @rods.size <= full_turn + 1 and (@jam is none) == (@rods.size == full_turn + 1)

  claim every rod in @rods { rod.height > 0 }

  // Every bounce begins with a fall and a hard landing.
  claim @rods[0].motion == :rolling
  claim every angle in 1..@rods.size {
    if has_bounced(@rods[angle]) and not has_bounced(@rods[angle - 1]) {
      @rods[angle - 1].motion == :falling and @rods[angle].motion == :striking
    }
  }

pub fn Rod.lift(self) -> Int { @height - rest_height }

pub fn is_too_steep(before: Seat, after: Seat) -> Bool {
  (after.height - before.height) * 1_000_000 > before.height * steepest_rise
}

// The wood rises too steeply in the degree that ends at `angle`.
pub spec fn is_steep_at(wheel: Cam, angle: Int) -> Bool {
  1 <= angle <= full_turn and is_too_steep(seat(wheel, angle - 1), seat(wheel, angle))
}

proof fn gentle_is_never_steep(wheel: Cam) {
  claim if is_gentle(wheel) {
    every angle in 1..=full_turn { not is_steep_at(wheel, angle) }
  }

  if is_gentle(wheel) {
    prove every angle in 1..=full_turn { not is_steep_at(wheel, angle) } by {
      rises_gently(wheel, angle)
    }
  }
}

// All the wood that would jam a rod, including any beyond the first jam.
pub fn steep_spokes(wheel: Cam) -> List<Spoke> {
  claim every angle in 1..=full_turn {
    if is_steep_at(wheel, angle) { result.has(seat(wheel, angle).spoke) }
  }

  claim every spoke in result {
    any angle in 1..=full_turn {
      is_steep_at(wheel, angle) and seat(wheel, angle).spoke == spoke
    }
  }

  var spokes = List<Spoke>(), before = seat(wheel, 0)
  for angle in 1..=full_turn {
    invariant before == seat(wheel, angle - 1)

    after = seat(wheel, angle)
    if is_too_steep(before, after) { spokes.push(after.spoke) }
    before = after
  }

  spokes
}

// Returns the rod a degree later, or none if it jams.
fn Rod.advanced(self, before: Seat, after: Seat) -> Rod? {
  claim (result is none) == (meets(self, after) and is_too_steep(before, after))
  claim if result is some(rod) { follows(rod, self, before, after) }

  speed = @speed - gravity
  if @height + speed > after.height {
    motion: Motion = if @motion is :rolling | :falling { :falling } else { :rebounding }
    return Rod { height: @height + speed, speed, motion, spoke: @spoke }
  }

  if is_too_steep(before, after) { return none }
  rise = after.height - before.height
  impact = rise - speed
  if impact > hard_landing and @motion != :rolling {
    Rod { height: after.height, speed: rise + impact / 2, motion: :striking, spoke: @spoke }
  } else {
    Rod { height: after.height, speed: rise, motion: :rolling, spoke: after.spoke }
  }
}

// Turns a cam once, or until its rod jams.
pub fn travel(wheel: Cam) -> Travel {
  claim never panics
  claim terminates
  claim every angle, rod in result.rods { rides(rod, seat(wheel, angle)) }

  // The rod starts at rest on the wood, and each degree follows from the one before.
  claim result.rods[0].height == rest_height and result.rods[0].speed == 0
  claim every angle in 1..result.rods.size {
    follows(result.rods[angle], result.rods[angle - 1], seat(wheel, angle - 1), seat(wheel, angle))
  }

  // It jams at the first steep rise that it meets, and nowhere else.
  claim every angle in 1..=min(result.rods.size, full_turn) {
    (angle == result.rods.size)
      == (is_steep_at(wheel, angle) and meets(result.rods[angle - 1], seat(wheel, angle)))
  }

  claim if result.jam is some(spoke) { spoke == seat(wheel, result.rods.size).spoke }

  // A blank is gentle, and every tool but Pencil keeps a cam so, as `carve`, `move`, `without` and
  // `with_height` claim.
  claim if is_gentle(wheel) { result.jam is none }

  // The only way past a steep rise is to be in the air already, and stay there.
  claim every angle in 1..result.rods.size {
    if is_steep_at(wheel, angle) {
      result.rods[angle - 1].motion != :rolling
        and result.rods[angle].height > seat(wheel, angle).height
    }
  }

  proof begins_at_rest(wheel)
  proof gentle_is_never_steep(wheel)
  var before = seat(wheel, 0)
  var rods: List<Rod> = [
    Rod { height: before.height, speed: 0, motion: :rolling, spoke: before.spoke },
  ]
  for angle in 1..=full_turn {
    invariant rods.size == angle and before == seat(wheel, angle - 1)

    // These loose bounds only rule out an overflow.
    invariant rods[angle - 1].speed.abs() <= 200_000 + gravity * angle
      and rods[angle - 1].height <= 250_000 * angle

    // A rolling rod never has the speed to clear a steep rise.
    invariant if rods[angle - 1].motion == :rolling {
      rods[angle - 1].speed * 1_000_000 <= before.height * steepest_rise
    }

    after = seat(wheel, angle)
    rod = rods[angle - 1].advanced(before, after) else return Travel { rods, jam: after.spoke }
    rods.push(rod)
    before = after
  }

  Travel { rods, jam: none }
}

// A rod is never below its seat, and while it's rolling it's exactly there.
pub spec fn rides(rod: Rod, under: Seat) -> Bool {
  rod.height >= under.height
    and (rod.motion != :rolling or (rod.height == under.height and rod.spoke == under.spoke))
}

// A rod's roller is on this wood at `angle`, or was last on it, and hasn't rolled since.
pub spec fn is_wood_behind(spoke: Spoke, rods: [Rod], angle: Int, wheel: Cam) -> Bool {
  opaque

  angle < rods.size and angle <= full_turn and any last in 0..=angle {
    rods[last].motion == :rolling
      and seat(wheel, last) == Seat { height: rods[last].height, spoke }
      and every later in (last + 1)..=angle { rods[later].motion != :rolling }
  }
}

pub proof fn keeps_its_wood(wheel: Cam, angle: Int) {
  spec rods = travel(wheel).rods

  require 0 <= angle < rods.size

  claim is_wood_behind(rods[angle].spoke, rods, angle, wheel)

  if rods[angle].motion != :rolling { keeps_its_wood(wheel, angle - 1) }
}

// Left to fall for a degree, a rod would come down to a seat or below it.
spec fn meets(rod: Rod, under: Seat) -> Bool { rod.height + rod.speed - gravity <= under.height }

// All that a degree does to a rod that doesn't jam, as its seat goes from `before` to `after`.
spec fn follows(rod: Rod, last: Rod, before: Seat, after: Seat) -> Bool {
  rise = after.height - before.height
  impact = rise - (last.speed - gravity)
  is_in_the_air = not meets(last, after)
  lands_hard = not is_in_the_air and last.motion != :rolling and impact > hard_landing
  rod.height == max(after.height, last.height + last.speed - gravity)
    and rod.spoke == (if rod.motion == :rolling { after.spoke } else { last.spoke })
    and match rod.motion {
      :rolling => not is_in_the_air and not lands_hard and rod.speed == rise
      :striking => lands_hard and rod.speed == rise + impact / 2
      :falling => is_in_the_air and not has_bounced(last) and rod.speed == last.speed - gravity
      :rebounding => is_in_the_air and has_bounced(last) and rod.speed == last.speed - gravity
    }
}

spec fn has_bounced(rod: Rod) -> Bool { rod.motion is :striking | :rebounding }

// The rod never lands hard, and isn't about to when the turn ends.
pub spec fn is_smooth(rods: [Rod]) -> Bool {
  every angle, rod in rods {
    rod.motion == :rolling
      or (rod.motion == :falling and (angle < full_turn or rod.speed >= -hard_landing))
  }
}

// The first frame of each bounce. A rod that's still plunging when the turn ends counts too.
pub fn Travel.bounces(self) -> List<Int> {
  claim result.is_empty() == is_smooth(@rods)
  claim every frame in result { 0 < frame < @rods.size and @rods[frame].motion != :rolling }
  claim every frame in 1..min(@rods.size, full_turn) {
    result.has(frame) == (has_bounced(@rods[frame]) and not has_bounced(@rods[frame - 1]))
  }

  var frames = List<Int>()
  for frame in 1..@rods.size {
    invariant frames.is_empty() == is_smooth(@rods[..frame])

    rod = @rods[frame]
    lands_hard = rod.motion == :striking and @rods[frame - 1].motion == :falling
    is_plunging = rod.motion == :falling and rod.speed < -hard_landing
    if lands_hard or (frame == full_turn and is_plunging) { frames.push(frame) }
  }

  frames
}

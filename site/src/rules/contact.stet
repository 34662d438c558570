// What happens where the two figures meet. A hat that's touched falls off. Anything else is solid,
// and the waists are sprung, so figures that are pressed together stop where they touch.
import ./cam { full_turn }
import ./figure { Figure, Part, Piece, Pose, Side }
import ./geometry { Gap, Point, is_on_stage, left_is_apart }

// The springs give or recover by this many degrees at a time, and only so often in one frame.
const give_step = 0.1
const steps_in_a_frame = 30

// They can't give by more than this in a whole turn.
pub const most_give = steps_in_a_frame * (full_turn + 1)

// How far two parts may squash together before the springs give.
const squash = 1.5

pub data Couple { left: Figure, right: Figure } where stand_apart(left, right)

// With every rod at rest, no part of one touches any part of the other.
fn stand_apart(left: Figure, right: Figure) -> Bool {
  right_pieces = right.pieces(:right, Pose {})
  left.pieces(:left, Pose {})
    .all(his => right_pieces.all(hers => his.shape.gap_to(hers.shape).width > 0.0))
}

// `left` and `right` are the poses that the rods ask for, and `give` is how many steps the springs
// hold both waists back from them.
pub data Embrace { left: Pose = Pose {}, right: Pose = Pose {}, give: Size = 0 }

pub data Touch { left: Part, right: Part, gap: Gap }

pub fn Touch.is_kiss(self) -> Bool { @left == :lips and @right == :lips }

pub fn Couple.on(self, side: Side) -> Figure {
  if side == :left { @left } else { @right }
}

pub fn Embrace.pose(self, side: Side) -> Pose {
  // The springs only ever change the lean, by a tenth of a degree for each step.
  spec own = match side {
    :left => @left
    :right => @right
  }

  claim identical(result, Pose { ..own, lean: own.lean - F64(@give) * 0.1 })

  asked = if side == :left { @left } else { @right }
  Pose { ..asked, lean: asked.lean - F64(@give) * give_step }
}

// Moves the couple on by a frame, toward two new poses, and returns what touched.
pub fn Embrace.advance(edit self, couple: Couple, left: Pose, right: Pose) -> List<Touch> {
  require @give <= most_give
  claim @give <= old @give + steps_in_a_frame
  claim identical(@left, Pose { ..left, wears_hat: @left.wears_hat })
  claim identical(@right, Pose { ..right, wears_hat: @right.wears_hat })
  claim comes_after(self, result, old self, couple)

  @left = Pose { ..left, wears_hat: @left.wears_hat }
  @right = Pose { ..right, wears_hat: @right.wears_hat }
  found = @settle(couple)
  if found.any(touch => touch.left == :hat) { @left.wears_hat = false }
  if found.any(touch => touch.right == :hat) { @right.wears_hat = false }
  found
}

// All that happens in a frame, apart from the poses that the rods ask for. The touches are those of
// the couple as they're shown, but with the hats that they wore in the last frame.
pub spec fn comes_after(embrace: Embrace, found: [Touch], last: Embrace, couple: Couple) -> Bool {
  opaque

  hatted = Embrace {
    left: Pose { ..embrace.left, wears_hat: last.left.wears_hat },
    right: Pose { ..embrace.right, wears_hat: last.right.wears_hat },
    give: embrace.give,
  }

  are_the_touches(found, couple, hatted)
    and has_sprung(hatted, last.give, couple)
    and embrace.left.wears_hat == (last.left.wears_hat and found.all(it => it.left != :hat))
    and embrace.right.wears_hat == (last.right.wears_hat and found.all(it => it.right != :hat))
}

// Neither the springs nor anything else disturbs a couple whose rods all stay at rest.
pub proof fn stays_at_rest(embrace: Embrace, found: [Touch], couple: Couple) {
  require comes_after(embrace, found, Embrace {}, couple)
  require identical(Pose { ..embrace.left, wears_hat: true }, Pose {})
  require identical(Pose { ..embrace.right, wears_hat: true }, Pose {})
  claim identical(embrace, Embrace {}) and found.is_empty()

  nothing_touches_at_rest(Embrace {}.touches(couple), couple)
  nothing_touches_at_rest(found, couple)
}

proof fn nothing_touches_at_rest(found: [Touch], couple: Couple) {
  require are_the_touches(found, couple, Embrace {})
  claim found.is_empty()
}

// The springs, which had given `before` steps, give only while the couple are pressed together, and
// recover only into room that's free. They go on until they've settled, or have moved 3°.
spec fn has_sprung(embrace: Embrace, before: Size, couple: Couple) -> Bool {
  opaque

  give = embrace.give
  is_settled = not is_pressed_at(give, embrace, couple)
    and (give == 0 or is_pressed_at(give - 1, embrace, couple))
  before - 30 <= give <= before + 30
    and (is_settled or give == before - 30 or give == before + 30)
    and (every step in before..give { is_pressed_at(step, embrace, couple) })
    and every step in give..before { not is_pressed_at(step, embrace, couple) }
}

fn is_pressed_at(give: Size, embrace: Embrace, couple: Couple) -> Bool {
  is_pressed(Embrace { ..embrace, give }.touches(couple))
}

// Lets the springs give or recover for one frame, and returns what then touches.
pub fn Embrace.settle(edit self, couple: Couple) -> List<Touch> {
  require @give <= most_give
  claim never panics
  claim terminates
  claim identical(self, Embrace { ..old self, give: @give })
  claim are_the_touches(result, couple, self)
  claim has_sprung(self, old @give, couple)

  var found = @touches(couple)
  for steps in 0..steps_in_a_frame {
    invariant identical(self, Embrace { ..old self, give: @give })
      and identical(found, @touches(couple))
    invariant @give == old @give + steps or @give == old @give - steps
    invariant every step in (old @give)..@give { is_pressed_at(step, old self, couple) }
    invariant every step in @give..(old @give) { not is_pressed_at(step, old self, couple) }

    if is_pressed(found) {
      @give += 1
      found = @touches(couple)
      continue
    }

    if @give == 0 { break }
    relaxed = Embrace { ..self, give: @give - 1 }.touches(couple)
    if is_pressed(relaxed) { break }
    @give -= 1
    found = relaxed
  }

  found
}

fn is_pressed(touches: [Touch]) -> Bool {
  touches.any(touch => touch.left != :hat and touch.right != :hat and touch.gap.width < -squash)
}

spec fn overlap(left: Piece, right: Piece) -> Bool { left.shape.gap_to(right.shape).width <= 0.0 }

spec fn is_between(touch: Touch, left: Piece, right: Piece) -> Bool {
  touch.left == left.part
    and touch.right == right.part
    and identical(touch.gap, left.shape.gap_to(right.shape))
}

// No touch is made up, and none is missed.
spec fn is_all_that_touches(found: [Touch], lefts: [Piece], rights: [Piece]) -> Bool {
  (every touch in found {
    any left in lefts {
      any right in rights { overlap(left, right) and is_between(touch, left, right) }
    }
  })
    and every left in lefts {
      every right in rights { is_listed(found, left, right) }
    }
}

spec fn is_listed(found: [Touch], left: Piece, right: Piece) -> Bool {
  if is_on_stage(left.shape) and is_on_stage(right.shape) and overlap(left, right) {
    any touch in found { is_between(touch, left, right) }
  }
}

pub spec fn are_the_touches(found: [Touch], couple: Couple, embrace: Embrace) -> Bool {
  opaque

  is_all_that_touches(
    found,
    couple.left.pieces(:left, embrace.pose(:left)),
    couple.right.pieces(:right, embrace.pose(:right)),
  )
}

fn Embrace.touches(self, couple: Couple) -> List<Touch> {
  claim are_the_touches(result, couple, self)

  var found = List<Touch>()
  right_pieces = couple.right.pieces(:right, @pose(:right))
  for left in couple.left.pieces(:left, @pose(:left)) {
    for right in right_pieces {
      if left.shape.is_left_of(right.shape) {
        prove if is_on_stage(left.shape) and is_on_stage(right.shape) {
          not overlap(left, right)
        } by {
          left_is_apart(left.shape, right.shape)
        }

        continue
      }

      gap = left.shape.gap_to(right.shape)
      if gap.width <= 0.0 {
        found.push(Touch { left: left.part, right: right.part, gap })
      }
    }
  }

  found
}

// What a roller can rest on, for the proofs in this folder. None of them is built into the page.
import ../cam { Angle, Cam, Radius, full_turn, spoke_at }
import ../roller { on_edge, on_tip, seat, span, support }

pub spec fn length_at(wheel: Cam, degrees: Int) -> Radius {
  wheel.radii[degrees.floor_mod(full_turn)]
}

pub proof fn support_is_one_of_three(wheel: Cam, angle: Angle, offset: Int) {
  require -span <= offset <= span

  spec height = support(wheel, spoke_at(angle + offset), offset)
  spec length = length_at(wheel, angle + offset)
  claim height == on_tip(length, offset)
    or height == on_edge(length_at(wheel, angle + offset - 1), length, offset)
    or height == on_edge(length, length_at(wheel, angle + offset + 1), offset + 1)
    or (offset == 0 and height == length + roller.radius)
}

pub proof fn clears_tip(wheel: Cam, angle: Angle, offset: Int) {
  require -span <= offset <= span
  claim seat(wheel, angle).height >= on_tip(length_at(wheel, angle + offset), offset)
}

// An unseen pad over the crank, which turns the shaft as a pointer goes round it.
import ../playback
import ../rules/cam { Spoke, spoke_at, turn_between }
import ../rules/geometry { Point }
import ./mechanism { slant }

pub view CrankGrip() {
  var held_at: Spoke? = none

  fn grab(event: PointerEvent) {
    if event.button != 0 { return }
    @held_at = bearing_of(event)
    playback.seek(playback.frame)
  }

  // The shaft turns counterclockwise, which brings a cam's spokes to the roller in their order.
  fn wind(event: PointerEvent) {
    before = @held_at else return
    @held_at = bearing_of(event)
    playback.wind(-turn_between(before, bearing_of(event)))
  }

  <div
    class="crank-grip"
    on.pointerdown={grab(event)}
    on.pointermove={wind(event)}
    on.pointerup={@held_at = none}
    on.pointercancel={@held_at = none}
  ></div>
}

fn bearing_of(event: PointerEvent) -> Spoke {
  from_hub = Point((event.x - event.width / 2.0) / slant, event.y - event.height / 2.0)
  spoke_at(from_hub.bearing().round().to_int_clamped())
}

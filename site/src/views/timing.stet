// The six cams, unrolled side by side. In a lane, x is degrees and -y is millimeters from the
// shaft.
import ../playback
import ../pointer { Place }
import ../replay
import ../rules/cam { full_turn, in_mm, spoke_at }
import ../rules/geometry { Point }
import ../rules/lobes { Lobe }
import ../rules/roller
import ../rules/shaft { Drive }
import ../selection
import ../wording { tone }
import ../workshop
import ./paths { line_through }

// A press that misses a lobe by no more than this many pixels still takes it.
const lobe_reach = 6.0

pub view Timing() {
  <header>
    <h2>"The cams, unrolled"</h2>
    <small class="muted">
      "The wood is what you drew, and the line is what its rod really does."
    </small>
  </header>
  <div class="lanes">
    for drive in Drive.all {
      <small class.chosen={drive == selection.drive}>{drive.label()}</small>
      <Lane drive={drive}/>
    }
    <div class="scale muted">
      for degrees in 0..=full_turn by 90 { <small>"{degrees}°"</small> }
    </div>
  </div>
}

view Lane(drive: Drive) {
  // A press that took a lobe ends in a click too, which mustn't turn the crank.
  var has_taken_lobe = false

  fn look_at(event: PointerEvent) {
    is_in_lane = 0.0 <= event.x <= event.width and 0.0 <= event.y <= event.height
    if @has_taken_lobe or not is_in_lane { return }
    playback.seek(angle_under(event).round().to_int_clamped())
    selection.choose_drive(drive)
  }

  <div
    class="lane-grip joint-{drive.joint.name}"
    class.moving={selection.tool == :move}
    role="presentation"
    on.pointerdown={@has_taken_lobe = pointer.press(event, place_under(event, drive))}
    on.pointermove={pointer.follow(event, place_under(event, drive))}
    on.pointerup={pointer.release(event)}
    on.pointercancel={pointer.lose(event)}
    on.click={look_at(event)}
  >
    <Chart drive={drive}/>
    if drive == selection.drive and selection.lobe is some(lobe) { <LobeMark lobe={lobe}/> }
  </div>
}

fn place_under(event: PointerEvent, drive: Drive) -> Place {
  reach = (lobe_reach / event.width * F64(full_turn)).round().to_int_clamped()
  Place { drive, angle: angle_under(event), reach }
}

fn angle_under(event: PointerEvent) -> F64 { event.x / event.width * F64(full_turn) }

// This lies over the chart, whose stretching would put its handles out of shape.
view LobeMark(lobe: Lobe) {
  <div
    class="lobe-span"
    style.left="{percent(F64(lobe.start) - 0.5)}%"
    style.width="{percent(F64(lobe.end - lobe.start + 1))}%"
  >
    <span class="lobe-handle at-start" on.pointerdown={pointer.press_handle(:start)}></span>
    <span class="lobe-handle at-end" on.pointerdown={pointer.press_handle(:end)}></span>
  </div>
}

fn percent(degrees: F64) -> F64 { degrees / F64(full_turn) * 100.0 }

view Chart(drive: Drive) {
  live radii = workshop.shaft.cams[Int(drive)].radii
  live levels = List.filled_by(
    workshop.show.frames.size,
    frame => workshop.show.rod(drive, frame).height - roller.radius,
  )
  live wood = graph(List.filled_by(full_turn + 1, angle => Int(@radii[spoke_at(angle)])))
  live motion = graph(@levels)

  <svg
    class="lane lane-{drive.name}"
    class.chosen={drive == selection.drive}
    viewBox="0 -76 {full_turn} 52"
    preserveAspectRatio="none"
    role="presentation"
  >
    <path class="wood" d="{@wood} V 0 H 0 Z"/>
    <path class="motion" d={@motion}/>
    for index, incident in replay.all key index {
      if incident.cause.drive != drive { continue }
      spoke = incident.cause.spoke
      <path class="mark {tone(incident.what)}" d="M {spoke} {-in_mm(@radii[spoke])} h 0.01"/>
    }
    <path class="now" d="M {playback.frame} 0 V -80"/>
  </svg>
}

fn graph(lengths: [Int]) -> Text {
  line_through(List.filled_by(lengths.size, angle => Point(F64(angle), -in_mm(lengths[angle]))))
}

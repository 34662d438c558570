// The six cams, unrolled side by side. In a lane, x is degrees and -y is millimeters from the
// shaft.
import ../playback
import ../replay
import ../rules/cam { full_turn, in_mm, spoke_at }
import ../rules/geometry { Point }
import ../rules/roller
import ../rules/shaft { Drive }
import ../wording { tone }
import ../workshop
import ./paths { line_through }

pub view Timing() {
  <header>
    <h2>"The cams, unrolled"</h2>
    <small class="muted">
      "The wood is what you drew, and the line is what its rod really does."
    </small>
  </header>
  <div class="lanes">
    for drive in Drive.all {
      <small class.chosen={drive == workshop.drive}>{drive.label()}</small>
      <Lane drive={drive}/>
    }
    <div class="scale muted">
      for degrees in 0..=full_turn by 90 { <small>"{degrees}°"</small> }
    </div>
  </div>
}

view Lane(drive: Drive) {
  live radii = workshop.shaft.cams[Int(drive)].radii
  live levels = List.filled_by(
    workshop.show.frames.size,
    frame => workshop.show.rod(drive, frame).height - roller.radius,
  )
  live wood = graph(List.filled_by(full_turn + 1, angle => Int(@radii[spoke_at(angle)])))
  live motion = graph(@levels)

  fn look_at(event: PointerEvent) {
    workshop.choose_drive(drive)
    playback.seek((event.x / event.width * F64(full_turn)).round().to_int_clamped())
  }

  <svg
    class="lane lane-{drive.name} joint-{drive.joint.name}"
    class.chosen={drive == workshop.drive}
    viewBox="0 -76 {full_turn} 52"
    preserveAspectRatio="none"
    role="presentation"
    on.click={look_at(event)}
  >
    <path class="wood" d="{@wood} V 0 H 0 Z"/>
    <path class="motion" d={@motion}/>
    for index, incident in replay.all key index {
      if incident.cause.drive != drive { continue }
      spoke = incident.cause.spoke
      <path class="mark {tone(incident.what)}" d="M {spoke} {-in_mm(@radii[spoke])} h 0.01"/>
    }
    <path class="now" d="M {playback.frame} 0 V -80"/>
  </svg>
}

fn graph(lengths: [Int]) -> Text {
  line_through(List.filled_by(lengths.size, angle => Point(F64(angle), -in_mm(lengths[angle]))))
}

// The incidents of the performance, and the one that's being looked at.
import ./playback
import ./rules/incidents { Incident, incidents_in }
import ./selection
import ./workshop

// An incident stays on show for this many frames, which is long enough to see as the motor runs.
const afterglow = 45

var picked: Incident? = none

pub live all = incidents_in(workshop.show)

pub live current = incident_on_show()

// Several incidents can share a frame, so in that frame the one that was picked comes first. The
// last frame is otherwise kept for the verdict, or for the jam.
fn incident_on_show() -> Incident? {
  recent = @all.filter(it => it.frame <= playback.frame < it.frame + afterglow)
  if recent.any(it => it == @picked and it.frame == playback.frame) { return @picked }
  if playback.is_at_end { recent.first_where(it => it.what == :jam) } else { recent.last() }
}

// A pick lasts through a few steps to either side, but not into another turn.
task forget_pick {
  run while @picked is some(incident) and (playback.frame - incident.frame).abs() >= afterglow

  @picked = none
}

// Stops the toy at an incident, and puts the cam and the lobe that are responsible on the bench.
pub fn inspect(incident: Incident) {
  @picked = incident
  selection.choose_drive(incident.cause.drive)
  selection.choose_lobe_near(incident.cause.spoke)
  playback.seek(incident.frame)
}

// The incidents of the performance, and the one that's being looked at.
import ./playback
import ./rules/incidents { Incident, incidents_in }
import ./workshop

// An incident stays on show for this many frames, which is long enough to see as the motor runs.
const afterglow = 45

var picked: Incident? = none

pub live all = incidents_in(workshop.show, workshop.scene.couple, workshop.shaft)

live recent = @all.filter(it => it.frame <= playback.frame < it.frame + afterglow)

// Several incidents can share a frame, so in that frame the one that was picked comes first.
pub live current: Incident? = @recent.first_where(
  it => it == @picked and it.frame == playback.frame
)
  else @recent.first_where(it => it.what == :jam)
  else @recent.last()

// Stops the toy at an incident, and puts the cam that's responsible on the bench.
pub fn inspect(incident: Incident) {
  @picked = incident
  workshop.choose_drive(incident.cause.drive)
  playback.seek(incident.frame)
}

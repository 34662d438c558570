// The toy, as it stands in the current frame.
import ../playback
import ../replay
import ../rules/figure { Side }
import ../rules/verdict { has_collision, is_kissing }
import ../workshop
import ./crank_grip { CrankGrip }
import ./mechanism { Mechanism }
import ./puppet { FallenHat, Mood, Puppet }
import ./scenery { Scenery }
import ./spotlight { Spotlight }

const hat_fall_frames = 40
const startle_frames = 14

live mood: Mood = if is_kissing(workshop.show.frames, playback.frame) {
  :smitten
} else if was_just_bumped() {
  :startled
} else {
  :calm
}

fn was_just_bumped() -> Bool {
  since = max(0, playback.frame - startle_frames)
  workshop.show.frames[since..playback.frame + 1].any(frame => has_collision(frame))
}

pub view Stage() {
  <div
    class="stage scene-{workshop.scene.id.name}"
    class.jammed={playback.is_at_end and not workshop.show.is_complete()}
  >
    <svg viewBox="-335 -415 690 650" role="img" aria-label="Otto and Pia, on a box of six cams">
      <Scenery/>
      <Mechanism/>
      <g id="sweethearts">
        for side in Side.all { <Sweetheart side={side}/> }
      </g>
      if replay.current is some(incident) {
        <Spotlight incident={incident} age={playback.frame - incident.frame}/>
      }
    </svg>
    <CrankGrip/>
  </div>
}

// On a phone the stage is out of sight while a cam is carved, so the bench shows their faces.
pub view CloseUp() {
  <svg
    class="close-up narrow-only scene-{workshop.scene.id.name}"
    viewBox="-290 -370 580 225"
    aria-hidden="true"
  >
    <use href="#sweethearts"/>
  </svg>
}

view Sweetheart(side: Side) {
  live doll = workshop.scene.couple.on(side)
  live knocked_at = workshop.show.frames.find_where(it => not it.embrace.pose(side).wears_hat)

  <Puppet doll={@doll} side={side} pose={workshop.show.pose(side, playback.frame)} mood={@mood}/>
  if @knocked_at is some(frame) and frame <= playback.frame {
    progress = min(1.0, F64(playback.frame - frame) / F64(hat_fall_frames))
    <FallenHat doll={@doll} side={side} pose={workshop.show.pose(side, frame)} progress={progress}/>
  }
}

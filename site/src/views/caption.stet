// A line under the stage that says what's happening.
import ../changeover
import ../playback
import ../replay
import ../rules/scenes
import ../wording { explanation, headline, review, tone, whereabouts }
import ../workshop

pub view Caption() {
  <div class="caption" role="status">
    if replay.current is some(incident) {
      <p class={tone(incident.what)}>
        <strong>"{headline(incident.what)} · {whereabouts(incident.cause)}"</strong>
        <span>{explanation(incident.what)}</span>
      </p>
    } else if playback.is_at_end {
      <CurtainCall/>
    } else {
      <p>
        <strong>"Carve the cams so that Otto and Pia kiss"</strong>
        <span>"Each cam lifts a rod, and each rod bends the joint of the same color."</span>
      </p>
    }
  </div>
}

view CurtainCall() {
  live won = workshop.outcome.hearts.size

  <p class={if @won > 0 { "tone-love" } else { "tone-aside" }}>
    <strong>"The end · {@won} of 3 hearts"</strong>
    <span>{review(workshop.outcome, workshop.show)}</span>
  </p>
  if @won > 0 and scenes.all.get(Int(workshop.scene.id) + 1) is some(next) {
    <button on.click={changeover.go_to(:scene(next))}>"Next scene"</button>
  }
}

// A line under the stage that says what's happening.
import ../replay
import ../wording { explanation, headline, tone, whereabouts }

pub view Caption() {
  <div class="caption" role="status">
    if replay.current is some(incident) {
      <p class={tone(incident.what)}>
        <strong>"{headline(incident.what)} · {whereabouts(incident.cause)}"</strong>
        <span>{explanation(incident.what)}</span>
      </p>
    } else {
      <p>
        <strong>"One turn of the crank is one performance"</strong>
        <span>"Each cam lifts a rod, and each rod bends the joint of the same color."</span>
      </p>
    }
  </div>
}

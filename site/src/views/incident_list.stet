// What happens in the performance, in order. Each line leads to its frame and its cam.
import ../replay
import ../wording { headline, tone, whereabouts }

pub view IncidentList() {
  <h2>"Replay"</h2>
  if replay.all.is_empty() {
    <p class="muted">"Nothing touches yet. Build up the waist cams to lean them together."</p>
  }
  <ol class="incidents">
    for index, incident in replay.all key index {
      <li class={tone(incident.what)}>
        <button
          class="plain"
          aria-current={replay.current == incident}
          on.click={replay.inspect(incident)}
        >
          <span class="tag">{index + 1}</span>
          <strong>{headline(incident.what)}</strong>
          <span class="when">"{incident.frame}°"</span>
          <small>{whereabouts(incident.cause)}</small>
        </button>
      </li>
    }
  </ol>
}

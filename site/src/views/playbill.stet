// The row of scenes to choose from.
import ../playback
import ../rules/scenes
import ../workshop

pub view Playbill() {
  <nav aria-label="Scenes">
    for scene in scenes.all {
      is_open = scene.id == workshop.scene.id
      <button
        class="plain"
        aria-current={is_open}
        on.click={if not is_open { playback.begin(scene) }}
      >
        <span class="numeral" aria-hidden="true">{Int(scene.id) + 1}</span>
        <span class="title">{scene.title}</span>
      </button>
    }
  </nav>
}

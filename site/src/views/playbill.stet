// The row of scenes to choose from.
import ../changeover
import ../rules/scenes
import ../shelf
import ../workshop
import ./brief { HeartIcon }

pub view Playbill() {
  <nav aria-label="Scenes">
    for scene in scenes.all {
      won = shelf.hearts_for(scene)
      is_open = scene.id == workshop.scene.id
      <button
        class="plain"
        aria-current={is_open}
        on.click={if not is_open { changeover.go_to(:scene(scene)) }}
      >
        <span class="numeral" aria-hidden="true">{Int(scene.id) + 1}</span>
        <span class="title">{scene.title}</span>
        <span class="won" role="img" aria-label="{won} of 3 hearts">
          for count in 1..=3 { <HeartIcon is_full={count <= won}/> }
        </span>
      </button>
    }
  </nav>
}

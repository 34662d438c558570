// A scene's story, and its three goals.
import ../changeover
import ../rules/scenes
import ../rules/verdict { Heart }
import ../workshop
import ./paths { heart }

pub view Brief() {
  <small class="muted">"Scene {Int(workshop.scene.id) + 1} of {scenes.all.size}"</small>
  <h2>{workshop.scene.title}</h2>
  <p>{workshop.scene.story}</p>
  <ul class="goals">
    for goal in Heart.all {
      is_met = workshop.outcome.hearts.has(goal)
      <li class.met={is_met}>
        <HeartIcon is_full={is_met}/>
        <span>
          {wording_of(goal)}
          if goal == :linger {
            <span class="so-far">" So far it lasts for {workshop.outcome.held}°."</span>
          }
          if is_met { <span class="sr-only">" Done."</span> }
        </span>
      </li>
    }
  </ul>
  <details key={workshop.scene.id}>
    <summary>"A hint"</summary>
    <p>{workshop.scene.hint}</p>
    <button class="small" on.click={changeover.go_to(:toy_makers_cams)}>
      "Watch the toy maker’s cams"
    </button>
  </details>
}

fn wording_of(goal: Heart) -> Text {
  match goal {
    :kiss => "Lips meet before anything else, and the crank goes all the way round."
    :linger => "The kiss lasts for {workshop.scene.linger}° of the turn."
    :flawless => "They part with hats on, and nothing bumps or bounces."
  }
}

pub view HeartIcon(is_full: Bool) {
  <svg class="heart-icon" class.full={is_full} viewBox="-14 -13 28 26" aria-hidden="true">
    <path d={heart}/>
  </svg>
}

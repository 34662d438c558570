// What the browser keeps between visits.
import json { Json }
import storage
import ./rules/scenes { Scene, shaft_with }
import ./rules/shaft { Shaft }
import ./workshop

// Scenes go by the names of their ids. `hearts` has the most that any one performance has earned.
data Kept {
  scene: Text = "",
  toys: Map<Text, Shaft> = Map(),
  hearts: Map<Text, Int> = Map(),
  is_muted: Bool = false,
}

Kept is Json

live kept = storage.slot("cams-for-a-kiss", Kept {}, on.outside_change: hear_other_tab())

// Each scene's saved cams as this tab last knew them, which shows up another tab's change.
var last_known = scenes.all.map(it => saved_toy(it))

pub live is_muted = @kept.value.is_muted

pub fn toggle_sound() { @kept.change(it => it.is_muted = not it.is_muted) }

pub fn last_scene() -> Scene {
  scenes.all.first_where(scene => scene.id.name == @kept.value.scene) else scenes.all[0]
}

fn saved_toy(scene: Scene) -> Shaft? { @kept.value.toys.get(scene.id.name) }
pub fn toy_for(scene: Scene) -> Shaft { saved_toy(scene) else shaft_with(scene.begun) }

pub fn hearts_for(scene: Scene) -> Int { @kept.value.hearts.get(scene.id.name) else 0 }

pub fn keep_scene(scene: Scene) { @kept.change(it => it.scene = scene.id.name) }

pub fn keep_toy(scene: Scene, carved: Shaft) {
  @kept.change(it => it.toys[scene.id.name] = carved)
  @last_known[Int(scene.id)] = carved
}

pub fn keep_hearts(scene: Scene, count: Int) {
  if count > hearts_for(scene) { @kept.change(it => it.hearts[scene.id.name] = count) }
}

fn hear_other_tab() {
  for scene in scenes.all {
    newest = saved_toy(scene)
    if newest == @last_known[Int(scene.id)] { continue }
    @last_known[Int(scene.id)] = newest
    workshop.follow_other_tab(scene)
  }
}

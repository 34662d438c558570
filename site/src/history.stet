// Undo and Redo. Each scene has a history of its own, and borrowed cams have one more.
import extra/undo { History }
import ./rules/scenes { SceneId }
import ./rules/shaft { Shaft }
import ./workshop

const undo_steps = 200

pub type Direction = undo | redo

// A set of cams that has a history.
pub type Toy = own(SceneId) | borrowed

var histories = Map<Toy, History<Shaft>>()

pub live can_undo = @histories.get(workshop.toy)?.can_undo() else false
pub live can_redo = @histories.get(workshop.toy)?.can_redo() else false

pub fn record(toy: Toy, take before: Shaft) {
  @histories.get_or_insert(toy, History.new(max_steps: undo_steps)).record(before)
}

// Takes a toy's cams a step back or forward. Returns false if there's no step to take.
pub fn step(toy: Toy, direction: Direction, edit cams: Shaft) -> Bool {
  edit steps = @histories.get(toy) else return false
  match direction {
    :undo => steps.undo(edit cams)
    :redo => steps.redo(edit cams)
  }
}

pub fn forget(toy: Toy) { _ = @histories.swap_remove(toy) }

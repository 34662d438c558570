// The toy that's on the bench, and every change that can be made to it.
import extra/undo { History }
import ./rules/cam { Cam }
import ./rules/carving { Spot, Tool, carve }
import ./rules/performance { perform }
import ./rules/scenes { Scene, shaft_with }
import ./rules/shaft { Drive, Shaft }
import ./rules/verdict { judge }

// A tool that's on the wood. However far it goes, it's one step to undo.
data Stroke { before: Shaft, last: Spot }

pub var scene = scenes.all[0]
pub var shaft = shaft_with(scenes.all[0].begun)
pub var drive = scenes.all[0].first_cam
pub var tool = Tool.shape

var history = History<Shaft>.new(max_steps: 200)
var stroke: Stroke? = none

pub live wheel = @shaft.cams[Int(@drive)]
pub live show = perform(@scene.couple, @shaft)
pub live outcome = judge(@show, @scene.linger)
pub live is_carving = @stroke is not none
pub live can_undo = @history.can_undo()
pub live can_redo = @history.can_redo()

pub fn open(opened: Scene) {
  end_stroke()
  @scene = opened
  @shaft = shaft_with(opened.begun)
  @drive = opened.first_cam
  @history.clear()
}

pub fn choose_drive(chosen: Drive) {
  end_stroke()
  @drive = chosen
}

pub fn choose_tool(chosen: Tool) {
  end_stroke()
  @tool = chosen
}

pub fn begin_stroke(spot: Spot) {
  end_stroke()
  @stroke = Stroke { before: @shaft, last: spot }
  continue_stroke(spot)
}

pub fn continue_stroke(spot: Spot) {
  if edit @stroke is some(current) {
    carve(edit @shaft.cams[Int(@drive)], @tool, current.last, spot)
    current.last = spot
  }
}

pub fn end_stroke() {
  if @stroke.take() is some(ended) { finish_change(ended.before) }
}

pub fn cancel_stroke() {
  if @stroke.take() is some(canceled) { @shaft = canceled.before }
}

pub fn start_from_blank() { replace_cam(@drive, Cam.blank()) }
pub fn copy_from_partner() { replace_cam(@drive, copy @shaft.cams[Int(@drive.partner())]) }

fn replace_cam(replaced: Drive, take replacement: Cam) {
  end_stroke()
  before = copy @shaft
  @shaft.cams[Int(replaced)] = replacement
  finish_change(before)
}

fn finish_change(take before: Shaft) {
  if before == @shaft { return }
  @history.record(before)
}

pub fn undo_change() {
  end_stroke()
  before = copy @shaft
  if @history.undo(edit @shaft) { reveal_change(before) }
}

pub fn redo_change() {
  end_stroke()
  before = copy @shaft
  if @history.redo(edit @shaft) { reveal_change(before) }
}

// Puts a cam that changed on the bench, so that nothing is undone out of sight.
fn reveal_change(before: Shaft) {
  changed = Drive.all.filter(it => before.cams[Int(it)] != @shaft.cams[Int(it)])
  if not changed.has(@drive) { @drive = changed.first() else @drive }
}

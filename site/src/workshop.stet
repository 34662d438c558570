// The toy that's on the bench, and every change that can be made to it.
import extra/undo { History }
import ./rules/cam { Cam }
import ./rules/carving { Spot, Tool, carve }
import ./rules/performance { perform }
import ./rules/scenes { Scene }
import ./rules/shaft { Drive, Shaft }
import ./rules/verdict { judge }
import ./shelf

// A tool that's on the wood. However far it goes, it's one step to undo.
data Stroke { before: Shaft, last: Spot? }

pub type Lender = toy_maker | friend

pub var scene = shelf.last_scene()
pub var shaft = shelf.toy_for(shelf.last_scene())
pub var drive = shelf.last_scene().first_cam
pub var tool = Tool.shape

// While the cams are borrowed, they aren't saved and win no hearts.
pub var lender: Lender? = none

var history = History<Shaft>.new(max_steps: 200)
var stroke: Stroke? = none

pub live wheel = @shaft.cams[Int(@drive)]
pub live show = perform(@scene.couple, @shaft)
pub live outcome = judge(@show, @scene.linger)
pub live is_carving = @stroke is not none
pub live can_undo = @history.can_undo()
pub live can_redo = @history.can_redo()

pub fn open(opened: Scene) {
  end_stroke()
  @scene = opened
  @drive = opened.first_cam
  fit(shelf.toy_for(opened), from: none)
  shelf.keep_scene(opened)
}

pub fn borrow(from: Lender, take borrowed: Shaft) {
  end_stroke()
  fit(borrowed, from)
}

pub fn give_back() { fit(shelf.toy_for(@scene), from: none) }

pub fn keep_borrowed() {
  fit(copy @shaft, from: none)
  finish_change(shelf.toy_for(@scene))
}

// Puts another set of cams on the shaft, with no history.
fn fit(take fitted: Shaft, from: Lender?) {
  @stroke = none
  @shaft = fitted
  @lender = from
  @history.clear()
}

// The history is dropped, since undoing would erase the other tab's work.
pub fn follow_other_tab() {
  newest = shelf.toy_for(@scene)
  if @lender is none and newest != (@stroke?.before else @shaft) { fit(newest, from: none) }
}

pub fn choose_drive(chosen: Drive) {
  end_stroke()
  @drive = chosen
}

pub fn choose_tool(chosen: Tool) {
  end_stroke()
  @tool = chosen
}

pub fn begin_stroke(spot: Spot) {
  end_stroke()
  @stroke = Stroke { before: @shaft, last: none }
  continue_stroke(spot)
}

pub fn continue_stroke(spot: Spot) {
  if edit @stroke is some(current) {
    carve(edit @shaft.cams[Int(@drive)], @tool, current.last else spot, spot)
    current.last = spot
  }
}

// The stroke goes on, but its next spot isn't joined to its last.
pub fn lift_tool() {
  if edit @stroke is some(current) { current.last = none }
}

pub fn end_stroke() {
  if @stroke.take() is some(ended) { finish_change(ended.before) }
}

pub fn cancel_stroke() {
  if @stroke.take() is some(canceled) { @shaft = canceled.before }
}

pub fn start_from_blank() { replace_cam(@drive, Cam.blank()) }
pub fn copy_from_partner() { replace_cam(@drive, copy @shaft.cams[Int(@drive.partner())]) }

fn replace_cam(replaced: Drive, take replacement: Cam) {
  end_stroke()
  before = copy @shaft
  @shaft.cams[Int(replaced)] = replacement
  finish_change(before)
}

fn finish_change(take before: Shaft) {
  if before == @shaft { return }
  @history.record(before)
  save()
}

fn save() {
  if @lender is none { shelf.keep_toy(@scene, @shaft) }
}

pub fn collect_hearts() {
  if @lender is none { shelf.keep_hearts(@scene, @outcome.hearts.size) }
}

pub fn undo_change() {
  end_stroke()
  before = copy @shaft
  if @history.undo(edit @shaft) { finish_undoing(before) }
}

pub fn redo_change() {
  end_stroke()
  before = copy @shaft
  if @history.redo(edit @shaft) { finish_undoing(before) }
}

// A cam that changed is put on the bench, so that nothing is undone out of sight.
fn finish_undoing(before: Shaft) {
  changed = Drive.all.filter(it => before.cams[Int(it)] != @shaft.cams[Int(it)])
  if not changed.has(@drive) { @drive = changed.first() else @drive }
  save()
}

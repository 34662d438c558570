// The toy that's on the bench, and every change that can be made to it.
import ./history { Direction, Toy }
import ./playback
import ./rules/cam { Cam }
import ./rules/carving { Spot, carve }
import ./rules/height { with_height }
import ./rules/lobes { Lobe }
import ./rules/moving { Grip, Moved, move, without }
import ./rules/performance { perform }
import ./rules/scenes { Scene }
import ./rules/shaft { Drive, Shaft }
import ./rules/verdict { judge }
import ./selection
import ./shelf

// A tool that's on the wood. However far it goes, it's one step to undo.
data Stroke { before: Shaft, last: Spot? = none, hold: Hold? = none }

// What Move has hold of, and where that lobe was at first.
data Hold { lobe: Lobe, grip: Grip }

pub type Lender = toy_maker | friend

pub var scene = shelf.last_scene()
pub var shaft = shelf.toy_for(shelf.last_scene())

// While the cams are borrowed, they aren't saved and win no hearts.
pub var lender: Lender? = none

// The cams that were last borrowed, as they were lent.
var lent = Shaft.blank()

var stroke: Stroke? = none

pub live toy: Toy = if @lender is none { :own(@scene.id) } else { :borrowed }

pub live show = perform(@scene.couple, @shaft)
pub live outcome = judge(@show, @scene.linger)
pub live is_carving = @stroke is not none

pub fn open(opened: Scene) {
  end_stroke()
  @scene = opened
  fit(shelf.toy_for(opened), from: none)
  selection.choose_drive(opened.first_cam)
  shelf.keep_scene(opened)
}

pub fn borrow(from: Lender, take borrowed: Shaft) {
  end_stroke()
  @lent = borrowed
  fit(borrowed, from)
}

pub fn has_carved_loan() -> Bool { @lender is not none and @shaft != @lent }

pub fn give_back() { fit(shelf.toy_for(@scene), from: none) }

pub fn keep_borrowed() {
  fit(copy @shaft, from: none)
  finish_change(shelf.toy_for(@scene))
}

// Puts another set of cams on the shaft. That ends any loan, and its history with it.
fn fit(take fitted: Shaft, from: Lender?) {
  changes_wheel = fitted.cams[Int(selection.drive)] != selection.wheel
  @stroke = none
  @shaft = fitted
  @lender = from
  if changes_wheel { selection.choose_lobe_at_crank() }
  history.forget(:borrowed)
}

// A scene that another tab has changed loses its history, since undoing would erase that work.
pub fn follow_other_tab(changed: Scene) {
  history.forget(:own(changed.id))
  if @toy == :own(changed.id) { fit(shelf.toy_for(changed), from: none) }
}

pub fn begin_stroke(spot: Spot) {
  end_stroke()
  @stroke = Stroke { before: @shaft }
  continue_stroke(spot)
}

pub fn continue_stroke(spot: Spot) {
  if edit @stroke is some(current) and selection.tool.cutter is some(cutter) {
    carve(edit @shaft.cams[Int(selection.drive)], cutter, current.last else spot, spot)
    current.last = spot
  }
}

// The stroke goes on, but its next spot isn't joined to its last.
pub fn lift_tool() {
  if edit @stroke is some(current) { current.last = none }
}

pub fn begin_move(grip: Grip) {
  end_stroke()
  held = selection.lobe else return
  playback.pause()
  @stroke = Stroke { before: @shaft, hold: Hold { lobe: held, grip } }
}

// `degrees` is the whole way since the move began, and it's applied to the cam as it was then.
pub fn continue_move(degrees: Int) {
  if @stroke is some(current) and current.hold is some(hold) {
    show_move(move(current.before.cams[Int(selection.drive)], hold.lobe, hold.grip, degrees))
  }
}

fn show_move(take moved: Moved) {
  selection.follow(moved)
  if moved.wheel != selection.wheel { @shaft.cams[Int(selection.drive)] = moved.wheel }
}

pub fn move_lobe(grip: Grip, degrees: Int) {
  begin_move(grip)
  continue_move(degrees)
  end_stroke()
}

pub fn set_lobe_height(wanted: Size) {
  begin_move(:body)
  if selection.lobe is some(held) { show_move(with_height(selection.wheel, held, wanted)) }
  end_stroke()
}

pub fn remove_lobe() {
  removed = selection.lobe else return
  playback.pause()
  replace_cam(without(selection.wheel, removed))
}

pub fn end_stroke() {
  ended = @stroke.take() else return

  // A crank that a jam has pushed back in the course of a move now stays there.
  if ended.hold is not none { playback.pause() }
  finish_change(ended.before)
}

pub fn cancel_stroke() {
  canceled = @stroke.take() else return
  @shaft = canceled.before
  if canceled.hold is some(hold) { selection.choose_lobe_near(hold.lobe.start) }
}

pub fn start_from_blank() { replace_cam(Cam.blank()) }

pub fn copy_from_partner() {
  replace_cam(copy @shaft.cams[Int(selection.drive.partner())])
}

fn replace_cam(take replacement: Cam) {
  end_stroke()
  before = copy @shaft
  @shaft.cams[Int(selection.drive)] = replacement
  selection.choose_lobe_at_crank()
  finish_change(before)
}

fn finish_change(take before: Shaft) {
  if before == @shaft { return }
  history.record(@toy, before)
  save()
}

fn save() {
  if @lender is none { shelf.keep_toy(@scene, @shaft) }
}

pub fn collect_hearts() {
  if @lender is none { shelf.keep_hearts(@scene, @outcome.hearts.size) }
}

// A cam that changed is put on the bench, so that nothing is undone out of sight.
pub fn undo_or_redo(direction: Direction) {
  end_stroke()
  before = copy @shaft
  if not history.step(@toy, direction, edit @shaft) { return }
  changed = Drive.all.filter(it => before.cams[Int(it)] != @shaft.cams[Int(it)])
  shown = changed.first_where(it => it == selection.drive) else changed.first() else selection.drive
  selection.choose_drive(shown)
  save()
}

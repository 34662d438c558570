// The scene that's open, the six cams on its shaft, and whose they are. Other files can change only
// the cam on the bench, so only this one can end a loan.
import ./history { Direction, Toy }
import ./pointer
import ./rules/cam { Cam }
import ./rules/performance { perform }
import ./rules/scenes { Scene }
import ./rules/shaft { Drive, Shaft }
import ./rules/verdict { judge }
import ./selection
import ./shelf

pub type Lender = toy_maker | friend

// `lent` is the cams as they were when they were borrowed.
data Loan { lender: Lender, lent: Shaft }

pub var scene = shelf.last_scene()
pub var shaft = shelf.toy_for(shelf.last_scene())

// While the cams are borrowed, they aren't saved and win no hearts.
var loan: Loan? = none

pub live lender: Lender? = @loan?.lender
pub live toy: Toy = if @loan is none { :own(@scene.id) } else { :borrowed }
pub live show = perform(@scene.couple, @shaft)
pub live outcome = judge(@show, @scene.linger)

pub fn open(opened: Scene) {
  pointer.finish()
  @scene = opened
  fit(shelf.toy_for(opened), from: none)
  selection.choose_drive(opened.first_cam)
  shelf.keep_scene(opened)
}

pub fn borrow(from: Lender, take borrowed: Shaft) {
  pointer.finish()
  fit(borrowed, from)
}

pub fn has_carved_loan() -> Bool { @loan is some(loan) and loan.lent != @shaft }

pub fn give_back() { fit(shelf.toy_for(@scene), from: none) }

pub fn keep_borrowed() {
  fit(copy @shaft, from: none)
  finish_change(shelf.toy_for(@scene))
}

// A scene that another tab has changed loses its history, since undoing would erase that work.
pub fn follow_other_tab(changed: Scene) {
  history.forget(:own(changed.id))
  if @toy == :own(changed.id) { fit(shelf.toy_for(changed), from: none) }
}

// Puts another set of cams on the shaft. That ends any loan, and its history with it.
fn fit(take fitted: Shaft, from: Lender?) {
  changes_wheel = fitted.cams[Int(selection.drive)] != selection.wheel
  pointer.forget()
  history.forget(:borrowed)
  @loan = from.map(it => Loan { lender: it, lent: fitted })
  @shaft = fitted
  if changes_wheel { selection.choose_lobe_at_crank() }
}

// Gives the cam on the bench another outline. The toy follows it, but nothing is saved until
// `keep_cam`.
pub fn try_cam(take wheel: Cam) {
  if wheel != selection.wheel { @shaft.cams[Int(selection.drive)] = wheel }
}

// Saves the cam on the bench, as one step that Undo takes back to `before`.
pub fn keep_cam(take before: Cam) {
  var earlier = copy @shaft
  earlier.cams[Int(selection.drive)] = before
  finish_change(earlier)
}

fn finish_change(take before: Shaft) {
  if before == @shaft { return }
  history.record(@toy, before)
  save()
}

// A cam that changed is put on the bench, so that nothing is undone out of sight.
pub fn undo_or_redo(direction: Direction) {
  pointer.finish()
  before = copy @shaft
  if not history.step(@toy, direction, edit @shaft) { return }
  changed = Drive.all.filter(it => before.cams[Int(it)] != @shaft.cams[Int(it)])
  shown = changed.first_where(it => it == selection.drive) else changed.first() else selection.drive
  selection.choose_drive(shown)
  save()
}

fn save() {
  if @loan is none { shelf.keep_toy(@scene, @shaft) }
}

pub fn collect_hearts() {
  if @loan is none { shelf.keep_hearts(@scene, @outcome.hearts.size) }
}

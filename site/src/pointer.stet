// A pointer that's at work on the wood. With a cutter it makes a stroke, and with Move a drag.
// However far either goes, it's one step to undo.
import ./entries
import ./layout
import ./playback
import ./rules/cam { Cam }
import ./rules/carving { Cutter, Spot, carve }
import ./rules/lobes { Lobe, nearest_lobe }
import ./rules/moving { Grip, move }
import ./rules/shaft { Drive }
import ./selection
import ./workshop

// Where a pointer is in a picture of a cam. `angle` goes on below 0° and past 360°, so no drag can
// jump the plate. A press takes a lobe that's within `reach` degrees. A picture that can't be
// carved, such as a lane, gives no `spot`.
pub data Place { drive: Drive, angle: F64, reach: Int, spot: Spot? = none }

// `before` is the cam on the bench, as it was at the press.
data Gesture { pointer_id: Int, before: Cam, work: Work }

type Work = stroke(Stroke) | drag(Drag)

// The next spot is joined to the `last`, unless the pointer has been off the wood since.
data Stroke { cutter: Cutter, last: Spot? = none }

// `lobe` is as it was at the press. The pointer has gone from one angle to the other since.
data Drag { lobe: Lobe, grip: Grip, from: F64, to: F64 }

var gesture: Gesture? = none

// A handle hears a press just before its picture does.
var pressed_handle: Grip? = none

pub live is_at_work = @gesture is not none

// The angle that a drag has got to.
pub fn drag_angle() -> F64? {
  if @gesture?.work is some(:drag(drag)) { drag.to } else { none }
}

pub fn press_handle(grip: Grip) { @pressed_handle = grip }

// Returns whether the press began a stroke or a drag.
pub fn press(event: PointerEvent, place: Place?) -> ignorable Bool {
  layout.lock(event)
  handle = @pressed_handle.take()
  if event.button != 0 or @is_at_work { return false }
  pressed = place else return false
  match selection.tool.cutter {
    some(cutter) => begin_stroke(event, pressed, cutter)
    none => begin_drag(event, pressed, handle)
  }

  @is_at_work
}

pub fn follow(event: PointerEvent, place: Place?) {
  if not is_its_pointer(event) { return }
  if edit @gesture is some(current) {
    match edit current.work {
      :stroke(stroke) => cut_to(place?.spot, edit stroke)
      :drag(drag) => if place is some(it) { drag_to(it.angle, edit drag, current.before) }
    }
  }
}

pub fn release(event: PointerEvent) {
  if is_its_pointer(event) { finish() }
}

// The browser has taken the pointer away.
pub fn lose(event: PointerEvent) {
  if is_its_pointer(event) { cancel() }
}

// Any other pointer, such as a second finger, is ignored.
fn is_its_pointer(event: PointerEvent) -> Bool { @gesture?.pointer_id == event.id }

// Ends any stroke or drag, and keeps what it did.
pub fn finish() {
  ended = @gesture.take() else return

  // A crank that a jam has pushed back in the course of a drag now stays there.
  if ended.work is :drag(_) { playback.pause() }
  workshop.keep_cam(ended.before)
}

// Ends it, and takes back what it did.
pub fn cancel() {
  canceled = @gesture.take() else return
  workshop.try_cam(canceled.before)
  if canceled.work is :drag(drag) { selection.choose_lobe_near(drag.lobe.start) }
}

// Ends it and does neither, for when its cam has been taken off the shaft.
pub fn forget() { @gesture = none }

fn begin_stroke(event: PointerEvent, place: Place, cutter: Cutter) {
  if place.spot is none { return }
  @gesture = Gesture {
    pointer_id: event.id,
    before: selection.wheel,
    work: :stroke(Stroke { cutter }),
  }

  follow(event, place)
}

// The crank follows a cutter, so the toy shows what each cut does.
fn cut_to(spot: Spot?, edit stroke: Stroke) {
  if spot is some(next) {
    var wheel = copy selection.wheel
    carve(edit wheel, stroke.cutter, stroke.last else next, next)
    workshop.try_cam(wheel)
    playback.seek(next.spoke)
  }

  stroke.last = spot
}

// Takes hold of a handle, or else of a lobe that's within reach.
fn begin_drag(event: PointerEvent, place: Place, handle: Grip?) {
  // A mouse is about to take the focus from any field, whose entry would then end the drag.
  if not event.touch { entries.send() }
  grip = handle else choose_at(place) else return
  lobe = selection.lobe else return
  playback.pause()
  drag = Drag { lobe, grip, from: place.angle, to: place.angle }
  @gesture = Gesture { pointer_id: event.id, before: selection.wheel, work: :drag(drag) }
}

fn choose_at(place: Place) -> Grip? {
  angle = whole(place.angle)
  lobe = try nearest_lobe(workshop.shaft.cams[Int(place.drive)], angle)
  if lobe.distance_to(angle) > place.reach { return none }
  if place.drive == selection.drive and lobe == selection.lobe {
    return grip_at(lobe, angle, place.reach)
  }

  selection.choose_drive(place.drive)
  selection.choose_lobe_near(angle)
  :body
}

// The chosen lobe's very ends count as its handles, if that leaves enough of it to hold.
fn grip_at(lobe: Lobe, angle: Int, reach: Int) -> Grip {
  if lobe.end - lobe.start < 4 * reach { return :body }
  if angle < lobe.start + reach { :start } else if angle > lobe.end - reach { :end } else { :body }
}

// The whole way since the press is applied to the cam as it was then, so dragging back restores it.
fn drag_to(angle: F64, edit drag: Drag, before: Cam) {
  drag.to = angle
  moved = move(before, drag.lobe, drag.grip, whole(drag.to - drag.from))
  selection.follow(moved)
  workshop.try_cam(moved.wheel)
}

fn whole(degrees: F64) -> Int { degrees.round().to_int_clamped() }

// Choosing and dragging a lobe with a pointer. Each picture gives the pointer's place in degrees,
// which go on below 0° and past 360°, so no drag can jump the plate.
import ./entries
import ./rules/lobes { Lobe, nearest_lobe }
import ./rules/moving { Grip }
import ./rules/shaft { Drive }
import ./selection
import ./workshop

var pointer_id = 0
var pressed_angle = 0.0

// A handle hears a press just before its picture does.
var pressed_handle: Grip? = none

pub fn press_handle(grip: Grip) { @pressed_handle = grip }

// Takes hold of a handle, or else of a lobe that's within `reach` degrees. Returns whether it did.
pub fn press(event: PointerEvent, drive: Drive, angle: F64, reach: Int) -> Bool {
  handle = @pressed_handle.take()
  if selection.tool != :move or event.button != 0 or workshop.is_carving { return false }

  // A mouse is about to take the focus from any field, whose entry would then end the drag.
  if not event.touch { entries.send() }
  grip = handle else choose_at(drive, whole(angle), reach) else return false
  @pointer_id = event.id
  @pressed_angle = angle
  workshop.begin_move(grip)
  true
}

fn choose_at(drive: Drive, angle: Int, reach: Int) -> Grip? {
  lobe = try nearest_lobe(workshop.shaft.cams[Int(drive)], angle)
  if lobe.distance_to(angle) > reach { return none }
  if drive == selection.drive and lobe == selection.lobe { return grip_at(lobe, angle, reach) }
  selection.choose_drive(drive)
  selection.choose_lobe_near(angle)
  :body
}

// The chosen lobe's very ends count as its handles, if that leaves enough of it to hold.
fn grip_at(lobe: Lobe, angle: Int, reach: Int) -> Grip {
  if lobe.end - lobe.start < 4 * reach { return :body }
  if angle < lobe.start + reach { :start } else if angle > lobe.end - reach { :end } else { :body }
}

pub fn is_held_by(event: PointerEvent) -> Bool {
  selection.tool == :move and workshop.is_carving and event.id == @pointer_id
}

pub fn drag_to(angle: F64) { workshop.continue_move(whole(angle - @pressed_angle)) }

fn whole(degrees: F64) -> Int { degrees.round().to_int_clamped() }

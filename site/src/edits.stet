// The changes that a key, a button or an entry makes to the cam on the bench. Each is made all at
// once, and is one step to undo.
import ./playback
import ./pointer
import ./rules/cam { Cam, mm, spoke_at }
import ./rules/carving { Cutter, Spot, carve, nearest_radius }
import ./rules/height { with_height }
import ./rules/moving { Grip, Moved, move, without }
import ./selection
import ./workshop

// Cuts so many millimeters out from the edge, or in from it if that's negative.
pub fn carve_at_chisel(cutter: Cutter, millimeters: Int) {
  var wheel = copy selection.wheel
  spoke = spoke_at(playback.wanted_frame)
  spot = Spot { spoke, radius: nearest_radius(wheel.radii[spoke] + millimeters * mm) }
  carve(edit wheel, cutter, spot, spot)
  change_cam(wheel)
}

pub fn move_lobe(grip: Grip, degrees: Int) {
  if selection.lobe is some(lobe) { make_move(move(selection.wheel, lobe, grip, degrees)) }
}

pub fn set_lobe_height(wanted: Size) {
  if selection.lobe is some(lobe) { make_move(with_height(selection.wheel, lobe, wanted)) }
}

// The crank stays where it is if the move frees a jam, and stays back if a jam pushes it back.
fn make_move(take moved: Moved) {
  playback.pause()
  selection.follow(moved)
  change_cam(moved.wheel)
  playback.pause()
}

pub fn remove_lobe() {
  removed = selection.lobe else return
  playback.pause()
  replace_cam(without(selection.wheel, removed))
}

pub fn start_from_blank() { replace_cam(Cam.blank()) }

pub fn copy_from_partner() {
  replace_cam(copy workshop.shaft.cams[Int(selection.drive.partner())])
}

// The chosen lobe is gone, so another is chosen.
fn replace_cam(take replacement: Cam) {
  change_cam(replacement)
  selection.choose_lobe_at_crank()
}

fn change_cam(take changed: Cam) {
  pointer.finish()
  before = copy selection.wheel
  workshop.try_cam(changed)
  workshop.keep_cam(before)
}

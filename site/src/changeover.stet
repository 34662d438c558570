// Every way to put other cams on the shaft. Each would drop any that are borrowed, so they all ask
// here first.
import widgets/dialog
import ./playback
import ./pointer
import ./rules/link { Gift }
import ./rules/scenes { Scene }
import ./workshop

pub type Destination = scene(Scene) | toy_makers_cams | gift(Gift) | own_cams

// A link can arrive while the question is showing, and it's then the link that's asked about.
pub action go_to(take destination: Destination) {
  restart if running

  pointer.finish()
  if workshop.has_carved_loan() {
    is_agreed = await dialog.confirm(
      "Drop your carving?",
      detail: "You’ve carved on borrowed cams, and that isn’t saved. To keep it, choose “Replace mine with these” first.",
      accept: "Drop it",
      decline: "Keep carving",
      is_destructive: true,
    )

    if not is_agreed { return }
  }

  match take destination {
    :scene(scene) => playback.begin(scene)
    :toy_makers_cams => {
      workshop.borrow(:toy_maker, scenes.shaft_with(workshop.scene.solution))
      playback.play_from_start()
    }
    :gift(gift) => {
      playback.begin(scenes.all[Int(gift.scene)])
      workshop.borrow(:friend, gift.carved)
    }
    :own_cams => workshop.give_back()
  }
}

// Sending a toy to a friend, and opening one that was sent.
import browser
import router
import widgets/toasts
import ./changeover
import ./rules/link { Gift }
import ./workshop

pub action copy_link() {
  skip if running

  gift = Gift { scene: workshop.scene.id, carved: workshop.shaft }
  address = "{window.origin}{window.location.pathname}#{link.write(gift)}"
  if await Clipboard.write(address) {
    toasts.show("Copied a link to this toy.", kind: :success)
  } else {
    toasts.show("This browser wouldn’t copy the link.", kind: :error)
  }
}

task open_link {
  restart on router.fragment()

  text = router.fragment()
  if text.is_empty() { return }
  if link.parse(text) is some(gift) {
    // A link's arrival declines any question that's showing, so its own has to come after that.
    await sleep(0ms)
    changeover.go_to(:gift(gift))
  } else {
    toasts.show("That link doesn’t hold a whole toy. It may have been cut short.", kind: :warning)
  }

  // The address would soon stop matching what's on the bench.
  router.replace("#")
}

// Keeps the page still while a pointer is down on the cam or in a lane. The replay, the goals and
// the caption change as the wood does. If their panels changed in height, they'd push the wood
// about, or shorten the page so that the browser scrolled it. So each keeps the height that it had.
// That ends with the release. A few rules in the style sheets keep the page from shifting then.
import page
import ./pointer

pub table Panel | label: Str {
  brief         | "The scene"
  theater       | "The toy"
  workbench     | "The workbench"
  replay        | "Replay"
  timing        | "Timing"
}

// In pixels, as of the latest press.
var heights = Map<Panel, F64>()

// A second finger may come and go in the middle of a stroke or a drag.
pub live is_locked = wait_for_release.running or pointer.is_at_work

pub fn locked_height(panel: Panel) -> F64? {
  if @is_locked { @heights.get(panel) } else { none }
}

// A press calls this before it changes anything.
pub fn lock(event: PointerEvent) {
  if event.button != 0 { return }
  for panel in Panel.all {
    if page.rect(".panel.{panel.name}") is some(box) { @heights[panel] = box.height }
  }

  wait_for_release()
}

action wait_for_release() {
  skip if running

  await Window.wait_for(["pointerup", "pointercancel"])
}

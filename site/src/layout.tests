// Nothing moves under a pointer that's down.
import test_tabs { BrowserTab, css, open_blank_tab, open_tab }
import ./gestures { aim, drawn_radii, open_scene, replay_rows, sweep }
import ./rules/geometry { polar }

with test_tabs

fn pencil_ten_notches(tab: BrowserTab) {
  open_scene(tab, :sunday)
  tab.click("Pencil")
  for start in 60..300 by 24 { sweep(tab, start, start + 3, 32) }
  expect replay_rows(tab).size == 10
}

// Returns how far the page went.
fn scroll_down(tab: BrowserTab, pixels: F64) -> F64 {
  top = tab.bounding_box(css("main")).y
  tab.scroll_by(css(".lathe"), 0.0, pixels)
  top - tab.bounding_box(css("main")).y
}

test "on a scrolled tablet, the cam stays under a finger whose stroke shortens the replay" {
  set_time_limit(120s)
  tab = open_blank_tab()
  tab.add_touch_screen()
  tab.visit("/")
  tab.resize(1024, 1292)
  pencil_ten_notches(tab)
  expect scroll_down(tab, 176.0) == 176.0
  lathe = css(".lathe")
  place = tab.bounding_box(lathe)
  for degrees in 30..=50 by 5 {
    point = polar(55.0, F64(degrees))
    if degrees == 30 {
      tab.finger_down(lathe, point.x, point.y)
    } else {
      tab.finger_move(lathe, point.x, point.y)
    }

    expect tab.bounding_box(lathe) == place
  }

  tab.finger_up()
  expect drawn_radii(tab)[11..52] == List.filled(19, 40) + List.filled(21, 55) + [40]
  expect tab.texts(css(".incidents strong")) == ["A rod jams"]
}

test "so it does under a mouse, with the page scrolled to the bottom" {
  set_time_limit(120s)
  tab = open_tab("/")
  tab.resize(1024, 1600)
  pencil_ten_notches(tab)
  expect scroll_down(tab, 2000.0) > 0.0
  place = tab.bounding_box(css(".lathe"))
  for degrees in 30..=50 by 5 {
    aim(tab, degrees, 55)
    if degrees == 30 { tab.pointer_down() }
    expect tab.bounding_box(css(".lathe")) == place
  }

  tab.pointer_up()
  expect drawn_radii(tab)[11..52] == List.filled(19, 40) + List.filled(21, 55) + [40]
  expect tab.texts(css(".incidents strong")) == ["A rod jams"]
}

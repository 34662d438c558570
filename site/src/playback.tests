// Turning the crank, by the motor and by hand.
import test_tabs { css, open_tab, wait }
import ./gestures { drawn_radius, open_scene }

with test_tabs

test "the crank makes one turn and stops, and can then be turned again" {
  set_time_limit(120s)
  tab = open_tab("/")
  tab.set_frame_rate(10)
  tab.click("Turn the crank")
  wait(12s)
  tab.set_frame_rate(60)
  expect tab.texts(css(".angle")) == ["360°"] and tab.is_disabled("Next frame")
  tab.click("Turn the crank")
  wait(2s)
  tab.click("Pause")
  wait(2s)
  expect tab.value("Crank angle").to_int() is some(88..=90)
}

test "winding the crank by hand goes no further than one turn" {
  tab = open_tab("/")
  grip = css(".crank-grip")
  box = tab.bounding_box(grip)
  (x, y) = (box.width / 2.0, box.height / 2.0)
  tab.point_at(grip, x, y - 30.0)
  tab.pointer_down()
  var angles = List<Int>()
  for (dx, dy) in [(-30.0, 0.0), (0.0, 30.0), (30.0, 0.0), (0.0, -30.0), (-30.0, 0.0)] {
    tab.point_at(grip, x + dx, y + dy)
    angles.push(tab.value("Crank angle").to_int() else -1)
  }

  tab.pointer_up()
  tab.point_at(grip, x, y - 30.0)
  expect angles == [90, 180, 270, 360, 360] and tab.value("Crank angle") == "360"
}

test "another scene begins at rest, with nothing to undo" {
  tab = open_tab("/")
  tab.click("Trace Pia’s neck")
  tab.click("Turn the crank")
  wait(1s)
  open_scene(tab, :flowers)
  wait(1s)
  expect tab.texts(css(".brief h2")) == ["Hands Full"] and tab.value("Crank angle") == "0"
  expect tab.is_disabled("Undo") and drawn_radius(tab, 180) == 40
}

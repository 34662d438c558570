// Carving with a pointer, by Shape, Pencil and Sand.
import test_tabs { css, open_tab }
import ./gestures {
  aim, click_row, drawn_outline, drawn_radii, drawn_radius, open_touch_screen, raise, replay_rows,
  rub, sunday_best, sweep, sweep_cam,
}
import ./rules/cam { Cam }
import ./views/paths { outline }

with test_tabs

test "one stroke on Otto's neck makes them kiss, and is one step to undo" {
  tab = open_tab("/")
  sweep(tab, 130, 190, 64)
  expect drawn_radius(tab, 160) == 64 and drawn_radius(tab, 300) == 40
  expect tab.texts(css(".angle")) == ["190°"] and tab.count(css(".is-smitten")) == 2
  tab.click("Undo")
  expect drawn_radius(tab, 130) == 40 and tab.is_disabled("Undo")
  tab.click("Redo")
  expect drawn_radius(tab, 160) == 64
}

test "hovering carves nothing, and nor does a press on the hub" {
  tab = open_tab("/")
  aim(tab, 90, 60)
  sweep(tab, 90, 180, 5)
  expect drawn_radius(tab, 90) == 40 and tab.is_disabled("Undo")
}

test "a stroke across the hub doesn't sweep round the cam" {
  tab = open_tab("/")
  tab.click("Pencil")
  aim(tab, 100, 60)
  tab.pointer_down()
  aim(tab, 180, 5)
  aim(tab, 260, 60)
  tab.pointer_up()
  expect [100, 180, 260].map(degrees => drawn_radius(tab, degrees)) == [60, 40, 60]
}

test "a press of Shape over the plate leaves nothing to undo, as its hint says" {
  tab = open_tab("/")
  expect tab.has_text(css(".advice"), "a press over it carves nothing")
  sweep(tab, 0, 0, 60)
  raise(tab, 10, 2)
  expect tab.is_disabled("Fresh blank") and tab.is_disabled("Undo")
}

test "a second finger is ignored, and a canceled touch leaves the cam as it was" {
  tab = open_touch_screen()
  lathe = css(".lathe")
  tab.finger_down(lathe, 0.0, 80.0)
  tab.finger_down(lathe, 80.0, 0.0, finger: 2)
  tab.finger_move(lathe, 60.0, 0.0, finger: 2)
  tab.finger_up(finger: 2)
  expect drawn_radius(tab, 180) == 70 and drawn_radius(tab, 90) == 40
  tab.cancel_touch()
  expect drawn_radius(tab, 180) == 40 and tab.is_disabled("Undo")
}

test "Escape or Undo in the middle of a stroke takes all of it back" {
  tab = open_tab("/")
  aim(tab, 150, 60)
  tab.pointer_down()
  aim(tab, 170, 60)
  tab.press(each("escape", "ctrl+z"))
  aim(tab, 200, 60)
  tab.pointer_up()
  expect tab.is_disabled("Fresh blank") and tab.is_disabled("Undo")
}

test "a tool's key ends a stroke, and keeps what it did" {
  tab = sunday_best()
  aim(tab, 150, 60)
  tab.pointer_down()
  aim(tab, 170, 60)
  tab.press("2")
  aim(tab, 250, 60)
  tab.pointer_up()
  expect tab.attribute("Pencil", "aria-pressed") == "true"
  expect drawn_radii(tab)[150..171] == List.filled(21, 60) and drawn_radius(tab, 250) == 40
  tab.click("Undo")
  expect drawn_outline(tab) == outline(Cam.blank()) and tab.is_disabled("Undo")
}

test "Pencil goes no further than 70 mm from the shaft, and no nearer than 30 mm" {
  tab = sunday_best()
  tab.click("Pencil")
  sweep(tab, 100, 110, 85)
  sweep(tab, 200, 210, 20)
  expect drawn_radii(tab)[99..112] == [40] + List.filled(11, 70) + [40]
  expect drawn_radii(tab)[199..212] == [40] + List.filled(11, 30) + [40]
}

test "a penciled cliff is marked, and stops the crank" {
  tab = open_tab("/")
  expect tab.count(css(".steep")) == 0
  tab.click("Pencil")
  sweep(tab, 90, 180, 60)
  tab.type("Crank angle", "300")
  expect tab.count(css(".steep")) == 1 and tab.value("Crank angle") == "80"
  expect tab.is_disabled("Next frame")
}

test "a jam's advice is to shape the red edge, which frees the crank even beside the plate" {
  tab = sunday_best()
  tab.click("Pencil")
  sweep(tab, 11, 60, 60)
  expect tab.texts(css(".incidents strong")) == ["A rod jams"] and tab.value("Crank angle") == "1"
  expect tab.texts(css(".caption span"))
    == ["The rise is too steep for the crank to go on. Go over the red edge with Shape."]
  tab.click("Shape")
  sweep(tab, 11, 20, 50)
  tab.type("Crank angle", "360")
  expect tab.value("Crank angle") == "360"
  expect tab.texts(css(".incidents strong")) == ["A rod bounces"]
  expect tab.texts(css(".incidents small")) == ["Otto’s neck cam, at 60°"]
  expect tab.texts(css(".incidents .when")) == ["79°"]
}

test "a jam is explained, and sanding frees it" {
  tab = open_tab("/")
  tab.click("Pencil")
  sweep(tab, 90, 100, 44)
  expect tab.texts(css(".caption strong")) == ["A rod jams · Otto’s neck cam, at 90°"]
  tab.click("Sand")
  sweep(tab, 88, 92, 44)
  expect tab.texts(css(".incidents strong")) == ["Otto’s nose bumps Pia’s face"]
}

test "one rub of Sand frees a cliff of 6 mm, and leaves the drop beyond it" {
  set_time_limit(120s)
  tab = sunday_best()
  tab.click("Pencil")
  sweep(tab, 150, 200, 46)
  expect replay_rows(tab) == ["A rod jams 140°"]
  tab.click("Sand")
  rub(tab, 145, 155)
  expect replay_rows(tab) == ["A rod bounces 211°"]
}

test "a rub of Sand beside the plate leaves a toy that meets all three goals" {
  set_time_limit(120s)
  tab = open_tab("/")
  sweep(tab, 135, 225, 66)
  sweep_cam(tab, "Otto’s arm", 200, 340, 30)
  expect tab.count(css(".goals .met")) == 3
  tab.click("Sand")
  rub(tab, 325, 335)
  expect tab.count(css(".steep")) == 0 and tab.count(css(".goals .met")) == 3
}

test "a crest that Shape left bounces the rod, and the advice, which fits a phone, leads to Sand" {
  set_time_limit(120s)
  tab = sunday_best()
  for (from, to, millimeters) in [(210, 250, 60), (160, 220, 65), (140, 210, 55)] {
    sweep(tab, from, to, millimeters)
  }

  expect replay_rows(tab) == ["A rod bounces 238°"]
  click_row(tab, 1)
  expect tab.texts(css(".caption strong")) == ["A rod bounces · Otto’s neck cam, at 230°"]
  expect tab.texts(css(".caption span"))
    == ["The rod flew off there. Give a drop a ramp with Shape, or round a crest with Sand."]
  for width in [320, 360] {
    tab.resize(width, 1700)
    (caption, words) = (tab.bounding_box(css(".caption")), tab.bounding_box(css(".caption p")))
    expect caption.y <= words.y and words.y + words.height <= caption.y + caption.height
    expect not tab.overflows_horizontally(css(".caption"))
  }

  tab.click("Sand")
  rub(tab, 225, 235)
  expect replay_rows(tab).is_empty()
  tab.click("Help")
  expect tab.has_text(css("dialog"), "So can a sharp crest, even one that Shape left.")
}

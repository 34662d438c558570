import random
import test_tabs { BrowserTab, css, open_tab, wait }
import ./gestures {
  aim, cam_on_bench, click_row, drawn_radii, drawn_radius, hearts_kept, open_touch_screen, raise,
  replay_rows, rub, sunday_best, sweep, sweep_cam, watch_toy_maker,
}

with test_tabs

test "one stroke on Otto's neck makes them kiss, and is one step to undo" {
  tab = open_tab("/")
  sweep(tab, 130, 190, 64)
  expect drawn_radius(tab, 160) == 64 and drawn_radius(tab, 300) == 40
  expect tab.texts(css(".angle")) == ["190°"] and tab.count(css(".is-smitten")) == 2
  tab.click("Undo")
  expect drawn_radius(tab, 130) == 40 and tab.is_disabled("Undo")
  tab.click("Redo")
  expect drawn_radius(tab, 160) == 64
}

test "a penciled cliff is marked, and stops the crank" {
  tab = open_tab("/")
  expect tab.count(css(".steep")) == 0
  tab.click("Pencil")
  sweep(tab, 90, 180, 60)
  tab.type("Crank angle", "300")
  expect tab.count(css(".steep")) == 1 and tab.value("Crank angle") == "80"
  expect tab.is_disabled("Next frame")
}

test "hovering carves nothing, and nor does a press on the hub" {
  tab = open_tab("/")
  aim(tab, 90, 60)
  sweep(tab, 90, 180, 5)
  expect drawn_radius(tab, 90) == 40 and tab.is_disabled("Undo")
}

test "Undo brings back the cam that it changes" {
  tab = open_tab("/")
  raise(tab, 100, 3)
  tab.click("Pia’s waist")
  expect drawn_radius(tab, 180) == 60
  tab.click("Undo")
  expect cam_on_bench(tab) == "Otto’s neck"
  expect drawn_radius(tab, 100) == 42
}

test "a cam can be traced from its partner, or begun again" {
  tab = open_tab("/")
  tab.click("Trace Pia’s neck")
  expect drawn_radius(tab, 140) == 66 and tab.is_disabled("Trace Pia’s neck")
  tab.click("Fresh blank")
  expect drawn_radius(tab, 140) == 40 and tab.is_disabled("Fresh blank")
}

test "a second finger is ignored, and a canceled touch leaves the cam as it was" {
  tab = open_touch_screen()
  lathe = css(".lathe")
  tab.finger_down(lathe, 0.0, 80.0)
  tab.finger_down(lathe, 80.0, 0.0, finger: 2)
  tab.finger_move(lathe, 60.0, 0.0, finger: 2)
  tab.finger_up(finger: 2)
  expect drawn_radius(tab, 180) == 70 and drawn_radius(tab, 90) == 40
  tab.cancel_touch()
  expect drawn_radius(tab, 180) == 40 and tab.is_disabled("Undo")
}

test "a jam is explained, and sanding frees it" {
  tab = open_tab("/")
  tab.click("Pencil")
  sweep(tab, 90, 100, 44)
  expect tab.texts(css(".caption strong")) == ["A rod jams · Otto’s neck cam, at 90°"]
  tab.click("Sand")
  sweep(tab, 88, 92, 44)
  expect tab.texts(css(".incidents strong")) == ["Otto’s nose bumps Pia’s face"]
}

test "a rub of Sand beside the plate leaves a toy that meets all three goals" {
  set_time_limit(120s)
  tab = open_tab("/")
  sweep(tab, 135, 225, 66)
  sweep_cam(tab, "Otto’s arm", 200, 340, 30)
  expect tab.count(css(".goals .met")) == 3
  tab.click("Sand")
  rub(tab, 325, 335)
  expect tab.count(css(".steep")) == 0 and tab.count(css(".goals .met")) == 3
}

test "one rub of Sand frees a cliff of 6 mm, and leaves the drop beyond it" {
  set_time_limit(120s)
  tab = sunday_best()
  tab.click("Pencil")
  sweep(tab, 150, 200, 46)
  expect replay_rows(tab) == ["A rod jams 140°"]
  tab.click("Sand")
  rub(tab, 145, 155)
  expect replay_rows(tab) == ["A rod bounces 211°"]
}

test "Sand's hint doesn't invite sanding a jam" {
  tab = open_tab("/")
  tab.click("Sand")
  expect tab.texts(css(".advice"))
    == ["Rub over a rough patch to smooth it. More wood tilts the head back."]
}

test "the page fits a phone and a tablet" {
  tab = open_tab("/")
  tab.resize(each(360, 820), 800)
  expect not tab.overflows_horizontally(css("html"))
}

test "the toy maker's cams play from the start, win nothing, and leave one's own alone" {
  set_time_limit(120s)
  tab = open_tab("/")
  raise(tab, 180, 2)
  tab.click("Turn the crank")
  watch_toy_maker(tab)
  wait(1s)
  expect tab.value("Crank angle").to_int() is some(43..=46)
  tab.set_frame_rate(10)
  wait(8s)
  expect tab.is_visible("The end · 3 of 3 hearts") and hearts_kept(tab) == 0
  raise(tab, 180, 1)
  tab.click("Back to mine")
  tab.click("Drop it")
  expect drawn_radius(tab, 180) == 42
  tab.click("Undo")
  expect drawn_radius(tab, 180) == 41
}

test "the keys do what the help says" {
  tab = open_tab("/")
  tab.click("Help")
  expect tab.is_visible("Abandon a stroke")
  tab.click("Close")
  for key in ["l", "l", "j", "2"] { tab.press(key) }
  tab.press_in(css(".lathe"), "right")
  expect tab.value("Crank angle") == "2" and tab.attribute("Pencil", "aria-pressed") == "true"
  tab.press("k")
  expect tab.is_visible("Pause")
}

test "the help explains Move, which is on key 4" {
  tab = open_tab("/")
  tab.click("Help")
  expect tab.has_text(css("dialog"), "← and → on the cam choose a lobe, ↑ slides it later")
  expect tab.has_text(css("dialog"), "A lobe’s Height is how far its crest is from the shaft")
  expect tab.texts(css("dialog dt")).has("Move")
  tab.click("Close")
  tab.press("4")
  expect tab.attribute("Move", "aria-pressed") == "true"
}

test "Escape or Undo in the middle of a stroke takes all of it back" {
  tab = open_tab("/")
  aim(tab, 150, 60)
  tab.pointer_down()
  aim(tab, 170, 60)
  tab.press(each("escape", "ctrl+z"))
  aim(tab, 200, 60)
  tab.pointer_up()
  expect tab.is_disabled("Fresh blank") and tab.is_disabled("Undo")
}

test "clicking about at random breaks nothing" {
  set_time_limit(180s)
  tab = open_tab("/")
  tab.set_frame_rate(4)
  tab.run_random_steps(40)
}

test "nor does clicking about with Move" {
  set_time_limit(180s)
  tab = open_tab("/")
  tab.set_frame_rate(4)
  for name in ["Pia’s neck", "Move"] { tab.click(name) }
  tab.run_random_steps(40)
}

test "a stroke across the hub doesn't sweep round the cam" {
  tab = open_tab("/")
  tab.click("Pencil")
  aim(tab, 100, 60)
  tab.pointer_down()
  aim(tab, 180, 5)
  aim(tab, 260, 60)
  tab.pointer_up()
  expect [100, 180, 260].map(degrees => drawn_radius(tab, degrees)) == [60, 40, 60]
}

test "the bench reads out the rod's lift" {
  tab = open_tab("/")
  expect tab.texts(css(".reading")) == ["At 0° this rod is at rest"]
  tab.type("Crank angle", "180")
  tab.press_in(css(".lathe"), "down")
  expect tab.texts(css(".reading")) == ["At 180° this rod is down 1.0 mm"]
  tab.click("Otto’s waist")
  expect tab.texts(css(".reading")) == ["At 180° this rod is up 21.0 mm"]
  expect tab.attribute(css(".follower"), "transform") == "rotate(180) translate(0 -69)"
}

test "a press of Shape over the plate leaves nothing to undo, as its hint says" {
  tab = open_tab("/")
  expect tab.has_text(css(".advice"), "a press over it carves nothing")
  sweep(tab, 0, 0, 60)
  raise(tab, 10, 2)
  expect tab.is_disabled("Fresh blank") and tab.is_disabled("Undo")
}

test "near the plate, the keys raise the edge only as far as a ramp can" {
  tab = open_tab("/")

  // In 10°, a ramp climbs 2.475 mm and levels off.
  raise(tab, 20, 6)
  expect tab.texts(css(".reading")) == ["At 20° this rod is up 2.5 mm"]
  expect tab.count(css(".steep")) == 0
}

test "a jam's advice is to shape the red edge, which frees the crank even beside the plate" {
  tab = sunday_best()
  tab.click("Pencil")
  sweep(tab, 11, 60, 60)
  expect tab.texts(css(".incidents strong")) == ["A rod jams"] and tab.value("Crank angle") == "1"
  expect tab.texts(css(".caption span"))
    == ["The rise is too steep for the crank to go on. Go over the red edge with Shape."]
  tab.click("Shape")
  sweep(tab, 11, 20, 50)
  tab.type("Crank angle", "360")
  expect tab.value("Crank angle") == "360"
  expect tab.texts(css(".incidents strong")) == ["A rod bounces"]
  expect tab.texts(css(".incidents small")) == ["Otto’s neck cam, at 60°"]
  expect tab.texts(css(".incidents .when")) == ["79°"]
}

test "a crest that Shape left bounces the rod, and the advice, which fits a phone, leads to Sand" {
  set_time_limit(120s)
  tab = sunday_best()
  for (from, to, millimeters) in [(210, 250, 60), (160, 220, 65), (140, 210, 55)] {
    sweep(tab, from, to, millimeters)
  }

  expect replay_rows(tab) == ["A rod bounces 238°"]
  click_row(tab, 1)
  expect tab.texts(css(".caption strong")) == ["A rod bounces · Otto’s neck cam, at 230°"]
  expect tab.texts(css(".caption span"))
    == ["The rod flew off there. Give a drop a ramp with Shape, or round a crest with Sand."]
  for width in [320, 360] {
    tab.resize(width, 1700)
    (caption, words) = (tab.bounding_box(css(".caption")), tab.bounding_box(css(".caption p")))
    expect caption.y <= words.y and words.y + words.height <= caption.y + caption.height
    expect not tab.overflows_horizontally(css(".caption"))
  }

  tab.click("Sand")
  rub(tab, 225, 235)
  expect replay_rows(tab).is_empty()
  tab.click("Help")
  expect tab.has_text(css("dialog"), "So can a sharp crest, even one that Shape left.")
}

test "the up arrow goes on carving in one place, even once that has jammed the crank" {
  tab = open_tab("/")
  tab.click("Pencil")
  raise(tab, 90, 6)
  expect tab.has_text(css(".caption"), "A rod jams")
  expect drawn_radius(tab, 90) == 46 and drawn_radius(tab, 82) == 40
  expect tab.attribute(css(".chisel"), "transform") == "rotate(90) translate(0 -46)"
  for _ in 0..6 { tab.press_in(css(".lathe"), "down") }
  expect tab.is_disabled("Fresh blank") and tab.count(css(".chisel")) == 0
}

test "the keys reach a red edge beside the plate, and free the crank" {
  tab = open_tab("/")
  tab.click("Pencil")
  sweep(tab, 11, 60, 60)
  tab.type("Crank angle", "0")
  tab.click("Shape")
  for _ in 0..11 { tab.press_in(css(".lathe"), "right") }
  tab.press_in(css(".lathe"), "down")
  tab.type("Crank angle", "360")
  expect tab.value("Crank angle") == "360"
}

test "any run of arrows pencils just where the left and right ones have led" {
  set_time_limit(120s)
  start = each(13, 90, 200, 347)
  tab = open_tab("/")
  tab.click("Pencil")
  tab.type("Crank angle", "{start}")
  var rng = random.new(start), place = start, radii = List.filled(360, 40), has_jammed = false
  for _ in 0..40 {
    // Mostly it goes up, so that it builds a cliff.
    (key, turn, change) =
      [("left", -1, 0), ("right", 1, 0), ("down", 0, -1), ("up", 0, 1)][min(3, rng.below(7))]
    tab.press_in(css(".lathe"), key)
    place += turn
    if 10 < place < 350 { radii[place] = (radii[place] + change).clamp(30, 70) }
    expect drawn_radii(tab) == radii
    has_jammed = has_jammed or tab.is_disabled("Next frame")
  }

  expect has_jammed
}

test "in a narrow window, the cam stays under the pointer as a stroke makes a kiss" {
  tab = open_tab("/")
  tab.resize(390, 1700)
  top = tab.bounding_box(css(".lathe")).y
  sweep(tab, 100, 200, 64)
  expect tab.count(css(".goals .met")) > 0 and tab.bounding_box(css(".lathe")).y == top
}

fn places_of_cam(tab: BrowserTab) -> List<Int> {
  var places = List<Int>()
  for width in 320..=440 by 5 {
    tab.resize(width, 1700)
    places.push(tab.bounding_box(css(".lathe")).y.round().to_int_clamped())
  }

  places
}

test "at any phone's width, nothing that a stroke changes moves the cam" {
  set_time_limit(120s)
  tab = open_tab("/")
  at_first = places_of_cam(tab)

  // These make a kiss, a jam and a bump, so the goals, the caption and the replay all change.
  for (tool, from, to, millimeters) in [
    ("Shape", 100, 200, 64),
    ("Pencil", 280, 290, 70),
    ("Shape", 100, 130, 30),
  ] {
    tab.click(tool)
    sweep(tab, from, to, millimeters)
    expect places_of_cam(tab) == at_first
  }
}

// The page keeps still. Nothing moves under a pointer that's down, and in a narrow window the wood
// is still in the same place after it's let go.
import random
import test_tabs { BrowserTab, css, open_tab }
import ./gestures {
  aim, aim_in_lane, drag_along, drawn_radii, enter, load_toy, open_scene, open_touch_screen,
  ready_to_move, replay_rows, sweep,
}
import ./rules/geometry { polar }
import ./rules/samples { penciled, shaft_of, shaped_once }
import ./rules/shaft { Shaft }

with test_tabs

fn pencil_ten_notches(tab: BrowserTab) {
  open_scene(tab, :sunday)
  tab.click("Pencil")
  for start in 60..300 by 24 { sweep(tab, start, start + 3, 32) }
  expect replay_rows(tab).size == 10
}

// Returns how far the page went.
fn scroll_down(tab: BrowserTab, pixels: F64) -> F64 {
  top = tab.bounding_box(css("main")).y
  tab.scroll_by(css(".lathe"), 0.0, pixels)
  top - tab.bounding_box(css("main")).y
}

test "on a scrolled tablet, the cam stays under a finger whose stroke shortens the replay" {
  set_time_limit(120s)
  tab = open_touch_screen()
  tab.resize(1024, 1292)
  pencil_ten_notches(tab)
  expect scroll_down(tab, 176.0) == 176.0
  lathe = css(".lathe")
  place = tab.bounding_box(lathe)
  for degrees in 30..=50 by 5 {
    point = polar(55.0, F64(degrees))
    if degrees == 30 {
      tab.finger_down(lathe, point.x, point.y)
    } else {
      tab.finger_move(lathe, point.x, point.y)
    }

    expect tab.bounding_box(lathe) == place
  }

  tab.finger_up()
  expect drawn_radii(tab)[11..52] == List.filled(19, 40) + List.filled(21, 55) + [40]
  expect tab.texts(css(".incidents strong")) == ["A rod jams"]
}

test "so it does under a mouse, with the page scrolled to the bottom" {
  set_time_limit(120s)
  tab = open_tab("/")
  tab.resize(1024, 1600)
  pencil_ten_notches(tab)
  expect scroll_down(tab, 2000.0) > 0.0
  place = tab.bounding_box(css(".lathe"))
  for degrees in 30..=50 by 5 {
    aim(tab, degrees, 55)
    if degrees == 30 { tab.pointer_down() }
    expect tab.bounding_box(css(".lathe")) == place
  }

  tab.pointer_up()
  expect drawn_radii(tab)[11..52] == List.filled(19, 40) + List.filled(21, 55) + [40]
  expect tab.texts(css(".incidents strong")) == ["A rod jams"]
}

test "nor does it jump at a press that sends off a half-typed entry" {
  set_time_limit(120s)
  tab = open_tab("/")
  tab.resize(1024, 1700)
  load_toy(tab, busy_toy(:cliff))
  tab.click("Move")
  tab.type("Start", "11")
  expect replay_rows(tab).size == 16 and scroll_down(tab, 100.0) == 100.0
  aim(tab, 220, 50)
  place = tab.bounding_box(css(".lathe"))
  tab.pointer_down()
  expect replay_rows(tab).size == 1 and tab.bounding_box(css(".lathe")) == place
}

test "the replay has its full length again once the touch is over, however that ends" {
  set_time_limit(120s)
  tab = open_touch_screen()
  tab.resize(360, 2400)
  load_toy(tab, busy_toy(:cliff))
  tab.click("Pencil")
  (lathe, replay) = (css(".lathe"), css(".replay"))
  at_first = tab.bounding_box(replay).height
  tab.finger_down(lathe, 30.0, -50.0)
  tab.finger_down(lathe, 0.0, 60.0, finger: 2)
  tab.finger_up(finger: 2)
  expect replay_rows(tab).size < 5 and tab.bounding_box(replay).height == at_first
  if each(true, false) {
    tab.finger_up()
  } else {
    tab.cancel_touch()
    tab.click("Otto’s arm")
    tab.click("Fresh blank")
  }

  expect tab.bounding_box(replay).height < at_first / 2.0
}

test "and so it has after a quick tap, and then an entry" {
  set_time_limit(120s)
  tab = open_tab("/")
  tab.resize(360, 2400)
  load_toy(tab, busy_toy(:cliff))
  tab.click("Move")
  at_first = tab.bounding_box(css(".replay")).height
  tab.tap(css(".lathe"))
  enter(tab, "Start", "11")
  expect tab.bounding_box(css(".replay")).height < at_first / 2.0
}

type Neck = smooth | notched | cliff

// Every tool can change this toy's replay, goals and caption by working on Otto's neck, which has
// a lobe that takes in 200° to 240°.
fn busy_toy(neck: Neck) -> Shaft {
  notches = List.filled_by(14, it => (20 + 12 * it, 22 + 12 * it, 32))
  var wheel = if neck == :cliff { penciled([(195, 300, 66)]) } else { shaped_once(115, 245, 66) }
  if neck == :notched {
    for start in 100..260 by 12 {
      for spoke in start..start + 4 { wheel.cut(spoke, 50_000) }
    }
  }

  shaft_of([
    (:left_waist, shaped_once(155, 205, 62)),
    (:right_waist, shaped_once(155, 205, 62)),
    (:left_neck, wheel),
    (:right_neck, shaped_once(115, 245, 66)),
    (:left_arm, penciled(if neck == :cliff { notches } else { [] })),
  ])
}

type Work = shape | pencil | sand | move_on_cam | move_in_lane

// Each range has a layout of its own, and the last is wide enough to be centered.
const widths = [(320, 736), (736, 1088), (1088, 1400), (1400, 2200)]

test "from press to release, the cam or the lane stays put, in any window and at any scroll" {
  set_time_limit(300s)
  work = each(Work.all)
  var rng = random.new(Int(work))
  picture = css(if work == :move_in_lane { ".lane-left_neck" } else { ".lathe" })
  tab = open_tab("/")
  for round in 0..12 {
    (narrowest, too_wide) = widths[round % 4]
    width = narrowest + rng.below(too_wide - narrowest)
    tab.resize(width, 800)
    load_toy(tab, busy_toy([Neck.notched, :cliff, :smooth][round % 3]))
    if rng.below(2) == 0 { tab.click("A hint") }
    tab.type("Crank angle", "{rng.below(361)}")
    tab.press(["1", "2", "3", "4", "4"][Int(work)])

    // Most windows show both the picture and the page's foot, since that's where scrolling gives.
    is_at_foot = round < 10
    whole = tab.bounding_box(css(".page"))
    to_foot = (whole.y + whole.height - tab.bounding_box(picture).y).to_int_clamped()
    window = (width, if is_at_foot { to_foot + 20 + rng.below(80) } else { 600 + rng.below(600) })
    tab.resize(window.0, window.1)
    if work is :move_on_cam | :move_in_lane and round % 2 == 1 { tab.type("Start", "11") }
    tab.scroll_by(picture, 0.0, if is_at_foot { 9000.0 } else { F64(rng.below(100)) })
    aim_for(tab, work, 200 + rng.below(40), 30 + rng.below(41))
    place = tab.bounding_box(picture)
    tab.pointer_down()
    for step in 0..6 {
      if step > 0 { aim_for(tab, work, 20 + rng.below(320), 30 + rng.below(41)) }
      expect (window, step, tab.bounding_box(picture)) == (window, step, place)
    }

    // Nor does the wheel move it, or a key that scrolls, or one that takes the stroke back.
    tab.scroll_by(picture, 0.0, -100.0)
    key = ["end", "pageup", "tab", "escape", "ctrl+z"][rng.below(5)]
    tab.press(key)
    expect (window, key, tab.bounding_box(picture)) == (window, key, place)
    tab.pointer_up()
  }
}

fn aim_for(tab: BrowserTab, work: Work, degrees: Int, millimeters: Int) {
  if work == :move_in_lane {
    aim_in_lane(tab, :left_neck, degrees)
  } else {
    aim(tab, degrees, millimeters)
  }
}

test "in a narrow window, the cam is in the same place after a stroke that makes a kiss" {
  tab = open_tab("/")
  tab.resize(390, 1700)
  top = tab.bounding_box(css(".lathe")).y
  sweep(tab, 100, 200, 64)
  expect tab.count(css(".goals .met")) > 0 and tab.bounding_box(css(".lathe")).y == top
}

fn places_of_cam(tab: BrowserTab) -> List<Int> {
  var places = List<Int>()
  for width in 320..=440 by 5 {
    tab.resize(width, 1700)
    places.push(tab.bounding_box(css(".lathe")).y.round().to_int_clamped())
  }

  places
}

test "at any phone's width, nothing that a stroke changes moves the cam" {
  set_time_limit(120s)
  tab = open_tab("/")
  at_first = places_of_cam(tab)

  // These make a kiss, a jam and a bump, so the goals, the caption and the replay all change.
  for (tool, from, to, millimeters) in [
    ("Shape", 100, 200, 64),
    ("Pencil", 280, 290, 70),
    ("Shape", 100, 130, 30),
  ] {
    tab.click(tool)
    sweep(tab, from, to, millimeters)
    expect places_of_cam(tab) == at_first
  }
}

test "in a narrow window, a lane is in the same place after a drag that changes the replay" {
  set_time_limit(120s)
  tab = ready_to_move([(190, 270, 66)], scene: :gate)
  tab.resize(each(360, 820), 2400)
  (top, rows) = (tab.bounding_box(css(".lane-left_neck")).y, replay_rows(tab).size)
  drag_along(tab, :left_neck, 230, 190)
  expect replay_rows(tab).size < rows and tab.bounding_box(css(".lane-left_neck")).y == top
}

test "the three fields fit in a window 360 px wide, and a notice moves nothing" {
  set_time_limit(120s)
  tab = ready_to_move([(120, 200, 60)])
  tab.resize(360, 2400)
  top = tab.bounding_box(css(".lane-left_neck")).y
  enter(tab, "Height", "20")
  expect tab.bounding_box(css(".lane-left_neck")).y == top
  expect not tab.overflows_horizontally(css("html"))
  expect ["Start", "End", "Height"].all(it => not tab.overflows_horizontally(it))
}

test "on a phone, the cam is in the same place whatever the caption says as the crank turns" {
  tab = open_tab("/")
  tab.click("Trace Pia’s neck")
  tab.resize(440, 1700)
  top = tab.bounding_box(css(".lathe")).y
  for angle in ["150", "360"] {
    tab.type("Crank angle", angle)
    expect tab.bounding_box(css(".lathe")).y == top
  }
}

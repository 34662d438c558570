import random
import test_tabs { BrowserTab, css, open_tab, wait }
import ./gestures { aim, cam_on_bench, drawn_radii, drawn_radius, hearts_kept, inspect, open_scene, open_touch_screen, raise, replay_rows, rub, sunday_best, sweep, sweep_cam, watch_toy_maker }

with test_tabs

test "the crank makes one turn and stops, and can then be turned again" {
  set_time_limit(120s)
  tab = open_tab("/")
  tab.set_frame_rate(10)
  tab.click("Turn the crank")
  wait(12s)
  tab.set_frame_rate(60)
  expect tab.texts(css(".angle")) == ["360°"] and tab.is_disabled("Next frame")
  tab.click("Turn the crank")
  wait(2s)
  tab.click("Pause")
  wait(2s)
  expect tab.value("Crank angle").to_int() is some(88..=90)
}

test "the figures take the pose that their cams give" {
  tab = open_tab("/")
  expect tab.is_disabled("Previous frame")
  tab.type("Crank angle", "179")
  tab.click("Next frame")
  expect tab.texts(css(".angle")) == ["180°"]

  // Pia's neck cam is 26 mm above its rest here, and Otto's is blank.
  expect tab.attribute(css(".on-right .head"), "transform")
    == "translate(0.00 -150.00) rotate(-78.00)"
  expect tab.count(css(".is-startled")) == 2
}

test "all six cams are drawn at the crank's angle, each with its roller on top" {
  tab = open_tab("/")
  tab.type("Crank angle", "170")
  expect tab.count(css(".wheel[transform='scale(0.5 1) rotate(-170)']")) == 6

  // The shaft is at 118, and a roller's axle is 8 above the wood.
  expect tab.attribute(css(".left_neck .roller"), "cy") == "70"
  expect tab.attribute(css(".right_neck .roller"), "cy") == "44"
}

test "winding the crank by hand goes no further than one turn" {
  tab = open_tab("/")
  grip = css(".crank-grip")
  box = tab.bounding_box(grip)
  (x, y) = (box.width / 2.0, box.height / 2.0)
  tab.point_at(grip, x, y - 30.0)
  tab.pointer_down()
  var angles = List<Int>()
  for (dx, dy) in [(-30.0, 0.0), (0.0, 30.0), (30.0, 0.0), (0.0, -30.0), (-30.0, 0.0)] {
    tab.point_at(grip, x + dx, y + dy)
    angles.push(tab.value("Crank angle").to_int() else -1)
  }

  tab.pointer_up()
  tab.point_at(grip, x, y - 30.0)
  expect angles == [90, 180, 270, 360, 360] and tab.value("Crank angle") == "360"
}

test "one stroke on Otto's neck makes them kiss, and is one step to undo" {
  tab = open_tab("/")
  sweep(tab, 130, 190, 64)
  expect drawn_radius(tab, 160) == 64 and drawn_radius(tab, 300) == 40
  expect tab.texts(css(".angle")) == ["190°"] and tab.count(css(".is-smitten")) == 2
  tab.click("Undo")
  expect drawn_radius(tab, 130) == 40 and tab.is_disabled("Undo")
  tab.click("Redo")
  expect drawn_radius(tab, 160) == 64
}

test "a penciled cliff is marked, and stops the crank" {
  tab = open_tab("/")
  expect tab.count(css(".steep")) == 0
  tab.click("Pencil")
  sweep(tab, 90, 180, 60)
  tab.type("Crank angle", "300")
  expect tab.count(css(".steep")) == 1 and tab.value("Crank angle") == "80"
  expect tab.is_disabled("Next frame")
}

test "hovering carves nothing, and nor does a press on the hub" {
  tab = open_tab("/")
  aim(tab, 90, 60)
  sweep(tab, 90, 180, 5)
  expect drawn_radius(tab, 90) == 40 and tab.is_disabled("Undo")
}

test "Undo brings back the cam that it changes" {
  tab = open_tab("/")
  raise(tab, 100, 3)
  tab.click("Pia’s waist")
  expect drawn_radius(tab, 180) == 60
  tab.click("Undo")
  expect cam_on_bench(tab) == "Otto’s neck"
  expect drawn_radius(tab, 100) == 42
}

test "a cam can be traced from its partner, or begun again" {
  tab = open_tab("/")
  tab.click("Trace Pia’s neck")
  expect drawn_radius(tab, 140) == 66 and tab.is_disabled("Trace Pia’s neck")
  tab.click("Fresh blank")
  expect drawn_radius(tab, 140) == 40 and tab.is_disabled("Fresh blank")
}

test "a second finger is ignored, and a canceled touch leaves the cam as it was" {
  tab = open_touch_screen()
  lathe = css(".lathe")
  tab.finger_down(lathe, 0.0, 80.0)
  tab.finger_down(lathe, 80.0, 0.0, finger: 2)
  tab.finger_move(lathe, 60.0, 0.0, finger: 2)
  tab.finger_up(finger: 2)
  expect drawn_radius(tab, 180) == 70 and drawn_radius(tab, 90) == 40
  tab.cancel_touch()
  expect drawn_radius(tab, 180) == 40 and tab.is_disabled("Undo")
}

test "the replay leads from a bumped nose to its frame, its cam and its wood" {
  tab = open_tab("/")
  expect tab.texts(css(".incidents strong")) == ["Otto’s nose bumps Pia’s face"]
  expect tab.count(css(".thread")) == 0 and tab.count(css(".flag")) == 0
  inspect(tab, 1)
  expect tab.value("Crank angle") == "129" and tab.count(css(".thread")) == 1
  expect tab.texts(css(".incidents small")) == ["Otto’s waist cam, at 133°"]
  expect cam_on_bench(tab) == "Otto’s waist"

  // That wood is 22° down a ramp from 61 mm, so it's 53.125 mm out, and 4° short of the top.
  expect tab.count(css(".flag path[d^='M 38.85 36.23 ']")) == 1
  expect tab.count(css(".culprit[cx='-188.1'][cy='65.0']")) == 1
  tab.click("Previous frame")
  expect tab.count(css(".thread")) == 0 and tab.count(css(".is-startled")) == 0
}

test "a jam is explained, and sanding frees it" {
  tab = open_tab("/")
  tab.click("Pencil")
  sweep(tab, 90, 100, 44)
  expect tab.texts(css(".caption strong")) == ["A rod jams · Otto’s neck cam, at 90°"]
  tab.click("Sand")
  sweep(tab, 88, 92, 44)
  expect tab.texts(css(".incidents strong")) == ["Otto’s nose bumps Pia’s face"]
}

test "a rub of Sand beside the plate leaves a toy that meets all three goals" {
  set_time_limit(120s)
  tab = open_tab("/")
  sweep(tab, 135, 225, 66)
  sweep_cam(tab, "Otto’s arm", 200, 340, 30)
  expect tab.count(css(".goals .met")) == 3
  tab.click("Sand")
  rub(tab, 325, 335)
  expect tab.count(css(".steep")) == 0 and tab.count(css(".goals .met")) == 3
}

test "one rub of Sand frees a cliff of 6 mm, and leaves the drop beyond it" {
  set_time_limit(120s)
  tab = sunday_best()
  tab.click("Pencil")
  sweep(tab, 150, 200, 46)
  expect replay_rows(tab) == ["A rod jams 140°"]
  tab.click("Sand")
  rub(tab, 145, 155)
  expect replay_rows(tab) == ["A rod bounces 211°"]
}

test "Sand's hint doesn't invite sanding a jam" {
  tab = open_tab("/")
  tab.click("Sand")
  expect tab.texts(css(".advice"))
    == ["Rub over a rough patch to smooth it. More wood tilts the head back."]
}

test "a penciled notch is reported as skipped, and hardly moves the roller" {
  tab = open_tab("/")
  tab.click("Pencil")
  sweep(tab, 58, 62, 30)
  tab.type("Crank angle", "60")
  expect tab.texts(css(".caption strong")) == ["A notch is skipped · Otto’s neck cam, at 60°"]

  // The notch is 10 mm deep, but the axle is at 40 cos 3° + √(8² − (40 sin 3°)²) = 47.666 mm.
  level = tab.attribute(css(".left_neck .roller"), "cy")?.to_float() else 0.0
  expect drawn_radius(tab, 60) == 30 and level.is_near(118.0 - 47.666, 0.001)
}

test "two notches on one of Pia's cams are each listed once" {
  tab = sunday_best()
  tab.click("Pencil")
  sweep_cam(tab, "Pia’s neck", 58, 62, 30)
  sweep(tab, 198, 202, 30)
  expect tab.texts(css(".incidents strong")) == List.filled(2, "A notch is skipped")
  expect tab.texts(css(".incidents small")) == ["Pia’s neck cam, at 60°", "Pia’s neck cam, at 200°"]
}

test "another scene begins at rest, with nothing to undo" {
  tab = open_tab("/")
  tab.click("Trace Pia’s neck")
  tab.click("Turn the crank")
  wait(1s)
  open_scene(tab, :flowers)
  wait(1s)
  expect tab.texts(css(".brief h2")) == ["Hands Full"] and tab.value("Crank angle") == "0"
  expect tab.is_disabled("Undo") and drawn_radius(tab, 180) == 40
}

test "the page fits a phone and a tablet" {
  tab = open_tab("/")
  tab.resize(each(360, 820), 800)
  expect not tab.overflows_horizontally(css("html"))
}

test "each scene keeps its own cams after a reload" {
  tab = open_tab("/")
  tab.click("Trace Pia’s neck")
  tab.type("Crank angle", "360")
  tab.click("Next scene")
  raise(tab, 180, 3)
  tab.click("Undo")
  tab.reload()
  expect tab.texts(css(".brief h2")) == ["Sunday Best"] and drawn_radius(tab, 180) == 42
  open_scene(tab, :gate)
  expect drawn_radius(tab, 180) == 66
}

test "two tabs carve the same toy, and neither can undo the other's work" {
  (one, other) = (open_tab("/"), open_tab("/"))
  raise(one, 100, 2)
  raise(other, 200, 3)
  expect drawn_radius(one, 100) == 42 and drawn_radius(one, 200) == 43 and one.is_disabled("Undo")
}

test "saved cams that are short, or carved under the plate, are ignored" {
  tab = open_tab("/")
  radii = each("40000", List.filled(360, "60000").join(","))
  cams = List.filled(6, "\{\"radii\":[{radii}]}").join(",")
  tab.store(:local, "cams-for-a-kiss", "\{\"toys\":\{\"gate\":\{\"cams\":[{cams}]}}}")
  tab.reload()
  expect drawn_radius(tab, 180) == 40
}

test "the toy maker's cams play from the start, win nothing, and leave one's own alone" {
  set_time_limit(120s)
  tab = open_tab("/")
  raise(tab, 180, 2)
  tab.click("Turn the crank")
  watch_toy_maker(tab)
  wait(1s)
  expect tab.value("Crank angle").to_int() is some(43..=46)
  tab.set_frame_rate(10)
  wait(8s)
  expect tab.is_visible("The end · 3 of 3 hearts") and hearts_kept(tab) == 0
  raise(tab, 180, 1)
  tab.click("Back to mine")
  tab.click("Drop it")
  expect drawn_radius(tab, 180) == 42
  tab.click("Undo")
  expect drawn_radius(tab, 180) == 41
}

test "a link shows a friend the toy, which they can keep and then undo" {
  tab = sunday_best()
  raise(tab, 180, 3)
  tab.click("Copy a link to this toy")
  copied = tab.copied() else ""
  friend = open_tab("/#{copied.cut('#').1 else ""}", browser: "friend")
  expect friend.texts(css(".brief h2")) == ["Sunday Best"] and drawn_radius(friend, 180) == 43
  friend.click("Replace mine with these")
  friend.click("Undo")
  expect drawn_radius(friend, 180) == 40
  friend.click("Redo")
  friend.reload()
  expect drawn_radius(friend, 180) == 43 and friend.count(css(".loan")) == 0
}

test "a broken link says so" {
  tab = open_tab("/#gate.AQAA")
  expect tab.has_text(css(".toast"), "doesn’t hold a whole toy")
}

test "a lane shows its cam and its rod, and a click on it goes there" {
  tab = open_tab("/")
  for line in ["wood", "motion"] {
    path = tab.attribute(css(".lane-right_neck .{line}"), "d") else ""
    expect path.contains("L 20.00 -40.00 ") and path.contains("L 180.00 -66.00 ")
  }

  tab.point_at(css(".lane-right_neck"), 200.0, -50.0)
  tab.pointer_down()
  tab.pointer_up()
  expect tab.value("Crank angle") == "200" and drawn_radius(tab, 180) == 66
}

test "muting lasts through a reload" {
  tab = open_tab("/")
  tab.click("Mute")
  tab.reload()
  expect tab.attribute("Mute", "aria-pressed") == "true"
}

test "the keys do what the help says" {
  tab = open_tab("/")
  tab.click("Help")
  expect tab.is_visible("Abandon a stroke")
  tab.click("Close")
  for key in ["l", "l", "j", "2"] { tab.press(key) }
  tab.press_in(css(".lathe"), "right")
  expect tab.value("Crank angle") == "2" and tab.attribute("Pencil", "aria-pressed") == "true"
  tab.press("k")
  expect tab.is_visible("Pause")
}

test "the help explains Move, which is on key 4" {
  tab = open_tab("/")
  tab.click("Help")
  expect tab.has_text(css("dialog"), "← and → on the cam choose a lobe, ↑ slides it later")
  expect tab.has_text(css("dialog"), "A lobe’s Height is how far its crest is from the shaft")
  expect tab.texts(css("dialog dt")).has("Move")
  tab.click("Close")
  tab.press("4")
  expect tab.attribute("Move", "aria-pressed") == "true"
}

test "Escape or Undo in the middle of a stroke takes all of it back" {
  tab = open_tab("/")
  aim(tab, 150, 60)
  tab.pointer_down()
  aim(tab, 170, 60)
  tab.press(each("escape", "ctrl+z"))
  aim(tab, 200, 60)
  tab.pointer_up()
  expect tab.is_disabled("Fresh blank") and tab.is_disabled("Undo")
}

test "clicking about at random breaks nothing" {
  set_time_limit(180s)
  tab = open_tab("/")
  tab.set_frame_rate(4)
  tab.run_random_steps(40)
}

test "nor does clicking about with Move" {
  set_time_limit(180s)
  tab = open_tab("/")
  tab.set_frame_rate(4)
  for name in ["Pia’s neck", "Move"] { tab.click(name) }
  tab.run_random_steps(40)
}

test "a stroke across the hub doesn't sweep round the cam" {
  tab = open_tab("/")
  tab.click("Pencil")
  aim(tab, 100, 60)
  tab.pointer_down()
  aim(tab, 180, 5)
  aim(tab, 260, 60)
  tab.pointer_up()
  expect [100, 180, 260].map(degrees => drawn_radius(tab, degrees)) == [60, 40, 60]
}

test "the bench reads out the rod's lift" {
  tab = open_tab("/")
  expect tab.texts(css(".reading")) == ["At 0° this rod is at rest"]
  tab.type("Crank angle", "180")
  tab.press_in(css(".lathe"), "down")
  expect tab.texts(css(".reading")) == ["At 180° this rod is down 1.0 mm"]
  tab.click("Otto’s waist")
  expect tab.texts(css(".reading")) == ["At 180° this rod is up 21.0 mm"]
  expect tab.attribute(css(".follower"), "transform") == "rotate(180) translate(0 -69)"
}

test "hats that are knocked off fall, and are back on when the crank is wound back" {
  tab = sunday_best()
  tab.click("Otto’s waist")
  sweep(tab, 110, 200, 64)
  expect tab.texts(css(".incidents strong")) == ["Both hats are knocked off"]
  expect tab.count(css(".fallen")) == 2 and tab.count(css(".head .hat")) == 0
  tab.type("Crank angle", "20")
  expect tab.count(css(".fallen")) == 0 and tab.count(css(".head .hat")) == 2
}

test "of two incidents in one frame, the one that's clicked is shown" {
  tab = open_tab("/")
  tab.click("Pencil")
  tab.type("Crank angle", "60")
  for name in ["Otto’s neck", "Otto’s arm"] {
    tab.click(name)
    for _ in 0..3 { tab.press_in(css(".lathe"), "down") }
  }

  for index, name in ["Otto’s neck", "Otto’s arm"] {
    inspect(tab, index + 1)
    expect tab.texts(css(".caption strong")) == ["A notch is skipped · {name} cam, at 60°"]
  }
}

test "a press of Shape over the plate leaves nothing to undo, as its hint says" {
  tab = open_tab("/")
  expect tab.has_text(css(".advice"), "a press over it carves nothing")
  sweep(tab, 0, 0, 60)
  raise(tab, 10, 2)
  expect tab.is_disabled("Fresh blank") and tab.is_disabled("Undo")
}

test "near the plate, the keys raise the edge only as far as a ramp can" {
  tab = open_tab("/")

  // In 10°, a ramp climbs 2.475 mm and levels off.
  raise(tab, 20, 6)
  expect tab.texts(css(".reading")) == ["At 20° this rod is up 2.5 mm"]
  expect tab.count(css(".steep")) == 0
}

test "a jam's advice is to shape the red edge, which frees the crank even beside the plate" {
  tab = sunday_best()
  tab.click("Pencil")
  sweep(tab, 11, 60, 60)
  expect tab.texts(css(".incidents strong")) == ["A rod jams"] and tab.value("Crank angle") == "1"
  expect tab.texts(css(".caption span"))
    == ["The rise is too steep for the crank to go on. Go over the red edge with Shape."]
  tab.click("Shape")
  sweep(tab, 11, 20, 50)
  tab.type("Crank angle", "360")
  expect tab.value("Crank angle") == "360"
  expect tab.texts(css(".incidents strong")) == ["A rod bounces"]
  expect tab.texts(css(".incidents small")) == ["Otto’s neck cam, at 60°"]
  expect tab.texts(css(".incidents .when")) == ["79°"]
}

test "a crest that Shape left bounces the rod, and the advice, which fits a phone, leads to Sand" {
  set_time_limit(120s)
  tab = sunday_best()
  for (from, to, millimeters) in [(210, 250, 60), (160, 220, 65), (140, 210, 55)] {
    sweep(tab, from, to, millimeters)
  }

  expect replay_rows(tab) == ["A rod bounces 238°"]
  inspect(tab, 1)
  expect tab.texts(css(".caption strong")) == ["A rod bounces · Otto’s neck cam, at 230°"]
  expect tab.texts(css(".caption span"))
    == ["The rod flew off there. Give a drop a ramp with Shape, or round a crest with Sand."]
  for width in [320, 360] {
    tab.resize(width, 1700)
    (caption, words) = (tab.bounding_box(css(".caption")), tab.bounding_box(css(".caption p")))
    expect caption.y <= words.y and words.y + words.height <= caption.y + caption.height
    expect not tab.overflows_horizontally(css(".caption"))
  }

  tab.click("Sand")
  rub(tab, 225, 235)
  expect replay_rows(tab).is_empty()
  tab.click("Help")
  expect tab.has_text(css("dialog"), "So can a sharp crest, even one that Shape left.")
}

test "a jam's number is clear of the roller and the red edge, which nothing covers" {
  tab = open_tab("/")
  tab.click("Pencil")
  (from, to, millimeters) = each((11, 60, 60), (90, 180, 70), (180, 200, 46), (300, 349, 30))
  sweep(tab, from, to, millimeters)
  inspect(tab, replay_rows(tab).size)
  expect tab.has_text(css(".caption"), "A rod jams")
  expect tab.count(css(".lathe > .steep:last-child")) == 1

  // The number's disc has a radius of 6.4 mm, and no edge or roller comes within 30 mm of the
  // shaft.
  number = css(".flag:last-of-type text")
  place = ["x", "y"].map(axis => tab.attribute(number, axis)?.to_float() else panic("no {axis}"))
  expect place[0].hypot(place[1]) + 6.4 < 28.0
}

test "the replay names the moving wood for a bump that comes through the springs" {
  tab = sunday_best()
  tab.click("Otto’s waist")
  sweep(tab, 170, 200, 58)
  tab.click("Pia’s waist")
  sweep(tab, 190, 270, 60)
  tab.type("Crank angle", "218")
  expect tab.has_text(css(".caption strong"), "Otto’s waist cam, at 214°")
}

test "the up arrow goes on carving in one place, even once that has jammed the crank" {
  tab = open_tab("/")
  tab.click("Pencil")
  raise(tab, 90, 6)
  expect tab.has_text(css(".caption"), "A rod jams")
  expect drawn_radius(tab, 90) == 46 and drawn_radius(tab, 82) == 40
  expect tab.attribute(css(".chisel"), "transform") == "rotate(90) translate(0 -46)"
  for _ in 0..6 { tab.press_in(css(".lathe"), "down") }
  expect tab.is_disabled("Fresh blank") and tab.count(css(".chisel")) == 0
}

test "the keys reach a red edge beside the plate, and free the crank" {
  tab = open_tab("/")
  tab.click("Pencil")
  sweep(tab, 11, 60, 60)
  tab.type("Crank angle", "0")
  tab.click("Shape")
  for _ in 0..11 { tab.press_in(css(".lathe"), "right") }
  tab.press_in(css(".lathe"), "down")
  tab.type("Crank angle", "360")
  expect tab.value("Crank angle") == "360"
}

test "any run of arrows pencils just where the left and right ones have led" {
  set_time_limit(120s)
  start = each(13, 90, 200, 347)
  tab = open_tab("/")
  tab.click("Pencil")
  tab.type("Crank angle", "{start}")
  var rng = random.new(start), place = start, radii = List.filled(360, 40), has_jammed = false
  for _ in 0..40 {
    // Mostly it goes up, so that it builds a cliff.
    (key, turn, change) =
      [("left", -1, 0), ("right", 1, 0), ("down", 0, -1), ("up", 0, 1)][min(3, rng.below(7))]
    tab.press_in(css(".lathe"), key)
    place += turn
    if 10 < place < 350 { radii[place] = (radii[place] + change).clamp(30, 70) }
    expect drawn_radii(tab) == radii
    has_jammed = has_jammed or tab.is_disabled("Next frame")
  }

  expect has_jammed
}

test "a bounce at 360° that was looked at doesn't hide the next turn's verdict" {
  tab = open_tab("/")
  tab.click("Trace Pia’s neck")
  tab.click("Otto’s arm")
  sweep(tab, 280, 300, 55)
  tab.click("Pencil")
  sweep(tab, 295, 349, 55)
  inspect(tab, replay_rows(tab).size)
  expect tab.texts(css(".caption strong")) == ["A rod bounces · Otto’s arm cam, at 349°"]
  tab.type("Crank angle", "0")
  tab.type("Crank angle", "360")
  expect tab.is_visible("The end · 2 of 3 hearts") and tab.is_visible("Next scene")
}

test "a new turn ends the same way, whichever incident was looked at before it" {
  set_time_limit(120s)
  tab = open_tab("/")

  // Both arms do the same, so two bounces or two jams share the last frame.
  tab.click("Otto’s arm")
  if each(true, false) { sweep(tab, 280, 300, 55) }
  tab.click("Pencil")
  sweep(tab, 295, 349, 55)
  tab.click("Pia’s arm")
  tab.click("Trace Otto’s arm")
  tab.type("Crank angle", "360")
  ending = tab.texts(css(".caption"))
  expect tab.count(css(".incidents li")) == 3
  for row in 1..=3 {
    inspect(tab, row)

    // A step away and back stays with the one that was clicked.
    for name in ["Previous frame", "Next frame"] { tab.click(name) }
    expect tab.count(css(".incidents li:nth-child({row}) [aria-current=true]")) == 1
    for angle in ["0", "360"] { tab.type("Crank angle", angle) }
    expect tab.texts(css(".caption")) == ending
  }
}

test "in a narrow window, the cam stays under the pointer as a stroke makes a kiss" {
  tab = open_tab("/")
  tab.resize(390, 1700)
  top = tab.bounding_box(css(".lathe")).y
  sweep(tab, 100, 200, 64)
  expect tab.count(css(".goals .met")) > 0 and tab.bounding_box(css(".lathe")).y == top
}

fn places_of_cam(tab: BrowserTab) -> List<Int> {
  var places = List<Int>()
  for width in 320..=440 by 5 {
    tab.resize(width, 1700)
    places.push(tab.bounding_box(css(".lathe")).y.round().to_int_clamped())
  }

  places
}

test "at any phone's width, nothing that a stroke changes moves the cam" {
  set_time_limit(120s)
  tab = open_tab("/")
  at_first = places_of_cam(tab)

  // These make a kiss, a jam and a bump, so the goals, the caption and the replay all change.
  for (tool, from, to, millimeters) in [
    ("Shape", 100, 200, 64),
    ("Pencil", 280, 290, 70),
    ("Shape", 100, 130, 30),
  ] {
    tab.click(tool)
    sweep(tab, from, to, millimeters)
    expect places_of_cam(tab) == at_first
  }
}

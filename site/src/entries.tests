// What's typed in Start, End and Height: how it's read, and when it's entered or dropped.
import random
import test_tabs { BrowserTab, css, open_tab }
import ./gestures {
  chosen_lobe, drag_round, drawn_lengths, drawn_outline, enter, load_toy, lobe_and_height,
  lobe_notice, open_touch_screen, press_in_box, raise, ready_to_move, sweep,
}
import ./rules/cam { Cam }
import ./rules/carving { Cutter, swept }
import ./rules/geometry { polar }
import ./rules/samples { shaft_of, shaped }
import ./rules/shaft { Drive }
import ./views/paths { outline }

with test_tabs

test "a Height has one decimal place at most, and goes as far as it can" {
  set_time_limit(120s)
  tab = ready_to_move([(120, 200, 60)])
  for entry in ["62.5", "62.55", "x", "", "+62.5"] {
    enter(tab, "Height", entry)
    expect lobe_and_height(tab) == "66–254 at 62.5"
  }

  for entry in ["90", "70.1"] {
    enter(tab, "Height", entry)
    expect lobe_and_height(tab) == "49–271 at 70.0"
    expect lobe_notice(tab) == "Stopped, since wood can’t pass 70 mm."
  }

  enter(tab, "Height", "20")
  expect lobe_and_height(tab) == "119–201 at 40.1"
  expect lobe_notice(tab) == "Stopped, since a lobe can’t reach 40 mm."
  for height in ["70.0", "62.5", "60.0"] {
    tab.click("Undo")
    expect tab.value("Height") == height and lobe_notice(tab) == ""
  }
}

test "entering the Height that's shown leaves a lobe that's a little off it alone" {
  set_time_limit(120s)
  tab = ready_to_move([])
  tab.click("Pencil")
  for degrees in [100.0, 140.0] {
    point = polar(59.97, degrees)
    tab.point_at(css(".lathe"), point.x, point.y)
    if degrees == 100.0 { tab.pointer_down() } else { tab.pointer_up() }
  }

  tab.click("Move")
  before = drawn_outline(tab)
  expect drawn_lengths(tab)[100].to_fixed(2) == "59.97"
  for entry in ["60", "+60,0"] {
    enter(tab, "Height", entry)
    expect lobe_and_height(tab) == "100–140 at 60.0" and lobe_notice(tab) == ""
    expect drawn_outline(tab) == before
  }

  tab.click("Undo")
  expect drawn_outline(tab) == outline(Cam.blank())
  tab.click("Redo")
  enter(tab, "Height", "60.1")
  expect lobe_and_height(tab) == "56–184 at 60.1"
}

test "entering what a field shows changes nothing, for any lobe and in any spelling" {
  set_time_limit(480s)
  var rng = random.new(4)

  // These are on a tie between two tenths, or nearly at the end of a range.
  awkward = [59_950, 60_050, 35_050, 40_001, 40_049, 40_051, 39_999, 39_951, 69_999, 30_001]
  tab = open_tab("/")
  for radius in List.filled_by(10, _ => 30_000 + rng.below(40_001)) + awkward {
    wheel = swept([Cutter.pencil, :shape][rng.below(2)], 120 + rng.below(60), 200, radius)
    load_toy(tab, shaft_of([(:left_neck, wheel)]))
    tab.click("Move")
    for field in ["Start", "End", "Height"] {
      shown = tab.value(field)
      for entry in [" +0{shown.replace(".", ",")} ", shown.strip_suffix(".0") else "0{shown}"] {
        enter(tab, field, entry)
        expect (radius, entry, tab.is_enabled("Undo"), lobe_notice(tab))
          == (radius, entry, false, "")
        expect tab.value(field) == shown and drawn_outline(tab) == outline(wheel)
      }
    }
  }
}

test "the Height that's shown takes away an earlier notice, and lets the crank turn on" {
  set_time_limit(120s)
  tab = ready_to_move([(60, 100, 60)])
  enter(tab, "Height", "65")
  expect tab.value("Height") == "60.5" and lobe_notice(tab) == "Stopped by the brass plate."
  tab.click("Turn the crank")
  enter(tab, "Height", "60,5")
  expect lobe_notice(tab) == "" and tab.is_visible("Pause")
}

test "the focus goes from field to field as entries change the lobe" {
  set_time_limit(120s)
  tab = ready_to_move([(120, 200, 60)])
  tab.type("End", "140")
  tab.press("tab")
  expect tab.is_focused("Height")
  enter(tab, "Height", "50")
  expect tab.is_focused("Height")
}

test "an entry that's still being typed takes effect before a drag, as a step of its own" {
  set_time_limit(120s)
  tab = ready_to_move([(120, 200, 60)])
  (field, entry, entered, dragged) =
    each(("End", "280", "72–280", "82–290"), ("Height", "66", "58–262", "68–272"))
  tab.type(field, entry)
  drag_round(tab, 160, 10)
  tab.pointer_up()
  expect chosen_lobe(tab) == dragged
  tab.click("Undo")
  expect chosen_lobe(tab) == entered
}

test "a Height that's still being typed never goes to the next lobe that's pressed" {
  set_time_limit(120s)
  tab = open_touch_screen()
  for degrees in [90, 270] { raise(tab, degrees, 5) }
  tab.resize(360, 2400)
  tab.click("Move")
  expect lobe_and_height(tab) == "255–285 at 45.0"
  tab.type("Height", "50")
  (target, x, y) = each((".lathe", 43.0, 0.0), (".lane-left_neck", 90.0, -30.0))
  if each(true, false) {
    tab.finger_down(css(target), x, y)
    tab.finger_up()
  } else {
    tab.point_at(css(target), x, y)
    tab.pointer_down()
    tab.pointer_up()
  }

  expect lobe_and_height(tab) == "75–105 at 45.0"
  tab.click("Height")
  for key in ["ctrl+a", "4", "2", ".", "5", "enter"] { tab.press(key) }
  expect tab.value("Height") == "42.5" and drawn_lengths(tab)[90].to_fixed(1) == "42.5"
}

test "a half-typed entry is dropped by a press on a cam in the box, even the one on the bench" {
  set_time_limit(120s)
  tab = ready_to_move([(120, 200, 60)])
  tab.click("Pia’s neck")
  tab.click("Trace Otto’s neck")
  tab.type("Height", "50")
  press_in_box(tab, each(Drive.left_neck, :right_neck))
  tab.click(css("h1"))
  for name in ["Otto’s neck", "Pia’s neck"] {
    tab.click(name)
    expect lobe_and_height(tab) == "72–248 at 60.0"
  }
}

test "and by a finger's drag, if that changes the value that it was typed over" {
  set_time_limit(120s)
  tab = ready_to_move([(120, 200, 60)])
  (field, entry, shown) = each(("End", "280", "258"), ("Height", "50", "50"))
  tab.type(field, entry)
  (from, to) = (polar(45.0, 160.0), polar(45.0, 170.0))
  tab.finger_down(css(".lathe"), from.x, from.y)
  tab.finger_move(css(".lathe"), to.x, to.y)
  expect tab.value(field) == shown
}

test "Ctrl+Z in Height undoes the entry, and leaving the field then changes nothing" {
  set_time_limit(120s)
  tab = ready_to_move([(100, 110, 50), (150, 160, 54)])
  before = drawn_outline(tab)
  enter(tab, "Height", "46.5")
  after = drawn_outline(tab)
  expect lobe_and_height(tab) == "132–178 at 46.5"
  tab.press("ctrl+z")
  expect drawn_outline(tab) == before and lobe_and_height(tab) == "74–195 at 54.0"
  tab.click(css("h1"))
  expect drawn_outline(tab) == before and lobe_and_height(tab) == "74–195 at 54.0"
  tab.click("Redo")
  expect drawn_outline(tab) == after
}

test "Ctrl+Z in a field drops a half-typed entry first, and undoes one that the page rewrote" {
  set_time_limit(120s)
  tab = ready_to_move([(120, 200, 60)])
  enter(tab, "End", "140")
  tab.press("ctrl+z")
  expect lobe_and_height(tab) == "72–248 at 60.0"
  enter(tab, "Height", "66")
  tab.type("Height", "50")
  for (key, height) in [("ctrl+z", 66), ("ctrl+z", 60), ("ctrl+shift+z", 66)] {
    tab.press(key)
    expect tab.value("Height") == "{height}.0" and tab.is_focused("Height")
    expect drawn_outline(tab) == outline(shaped([(120, 200, height)]))
  }
}

test "a key that's held down in a field undoes step after step, back to a blank" {
  set_time_limit(120s)
  tab = ready_to_move([(120, 200, 60)])
  for height in ["62", "64"] { enter(tab, "Height", height) }
  tab.type("Height", "5")
  for key in ["ctrl", "z"] { tab.key_down(key) }
  for height in ["64.0", "62.0", "60.0", ""] {
    expect tab.value("Height") == height
    tab.key_repeat("z")
  }

  for key in ["z", "ctrl"] { tab.key_up(key) }
  tab.press("ctrl+shift+z")
  expect lobe_and_height(tab) == "72–248 at 60.0"
}

test "an entry that a key dropped can be typed again" {
  set_time_limit(120s)
  tab = ready_to_move([(120, 200, 60)])
  tab.type("Height", "50")
  tab.press("ctrl+shift+z")
  expect lobe_and_height(tab) == "72–248 at 60.0"
  for key in ["ctrl+a", "5", "0", "enter"] { tab.press(key) }
  expect lobe_and_height(tab) == "94–226 at 50.0"
}

// The outline and the three fields.
fn bench_state(tab: BrowserTab) -> (Text, Text) { (lobe_and_height(tab), drawn_outline(tab)) }

test "wherever the focus is, the keys only go through the cams that there have been" {
  set_time_limit(300s)
  var rng = random.new(each(1, 2, 3))
  tab = ready_to_move([])
  var versions: List<(Text, Text)> = [bench_state(tab)], at = 1
  tab.click("Shape")
  sweep(tab, 150, 200, 55)
  tab.click("Move")
  versions.push(bench_state(tab))
  for _ in 0..30 {
    (field, least, spread) = [("Start", 60, 80), ("End", 210, 80), ("Height", 45, 20)][rng.below(3)]
    var is_half_typed = false

    // The first version is a blank, whose fields are disabled.
    if at > 0 {
      tab.focus(field)
      for _ in 0..rng.below(3) {
        enter(tab, field, "{["", "+"][rng.below(2)]}{least + rng.below(spread)}")
        if bench_state(tab) == versions[at] { continue }
        versions.truncate(at + 1)
        versions.push(bench_state(tab))
        at += 1
      }

      // The browser has an undo of its own, which works on a field even from a dialog.
      if rng.below(5) == 0 {
        tab.click("Help")
        tab.press("ctrl+z")
        tab.click("Close")
        tab.focus(field)
        expect bench_state(tab) == versions[at]
      }

      is_half_typed = rng.below(2) == 0
      if is_half_typed { tab.type(field, ["5", "58.", "200.", "", "x"][rng.below(5)]) }
    }

    for _ in 0..=rng.below(4) {
      (key, step) = [("ctrl+z", -1), ("ctrl+z", -1), ("ctrl+shift+z", 1)][rng.below(3)]
      tab.press(key)
      if not is_half_typed { at = (at + step).clamp(0, versions.size - 1) }
      is_half_typed = false
      expect bench_state(tab) == versions[at]
    }

    // Ctrl+Y is the browser's other key for its own redo.
    if rng.below(3) == 0 { tab.press("ctrl+y") }
    if rng.below(2) == 0 and tab.is_focused(field) {
      tab.press(["tab", "enter"][rng.below(2)])
    } else {
      tab.click(css("h1"))
    }

    expect bench_state(tab) == versions[at]
    expect tab.is_enabled("Undo") == (at > 0) and tab.is_enabled("Redo") == (at < versions.size - 1)
    if at == 0 and rng.below(2) == 0 {
      tab.press("ctrl+shift+z")
      at = 1
    }
  }
}

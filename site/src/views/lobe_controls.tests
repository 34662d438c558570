// Choosing and moving lobes by the bench's controls and the keys.
import random
import test_tabs { BrowserTab, css, open_tab, wait }
import ../gestures {
  chosen_lobe, click_row, drawn_lengths, drawn_outline, drawn_radii, enter, load_toy, lobe_notice,
  open_scene, open_touch_screen, raise, ready_to_move, replay_rows, sweep, watch_toy_maker,
}
import ../rules/cam { Cam }
import ../rules/carving { Tool, swept }
import ../rules/geometry { polar }
import ../rules/samples { shaft_of, shaped }
import ../rules/scenes { SceneId }
import ../rules/shaft { Drive }
import ./paths { outline }

with test_tabs

test "entering a Start or an End slides that side, and each entry is one step to undo" {
  set_time_limit(120s)
  tab = ready_to_move([(120, 200, 60)])
  expect chosen_lobe(tab) == "72–248"
  enter(tab, "End", "280")
  expect drawn_outline(tab) == outline(shaped([(120, 232, 60)]))
  enter(tab, "Start", "100")
  expect drawn_outline(tab) == outline(shaped([(148, 232, 60)]))
  enter(tab, "End", "140")
  lengths = drawn_lengths(tab)
  expect lengths.max()?.to_fixed(1) == "49.4" and lengths.max() == lengths[120]
  for entry in ["12.5", "x", ""] {
    enter(tab, "End", entry)
    expect chosen_lobe(tab) == "100–140" and drawn_lengths(tab) == lengths
  }

  enter(tab, "End", "20")
  expect chosen_lobe(tab) == "100–100" and drawn_lengths(tab)[100].to_fixed(1) == "40.4"
  expect lobe_notice(tab) == "Stopped, since Start can’t pass End."
  for _ in 0..4 { tab.click("Undo") }
  expect chosen_lobe(tab) == "72–248" and lobe_notice(tab) == ""
}

test "the buttons and the up and down arrows slide a lobe by a degree, as far as the plate" {
  set_time_limit(120s)
  tab = ready_to_move([(60, 100, 60)])
  expect chosen_lobe(tab) == "12–148"
  tab.click("Later")
  tab.press_in(css(".lathe"), "up")
  expect chosen_lobe(tab) == "14–150"
  tab.press_in(css(".lathe"), "down")
  for _ in 0..2 { tab.click("Earlier") }
  expect chosen_lobe(tab) == "11–147" and lobe_notice(tab) == ""
  tab.click("Earlier")
  expect chosen_lobe(tab) == "11–147" and lobe_notice(tab) == "Stopped by the brass plate."
  tab.click("Undo")
  expect chosen_lobe(tab) == "12–148"
}

test "the left and right arrows choose a lobe, without crossing the plate or turning the crank" {
  set_time_limit(120s)
  tab = ready_to_move([(60, 70, 50), (200, 220, 32)], crank: 137)
  for (key, lobe) in [
    ("left", "34–96"), ("right", "178–242"), ("right", "178–242"), ("left", "34–96"),
  ] {
    tab.press_in(css(".lathe"), key)
    expect chosen_lobe(tab) == lobe and tab.value("Crank angle") == "137"
  }
}

test "the choice stays as the crank turns, until the tool or a cam is picked or the cam changes" {
  set_time_limit(120s)
  tab = ready_to_move([(60, 70, 50), (200, 220, 32)])
  tab.click("Later")
  tab.type("Crank angle", "360")
  expect chosen_lobe(tab) == "35–97"
  for name in each(["Pencil", "Move"], ["Pia’s arm", "Otto’s neck"], ["Undo", "Redo"]) {
    tab.click(name)
  }

  expect chosen_lobe(tab) == "178–242"
}

test "removing a lobe chooses the one nearest the crank, and so does coming back to a scene" {
  set_time_limit(120s)
  tab = ready_to_move([(40, 40, 42), (100, 100, 42), (300, 300, 42)], crank: 250)
  for _ in 0..2 { tab.press_in(css(".lathe"), "left") }
  expect chosen_lobe(tab) == "32–48"
  tab.click("Remove lobe")
  expect chosen_lobe(tab) == "292–308"
  for scene in [SceneId.gate, :sunday] { open_scene(tab, scene) }
  expect tab.value("Crank angle") == "0" and chosen_lobe(tab) == "92–108"
}

test "a replay row chooses the lobe nearest its wood, and not the one nearest its frame" {
  set_time_limit(120s)
  tab = ready_to_move([(100, 120, 55)])
  tab.click("Pencil")
  sweep(tab, 121, 140, 55)
  sweep(tab, 141, 170, 39)
  tab.press("4")
  tab.click(css(".incidents button", showing: "A rod bounces"))
  expect tab.value("Crank angle").to_int() is some(150..=170) and chosen_lobe(tab) == "63–140"
}

test "another tab's change chooses again only if it's to the cam on the bench" {
  set_time_limit(120s)
  tab = ready_to_move([(60, 70, 50), (200, 220, 32)])
  tab.type("Crank angle", "360")
  other = open_tab("/")
  (name, lobe) = each(("Pia’s arm", "34–96"), ("Otto’s neck", "178–242"))
  other.click(name)
  raise(other, 65, 1)
  expect chosen_lobe(tab) == lobe
}

test "a blank has nothing to move, and the keys leave it alone" {
  tab = ready_to_move([])
  for key in ["left", "right", "up", "down"] { tab.press_in(css(".lathe"), key) }
  expect lobe_notice(tab) == "This cam is a blank, so there’s nothing to move."
  expect tab.texts(css(".invitation")) == ["there’s nothing to move"]
  expect ["Start", "End", "Height", "Earlier", "Later", "Remove lobe", "Undo"].all(
    it => tab.is_disabled(it)
  )
}

test "a move pauses the crank where it is, even when it frees the jam that held it" {
  set_time_limit(120s)
  tab = ready_to_move([(120, 200, 60)])
  tab.click("Turn the crank")
  wait(1s)
  angle = tab.value("Crank angle")
  tab.click(each("Later", "Remove lobe"))
  wait(1s)
  expect tab.value("Crank angle") == angle and tab.is_visible("Turn the crank")

  tab.click("Pia’s neck")
  tab.click("Pencil")
  tab.type("Crank angle", "100")
  for _ in 0..6 { tab.press_in(css(".lathe"), "up") }
  held = tab.value("Crank angle")
  tab.click("Move")
  tab.click(each("Later", "Remove lobe"))
  expect held != "100" and tab.value("Crank angle") == held
}

test "moving the toy maker's lobes counts as carving on them, until it's undone" {
  set_time_limit(120s)
  tab = ready_to_move([])
  watch_toy_maker(tab)
  expect tab.has_text(css(".goals"), "So far it lasts for 75°.")
  for name in ["Otto’s waist", "Pia’s waist"] {
    tab.click(name)
    expect chosen_lobe(tab) == "102–258"
    enter(tab, "Start", "72")
  }

  expect tab.texts(css(".incidents strong")) == ["A kiss!"]
  expect tab.texts(css(".incidents .when")) == ["113°"]
  expect tab.has_text(css(".goals"), "So far it lasts for 105°.")
  tab.click("Back to mine")
  tab.click("Keep carving")
  for _ in 0..2 { tab.click("Undo") }
  tab.click("Back to mine")
  expect tab.count(css("dialog")) == 0 and tab.count(css(".loan")) == 0
  for drive in Drive.all {
    tab.click(drive.label())
    expect drawn_outline(tab) == outline(Cam.blank())
  }
}

fn lobe_and_height(tab: BrowserTab) -> Text { "{chosen_lobe(tab)} at {tab.value("Height")}" }

test "entering a Height keeps the outline, and each entry is one step to undo" {
  set_time_limit(120s)
  tab = ready_to_move([(120, 200, 60)])
  expect lobe_and_height(tab) == "72–248 at 60.0"
  for (height, lobe) in [(66, "58–262 at 66.0"), (50, "94–226 at 50.0")] {
    enter(tab, "Height", "{height}")
    expect lobe_and_height(tab) == lobe and lobe_notice(tab) == ""
    expect drawn_outline(tab) == outline(shaped([(120, 200, height)]))
  }

  for _ in 0..2 { tab.click("Undo") }
  expect lobe_and_height(tab) == "72–248 at 60.0"
}

test "a Height has one decimal place at most, and goes as far as it can" {
  set_time_limit(120s)
  tab = ready_to_move([(120, 200, 60)])
  for entry in ["62.5", "62.55", "x", "", "+62.5"] {
    enter(tab, "Height", entry)
    expect lobe_and_height(tab) == "66–254 at 62.5"
  }

  for entry in ["90", "70.1"] {
    enter(tab, "Height", entry)
    expect lobe_and_height(tab) == "49–271 at 70.0"
    expect lobe_notice(tab) == "Stopped, since wood can’t pass 70 mm."
  }

  enter(tab, "Height", "20")
  expect lobe_and_height(tab) == "119–201 at 40.1"
  expect lobe_notice(tab) == "Stopped, since a lobe can’t reach 40 mm."
  for height in ["70.0", "62.5", "60.0"] {
    tab.click("Undo")
    expect tab.value("Height") == height and lobe_notice(tab) == ""
  }
}

test "a hollow's Height stays under 40 mm, and the other lobe is as it was" {
  set_time_limit(120s)
  tab = ready_to_move([(60, 70, 50), (200, 220, 32)])
  tab.press_in(css(".lathe"), "right")
  expect lobe_and_height(tab) == "178–242 at 32.0"
  for (entry, notice) in [("30", ""), ("29.9", "Stopped, since wood can’t pass 30 mm.")] {
    enter(tab, "Height", entry)
    expect lobe_and_height(tab) == "174–246 at 30.0" and lobe_notice(tab) == notice
  }

  expect drawn_outline(tab) == outline(shaped([(60, 70, 50), (200, 220, 30)]))
  before = drawn_lengths(tab)
  enter(tab, "Height", "45")
  expect lobe_and_height(tab) == "199–221 at 39.9" and drawn_lengths(tab)[..174] == before[..174]
  tab.press_in(css(".lathe"), "left")
  expect lobe_and_height(tab) == "34–96 at 50.0"
}

test "when a lobe parts, the part with the crest stays chosen" {
  set_time_limit(120s)
  tab = ready_to_move([(100, 110, 50), (150, 160, 54)])
  expect lobe_and_height(tab) == "74–195 at 54.0"
  enter(tab, "Height", "46")
  expect lobe_and_height(tab) == "133–177 at 46.0"
  tab.press_in(css(".lathe"), "left")
  expect lobe_and_height(tab) == "92–118 at 42.0"
}

test "a penciled cliff jams until a greater Height gives it a ramp" {
  set_time_limit(120s)
  tab = ready_to_move([])
  tab.click("Pencil")
  sweep(tab, 100, 140, 60)
  tab.click("Move")
  expect replay_rows(tab) == ["A rod jams 90°"]
  enter(tab, "Height", "55")
  expect chosen_lobe(tab) == "100–140" and replay_rows(tab) == ["A rod jams 90°"]
  expect drawn_radii(tab)[99..142] == [40] + List.filled(41, 55) + [40]
  enter(tab, "Height", "56")
  expect chosen_lobe(tab) == "65–175" and not replay_rows(tab).any(it => it.contains("jams"))
  expect tab.count(css(".steep")) == 0 and tab.value("Crank angle") == "90"
}

test "the plate and the next lobe stop a Height, and the bench says which" {
  set_time_limit(120s)
  (tab, lobe, notice) = match each(true, false) {
    true => (ready_to_move([(60, 100, 60)]), "11–149 at 60.5", "Stopped by the brass plate.")
    false => (
      ready_to_move([(100, 120, 55), (160, 180, 32)]),
      "63–137 at 55.0",
      "Stopped by the next lobe.",
    )
  }

  enter(tab, "Height", "65")
  expect lobe_and_height(tab) == lobe and lobe_notice(tab) == notice
}

test "a greater Height turns a bump into a kiss, with the crank still at the bump" {
  set_time_limit(120s)
  tab = ready_to_move([(135, 225, 55)], scene: :gate)
  expect replay_rows(tab)[0] == "Noses bump 142°"
  click_row(tab, 1)
  tab.click("Otto’s neck")
  expect tab.value("Crank angle") == "142"
  enter(tab, "Height", "62")
  expect chosen_lobe(tab) == "82–278" and tab.value("Crank angle") == "142"
  expect replay_rows(tab) == ["A kiss! 142°"]
  expect tab.has_text(css(".goals"), "So far it lasts for 77°.")
}

test "a Height pauses the crank, and is saved" {
  set_time_limit(120s)
  tab = ready_to_move([(120, 200, 60)])
  tab.click("Turn the crank")
  wait(1s)
  angle = tab.value("Crank angle")
  enter(tab, "Height", "61.3")
  wait(1s)
  expect tab.value("Crank angle") == angle and tab.is_visible("Turn the crank")
  tab.reload()
  tab.click("Move")
  expect lobe_and_height(tab) == "69–251 at 61.3"
}

test "a Height on the toy maker's cams counts as carving on them" {
  set_time_limit(120s)
  tab = ready_to_move([])
  watch_toy_maker(tab)
  tab.click("Otto’s waist")
  expect tab.value("Height") == "62.0"
  enter(tab, "Height", "64")
  expect chosen_lobe(tab) == "98–262" and tab.has_text(css(".goals"), "So far it lasts for 79°.")
  tab.click("Back to mine")
  tab.click("Drop it")
  expect drawn_outline(tab) == outline(Cam.blank())
  expect tab.value("Height") == "" and tab.is_disabled("Height")
}

test "a Height that's still being typed never goes to the next lobe that's pressed" {
  set_time_limit(120s)
  tab = open_touch_screen()
  for degrees in [90, 270] { raise(tab, degrees, 5) }
  tab.resize(360, 2400)
  tab.click("Move")
  expect lobe_and_height(tab) == "255–285 at 45.0"
  tab.type("Height", "50")
  (target, x, y) = each((".lathe", 43.0, 0.0), (".lane-left_neck", 90.0, -30.0))
  if each(true, false) {
    tab.finger_down(css(target), x, y)
    tab.finger_up()
  } else {
    tab.point_at(css(target), x, y)
    tab.pointer_down()
    tab.pointer_up()
  }

  expect lobe_and_height(tab) == "75–105 at 45.0"
  tab.click("Height")
  for key in ["ctrl+a", "4", "2", ".", "5", "enter"] { tab.press(key) }
  expect tab.value("Height") == "42.5" and drawn_lengths(tab)[90].to_fixed(1) == "42.5"
}

test "the focus goes from field to field as entries change the lobe" {
  set_time_limit(120s)
  tab = ready_to_move([(120, 200, 60)])
  tab.type("End", "140")
  tab.press("tab")
  expect tab.is_focused("Height")
  enter(tab, "Height", "50")
  expect tab.is_focused("Height")
}

test "Ctrl+Z in Height undoes the entry, and leaving the field then changes nothing" {
  set_time_limit(120s)
  tab = ready_to_move([(100, 110, 50), (150, 160, 54)])
  before = drawn_outline(tab)
  enter(tab, "Height", "46.5")
  after = drawn_outline(tab)
  expect lobe_and_height(tab) == "132–178 at 46.5"
  tab.press("ctrl+z")
  expect drawn_outline(tab) == before and lobe_and_height(tab) == "74–195 at 54.0"
  tab.click(css("h1"))
  expect drawn_outline(tab) == before and lobe_and_height(tab) == "74–195 at 54.0"
  tab.click("Redo")
  expect drawn_outline(tab) == after
}

test "Ctrl+Z in a field drops a half-typed entry first, and undoes one that the page rewrote" {
  set_time_limit(120s)
  tab = ready_to_move([(120, 200, 60)])
  enter(tab, "End", "140")
  tab.press("ctrl+z")
  expect lobe_and_height(tab) == "72–248 at 60.0"
  enter(tab, "Height", "66")
  tab.type("Height", "50")
  for (key, height) in [("ctrl+z", 66), ("ctrl+z", 60), ("ctrl+shift+z", 66)] {
    tab.press(key)
    expect tab.value("Height") == "{height}.0" and tab.is_focused("Height")
    expect drawn_outline(tab) == outline(shaped([(120, 200, height)]))
  }
}

// The outline and the three fields.
fn bench_state(tab: BrowserTab) -> (Text, Text) { (lobe_and_height(tab), drawn_outline(tab)) }

test "wherever the focus is, the keys only go through the cams that there have been" {
  set_time_limit(300s)
  var rng = random.new(each(1, 2, 3))
  tab = ready_to_move([])
  var versions: List<(Text, Text)> = [bench_state(tab)], at = 1
  tab.click("Shape")
  sweep(tab, 150, 200, 55)
  tab.click("Move")
  versions.push(bench_state(tab))
  for _ in 0..30 {
    (field, least, spread) = [("Start", 60, 80), ("End", 210, 80), ("Height", 45, 20)][rng.below(3)]
    var is_half_typed = false

    // The first version is a blank, whose fields are disabled.
    if at > 0 {
      tab.focus(field)
      for _ in 0..rng.below(3) {
        enter(tab, field, "{["", "+"][rng.below(2)]}{least + rng.below(spread)}")
        if bench_state(tab) == versions[at] { continue }
        versions.truncate(at + 1)
        versions.push(bench_state(tab))
        at += 1
      }

      // The browser has an undo of its own, which works on a field even from a dialog.
      if rng.below(5) == 0 {
        tab.click("Help")
        tab.press("ctrl+z")
        tab.click("Close")
        tab.focus(field)
        expect bench_state(tab) == versions[at]
      }

      is_half_typed = rng.below(2) == 0
      if is_half_typed { tab.type(field, ["5", "58.", "200.", "", "x"][rng.below(5)]) }
    }

    for _ in 0..=rng.below(4) {
      (key, step) = [("ctrl+z", -1), ("ctrl+z", -1), ("ctrl+shift+z", 1)][rng.below(3)]
      tab.press(key)
      if not is_half_typed { at = (at + step).clamp(0, versions.size - 1) }
      is_half_typed = false
      expect bench_state(tab) == versions[at]
    }

    // Ctrl+Y is the browser's other key for its own redo.
    if rng.below(3) == 0 { tab.press("ctrl+y") }
    if rng.below(2) == 0 and tab.is_focused(field) {
      tab.press(["tab", "enter"][rng.below(2)])
    } else {
      tab.click(css("h1"))
    }

    expect bench_state(tab) == versions[at]
    expect tab.is_enabled("Undo") == (at > 0) and tab.is_enabled("Redo") == (at < versions.size - 1)
    if at == 0 and rng.below(2) == 0 {
      tab.press("ctrl+shift+z")
      at = 1
    }
  }
}

test "a key that's held down in a field undoes step after step, back to a blank" {
  set_time_limit(120s)
  tab = ready_to_move([(120, 200, 60)])
  for height in ["62", "64"] { enter(tab, "Height", height) }
  tab.type("Height", "5")
  for key in ["ctrl", "z"] { tab.key_down(key) }
  for height in ["64.0", "62.0", "60.0", ""] {
    expect tab.value("Height") == height
    tab.key_repeat("z")
  }

  for key in ["z", "ctrl"] { tab.key_up(key) }
  tab.press("ctrl+shift+z")
  expect lobe_and_height(tab) == "72–248 at 60.0"
}

test "an entry that a key dropped can be typed again" {
  set_time_limit(120s)
  tab = ready_to_move([(120, 200, 60)])
  tab.type("Height", "50")
  tab.press("ctrl+shift+z")
  expect lobe_and_height(tab) == "72–248 at 60.0"
  for key in ["ctrl+a", "5", "0", "enter"] { tab.press(key) }
  expect lobe_and_height(tab) == "94–226 at 50.0"
}

test "entering the Height that's shown leaves a lobe that's a little off it alone" {
  set_time_limit(120s)
  tab = ready_to_move([])
  tab.click("Pencil")
  for degrees in [100.0, 140.0] {
    point = polar(59.97, degrees)
    tab.point_at(css(".lathe"), point.x, point.y)
    if degrees == 100.0 { tab.pointer_down() } else { tab.pointer_up() }
  }

  tab.click("Move")
  before = drawn_outline(tab)
  expect drawn_lengths(tab)[100].to_fixed(2) == "59.97"
  for entry in ["60", "+60,0"] {
    enter(tab, "Height", entry)
    expect lobe_and_height(tab) == "100–140 at 60.0" and lobe_notice(tab) == ""
    expect drawn_outline(tab) == before
  }

  tab.click("Undo")
  expect drawn_outline(tab) == outline(Cam.blank())
  tab.click("Redo")
  enter(tab, "Height", "60.1")
  expect lobe_and_height(tab) == "56–184 at 60.1"
}

test "entering what a field shows changes nothing, for any lobe and in any spelling" {
  set_time_limit(480s)
  var rng = random.new(4)

  // These are on a tie between two tenths, or nearly at the end of a range.
  awkward = [59_950, 60_050, 35_050, 40_001, 40_049, 40_051, 39_999, 39_951, 69_999, 30_001]
  tab = open_tab("/")
  for radius in List.filled_by(10, _ => 30_000 + rng.below(40_001)) + awkward {
    wheel = swept([Tool.pencil, :shape][rng.below(2)], 120 + rng.below(60), 200, radius)
    load_toy(tab, shaft_of([(:left_neck, wheel)]))
    tab.click("Move")
    for field in ["Start", "End", "Height"] {
      shown = tab.value(field)
      for entry in [" +0{shown.replace(".", ",")} ", shown.strip_suffix(".0") else "0{shown}"] {
        enter(tab, field, entry)
        expect (radius, entry, tab.is_enabled("Undo"), lobe_notice(tab))
          == (radius, entry, false, "")
        expect tab.value(field) == shown and drawn_outline(tab) == outline(wheel)
      }
    }
  }
}

test "the Height that's shown takes away an earlier notice, and lets the crank turn on" {
  set_time_limit(120s)
  tab = ready_to_move([(60, 100, 60)])
  enter(tab, "Height", "65")
  expect tab.value("Height") == "60.5" and lobe_notice(tab) == "Stopped by the brass plate."
  tab.click("Turn the crank")
  enter(tab, "Height", "60,5")
  expect lobe_notice(tab) == "" and tab.is_visible("Pause")
}

// What the bench's fields and buttons, and the arrows, do to the chosen lobe.
import test_tabs { css, wait }
import ../gestures {
  chosen_lobe, click_row, drawn_lengths, drawn_outline, drawn_radii, enter, lobe_and_height,
  lobe_notice, ready_to_move, replay_rows, sweep, watch_toy_maker,
}
import ../rules/cam { Cam }
import ../rules/samples { shaped }
import ../rules/shaft { Drive }
import ./paths { outline }

with test_tabs

test "entering a Start or an End slides that side, and each entry is one step to undo" {
  set_time_limit(120s)
  tab = ready_to_move([(120, 200, 60)])
  expect chosen_lobe(tab) == "72–248"
  enter(tab, "End", "280")
  expect drawn_outline(tab) == outline(shaped([(120, 232, 60)]))
  enter(tab, "Start", "100")
  expect drawn_outline(tab) == outline(shaped([(148, 232, 60)]))
  enter(tab, "End", "140")
  lengths = drawn_lengths(tab)
  expect lengths.max()?.to_fixed(1) == "49.4" and lengths.max() == lengths[120]
  for entry in ["12.5", "x", ""] {
    enter(tab, "End", entry)
    expect chosen_lobe(tab) == "100–140" and drawn_lengths(tab) == lengths
  }

  enter(tab, "End", "20")
  expect chosen_lobe(tab) == "100–100" and drawn_lengths(tab)[100].to_fixed(1) == "40.4"
  expect lobe_notice(tab) == "Stopped, since Start can’t pass End."
  for _ in 0..4 { tab.click("Undo") }
  expect chosen_lobe(tab) == "72–248" and lobe_notice(tab) == ""
}

test "the buttons and the up and down arrows slide a lobe by a degree, as far as the plate" {
  set_time_limit(120s)
  tab = ready_to_move([(60, 100, 60)])
  expect chosen_lobe(tab) == "12–148"
  tab.click("Later")
  tab.press_in(css(".lathe"), "up")
  expect chosen_lobe(tab) == "14–150"
  tab.press_in(css(".lathe"), "down")
  for _ in 0..2 { tab.click("Earlier") }
  expect chosen_lobe(tab) == "11–147" and lobe_notice(tab) == ""
  tab.click("Earlier")
  expect chosen_lobe(tab) == "11–147" and lobe_notice(tab) == "Stopped by the brass plate."
  tab.click("Undo")
  expect chosen_lobe(tab) == "12–148"
}

test "a blank has nothing to move, and the keys leave it alone" {
  tab = ready_to_move([])
  for key in ["left", "right", "up", "down"] { tab.press_in(css(".lathe"), key) }
  expect lobe_notice(tab) == "This cam is a blank, so there’s nothing to move."
  expect tab.texts(css(".invitation")) == ["there’s nothing to move"]
  expect ["Start", "End", "Height", "Earlier", "Later", "Remove lobe", "Undo"].all(
    it => tab.is_disabled(it)
  )
}

test "a move pauses the crank where it is, even when it frees the jam that held it" {
  set_time_limit(120s)
  tab = ready_to_move([(120, 200, 60)])
  tab.click("Turn the crank")
  wait(1s)
  angle = tab.value("Crank angle")
  tab.click(each("Later", "Remove lobe"))
  wait(1s)
  expect tab.value("Crank angle") == angle and tab.is_visible("Turn the crank")

  tab.click("Pia’s neck")
  tab.click("Pencil")
  tab.type("Crank angle", "100")
  for _ in 0..6 { tab.press_in(css(".lathe"), "up") }
  held = tab.value("Crank angle")
  tab.click("Move")
  tab.click(each("Later", "Remove lobe"))
  expect held != "100" and tab.value("Crank angle") == held
}

test "moving the toy maker's lobes counts as carving on them, until it's undone" {
  set_time_limit(120s)
  tab = ready_to_move([])
  watch_toy_maker(tab)
  expect tab.has_text(css(".goals"), "So far it lasts for 75°.")
  for name in ["Otto’s waist", "Pia’s waist"] {
    tab.click(name)
    expect chosen_lobe(tab) == "102–258"
    enter(tab, "Start", "72")
  }

  expect tab.texts(css(".incidents strong")) == ["A kiss!"]
  expect tab.texts(css(".incidents .when")) == ["113°"]
  expect tab.has_text(css(".goals"), "So far it lasts for 105°.")
  tab.click("Back to mine")
  tab.click("Keep carving")
  for _ in 0..2 { tab.click("Undo") }
  tab.click("Back to mine")
  expect tab.count(css("dialog")) == 0 and tab.count(css(".loan")) == 0
  for drive in Drive.all {
    tab.click(drive.label())
    expect drawn_outline(tab) == outline(Cam.blank())
  }
}

test "entering a Height keeps the outline, and each entry is one step to undo" {
  set_time_limit(120s)
  tab = ready_to_move([(120, 200, 60)])
  expect lobe_and_height(tab) == "72–248 at 60.0"
  for (height, lobe) in [(66, "58–262 at 66.0"), (50, "94–226 at 50.0")] {
    enter(tab, "Height", "{height}")
    expect lobe_and_height(tab) == lobe and lobe_notice(tab) == ""
    expect drawn_outline(tab) == outline(shaped([(120, 200, height)]))
  }

  for _ in 0..2 { tab.click("Undo") }
  expect lobe_and_height(tab) == "72–248 at 60.0"
}

test "a hollow's Height stays under 40 mm, and the other lobe is as it was" {
  set_time_limit(120s)
  tab = ready_to_move([(60, 70, 50), (200, 220, 32)])
  tab.press_in(css(".lathe"), "right")
  expect lobe_and_height(tab) == "178–242 at 32.0"
  for (entry, notice) in [("30", ""), ("29.9", "Stopped, since wood can’t pass 30 mm.")] {
    enter(tab, "Height", entry)
    expect lobe_and_height(tab) == "174–246 at 30.0" and lobe_notice(tab) == notice
  }

  expect drawn_outline(tab) == outline(shaped([(60, 70, 50), (200, 220, 30)]))
  before = drawn_lengths(tab)
  enter(tab, "Height", "45")
  expect lobe_and_height(tab) == "199–221 at 39.9" and drawn_lengths(tab)[..174] == before[..174]
  tab.press_in(css(".lathe"), "left")
  expect lobe_and_height(tab) == "34–96 at 50.0"
}

test "a penciled cliff jams until a greater Height gives it a ramp" {
  set_time_limit(120s)
  tab = ready_to_move([])
  tab.click("Pencil")
  sweep(tab, 100, 140, 60)
  tab.click("Move")
  expect replay_rows(tab) == ["A rod jams 90°"]
  enter(tab, "Height", "55")
  expect chosen_lobe(tab) == "100–140" and replay_rows(tab) == ["A rod jams 90°"]
  expect drawn_radii(tab)[99..142] == [40] + List.filled(41, 55) + [40]
  enter(tab, "Height", "56")
  expect chosen_lobe(tab) == "65–175" and not replay_rows(tab).any(it => it.contains("jams"))
  expect tab.count(css(".steep")) == 0 and tab.value("Crank angle") == "90"
}

test "the plate and the next lobe stop a Height, and the bench says which" {
  set_time_limit(120s)
  (tab, lobe, notice) = match each(true, false) {
    true => (ready_to_move([(60, 100, 60)]), "11–149 at 60.5", "Stopped by the brass plate.")
    false => (
      ready_to_move([(100, 120, 55), (160, 180, 32)]),
      "63–137 at 55.0",
      "Stopped by the next lobe.",
    )
  }

  enter(tab, "Height", "65")
  expect lobe_and_height(tab) == lobe and lobe_notice(tab) == notice
}

test "a greater Height turns a bump into a kiss, with the crank still at the bump" {
  set_time_limit(120s)
  tab = ready_to_move([(135, 225, 55)], scene: :gate)
  expect replay_rows(tab)[0] == "Noses bump 142°"
  click_row(tab, 1)
  tab.click("Otto’s neck")
  expect tab.value("Crank angle") == "142"
  enter(tab, "Height", "62")
  expect chosen_lobe(tab) == "82–278" and tab.value("Crank angle") == "142"
  expect replay_rows(tab) == ["A kiss! 142°"]
  expect tab.has_text(css(".goals"), "So far it lasts for 77°.")
}

test "a Height pauses the crank, and is saved" {
  set_time_limit(120s)
  tab = ready_to_move([(120, 200, 60)])
  tab.click("Turn the crank")
  wait(1s)
  angle = tab.value("Crank angle")
  enter(tab, "Height", "61.3")
  wait(1s)
  expect tab.value("Crank angle") == angle and tab.is_visible("Turn the crank")
  tab.reload()
  tab.click("Move")
  expect lobe_and_height(tab) == "69–251 at 61.3"
}

test "a Height on the toy maker's cams counts as carving on them" {
  set_time_limit(120s)
  tab = ready_to_move([])
  watch_toy_maker(tab)
  tab.click("Otto’s waist")
  expect tab.value("Height") == "62.0"
  enter(tab, "Height", "64")
  expect chosen_lobe(tab) == "98–262" and tab.has_text(css(".goals"), "So far it lasts for 79°.")
  tab.click("Back to mine")
  tab.click("Drop it")
  expect drawn_outline(tab) == outline(Cam.blank())
  expect tab.value("Height") == "" and tab.is_disabled("Height")
}

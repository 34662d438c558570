// Which lobe is chosen.
import test_tabs { css, open_tab }
import ./gestures { chosen_lobe, enter, lobe_and_height, open_scene, raise, ready_to_move, sweep }
import ./rules/scenes { SceneId }

with test_tabs

test "the left and right arrows choose a lobe, without crossing the plate or turning the crank" {
  set_time_limit(120s)
  tab = ready_to_move([(60, 70, 50), (200, 220, 32)], crank: 137)
  for (key, lobe) in [
    ("left", "34–96"), ("right", "178–242"), ("right", "178–242"), ("left", "34–96"),
  ] {
    tab.press_in(css(".lathe"), key)
    expect chosen_lobe(tab) == lobe and tab.value("Crank angle") == "137"
  }
}

test "the choice stays as the crank turns, until the tool or a cam is picked or the cam changes" {
  set_time_limit(120s)
  tab = ready_to_move([(60, 70, 50), (200, 220, 32)])
  tab.click("Later")
  tab.type("Crank angle", "360")
  expect chosen_lobe(tab) == "35–97"
  for name in each(["Pencil", "Move"], ["Pia’s arm", "Otto’s neck"], ["Undo", "Redo"]) {
    tab.click(name)
  }

  expect chosen_lobe(tab) == "178–242"
}

test "removing a lobe chooses the one nearest the crank, and so does coming back to a scene" {
  set_time_limit(120s)
  tab = ready_to_move([(40, 40, 42), (100, 100, 42), (300, 300, 42)], crank: 250)
  for _ in 0..2 { tab.press_in(css(".lathe"), "left") }
  expect chosen_lobe(tab) == "32–48"
  tab.click("Remove lobe")
  expect chosen_lobe(tab) == "292–308"
  for scene in [SceneId.gate, :sunday] { open_scene(tab, scene) }
  expect tab.value("Crank angle") == "0" and chosen_lobe(tab) == "92–108"
}

test "a replay row chooses the lobe nearest its wood, and not the one nearest its frame" {
  set_time_limit(120s)
  tab = ready_to_move([(100, 120, 55)])
  tab.click("Pencil")
  sweep(tab, 121, 140, 55)
  sweep(tab, 141, 170, 39)
  tab.press("4")
  tab.click(css(".incidents button", showing: "A rod bounces"))
  expect tab.value("Crank angle").to_int() is some(150..=170) and chosen_lobe(tab) == "63–140"
}

test "another tab's change chooses again only if it's to the cam on the bench" {
  set_time_limit(120s)
  tab = ready_to_move([(60, 70, 50), (200, 220, 32)])
  tab.type("Crank angle", "360")
  other = open_tab("/")
  (name, chosen) = each(("Pia’s arm", "34–96"), ("Otto’s neck", "178–242"))
  other.click(name)
  raise(other, 65, 1)
  expect chosen_lobe(tab) == chosen
}

test "when a lobe parts, the part with the crest stays chosen" {
  set_time_limit(120s)
  tab = ready_to_move([(100, 110, 50), (150, 160, 54)])
  expect lobe_and_height(tab) == "74–195 at 54.0"
  enter(tab, "Height", "46")
  expect lobe_and_height(tab) == "133–177 at 46.0"
  tab.press_in(css(".lathe"), "left")
  expect lobe_and_height(tab) == "92–118 at 42.0"
}

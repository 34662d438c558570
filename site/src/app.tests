// The page as a whole. Each subject has a file of tests of its own, and gestures.tests has the
// steps that they share.
import test_tabs { css, open_tab, wait }
import ./gestures {
  cam_on_bench, caption, click_row, drawn_outline, enter, hearts_kept, kiss_length, replay_rows,
  sweep_cam,
}
import ./rules/samples { shaped }
import ./views/paths { outline }

with test_tabs

test "README.md's example wins the first scene as it says, wherever a hand's click lands" {
  set_time_limit(120s)
  tab = open_tab("/")
  tab.set_frame_rate(10)
  expect replay_rows(tab) == ["Otto’s nose bumps Pia’s face 129°"]
  click_row(tab, 1)
  expect tab.value("Crank angle") == "129" and cam_on_bench(tab) == "Otto’s waist"
  (degrees, millimeters) = each((180, 55), (150, 45), (210, 69))
  sweep_cam(tab, "Otto’s neck", degrees, degrees, millimeters)
  tab.click("Move")
  for (field, entry) in [("Height", "66"), ("Start", "73"), ("End", "287")] {
    enter(tab, field, entry)
  }

  expect drawn_outline(tab) == outline(shaped([(135, 225, 66)]))
  expect replay_rows(tab) == ["A kiss! 144°"] and kiss_length(tab) == 73
  tab.click("Turn the crank")
  wait(9s)
  expect caption(tab)
    == ["The end · 3 of 3 hearts", "A long, true kiss, and not a hat out of place."]
  expect hearts_kept(tab) == 3 and tab.is_visible("Next scene")
}

test "the page fits a phone and a tablet" {
  tab = open_tab("/")
  tab.resize(each(360, 820), 800)
  expect not tab.overflows_horizontally(css("html"))
}

test "clicking about at random breaks nothing" {
  set_time_limit(180s)
  tab = open_tab("/")
  tab.set_frame_rate(4)
  tab.run_random_steps(40)
}

test "nor does clicking about with Move" {
  set_time_limit(180s)
  tab = open_tab("/")
  tab.set_frame_rate(4)
  for name in ["Pia’s neck", "Move"] { tab.click(name) }
  tab.run_random_steps(40)
}

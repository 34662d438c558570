// The replay, and the incident that it puts on show.
import test_tabs { css, open_tab }
import ./gestures {
  cam_on_bench, caption, click_row, drawn_radius, ending, replay_rows, sunday_best, sweep,
  sweep_cam,
}

with test_tabs

test "the replay leads from a bumped nose to its frame, its cam and its wood" {
  tab = open_tab("/")
  expect tab.texts(css(".incidents strong")) == ["Otto’s nose bumps Pia’s face"]
  expect tab.count(css(".thread")) == 0 and tab.count(css(".flag")) == 0
  click_row(tab, 1)
  expect tab.value("Crank angle") == "129" and tab.count(css(".thread")) == 1
  expect tab.texts(css(".incidents small")) == ["Otto’s waist cam, at 133°"]
  expect cam_on_bench(tab) == "Otto’s waist"

  // That wood is 22° down a ramp from 61 mm, so it's 53.125 mm out, and 4° short of the top.
  expect tab.count(css(".flag path[d^='M 38.85 36.23 ']")) == 1
  expect tab.count(css(".culprit[cx='-188.1'][cy='65.0']")) == 1
  tab.click("Previous frame")
  expect tab.count(css(".thread")) == 0 and tab.count(css(".is-startled")) == 0
}

test "the replay names the moving wood for a bump that comes through the springs" {
  tab = sunday_best()
  tab.click("Otto’s waist")
  sweep(tab, 170, 200, 58)
  tab.click("Pia’s waist")
  sweep(tab, 190, 270, 60)
  tab.type("Crank angle", "218")
  expect tab.has_text(css(".caption strong"), "Otto’s waist cam, at 214°")
}

test "lips that meet after a bump are listed as too late, and win nothing" {
  tab = open_tab("/")
  sweep(tab, 170, 250, 66)
  expect replay_rows(tab) == ["Noses bump 143°", "Lips meet, too late 150°"]
  click_row(tab, 2)
  expect caption(tab) == [
    "Lips meet, too late · Otto’s neck cam, at 153°",
    "It doesn’t count, since something else has already collided.",
  ]
  expect ending(tab)[0] == "The end · 0 of 3 hearts"
}

test "a penciled notch is reported as skipped, and hardly moves the roller" {
  tab = open_tab("/")
  tab.click("Pencil")
  sweep(tab, 58, 62, 30)
  tab.type("Crank angle", "60")
  expect tab.texts(css(".caption strong")) == ["A notch is skipped · Otto’s neck cam, at 60°"]

  // The notch is 10 mm deep, but the axle is at 40 cos 3° + √(8² − (40 sin 3°)²) = 47.666 mm.
  level = tab.attribute(css(".left_neck .roller"), "cy")?.to_float() else 0.0
  expect drawn_radius(tab, 60) == 30 and level.is_near(118.0 - 47.666, 0.001)
}

test "two notches on one of Pia's cams are each listed once" {
  tab = sunday_best()
  tab.click("Pencil")
  sweep_cam(tab, "Pia’s neck", 58, 62, 30)
  sweep(tab, 198, 202, 30)
  expect tab.texts(css(".incidents strong")) == List.filled(2, "A notch is skipped")
  expect tab.texts(css(".incidents small")) == ["Pia’s neck cam, at 60°", "Pia’s neck cam, at 200°"]
}

test "of two incidents in one frame, the one that's clicked is shown" {
  tab = open_tab("/")
  tab.click("Pencil")
  tab.type("Crank angle", "60")
  for name in ["Otto’s neck", "Otto’s arm"] {
    tab.click(name)
    for _ in 0..3 { tab.press_in(css(".lathe"), "down") }
  }

  for index, name in ["Otto’s neck", "Otto’s arm"] {
    click_row(tab, index + 1)
    expect tab.texts(css(".caption strong")) == ["A notch is skipped · {name} cam, at 60°"]
  }
}

test "a bounce at 360° that was looked at doesn't hide the next turn's verdict" {
  tab = open_tab("/")
  tab.click("Trace Pia’s neck")
  tab.click("Otto’s arm")
  sweep(tab, 280, 300, 55)
  tab.click("Pencil")
  sweep(tab, 295, 349, 55)
  click_row(tab, replay_rows(tab).size)
  expect tab.texts(css(".caption strong")) == ["A rod bounces · Otto’s arm cam, at 349°"]
  tab.type("Crank angle", "0")
  tab.type("Crank angle", "360")
  expect tab.is_visible("The end · 2 of 3 hearts") and tab.is_visible("Next scene")
}

test "a new turn ends the same way, whichever incident was looked at before it" {
  set_time_limit(120s)
  tab = open_tab("/")

  // Both arms do the same, so two bounces or two jams share the last frame.
  tab.click("Otto’s arm")
  if each(true, false) { sweep(tab, 280, 300, 55) }
  tab.click("Pencil")
  sweep(tab, 295, 349, 55)
  tab.click("Pia’s arm")
  tab.click("Trace Otto’s arm")
  tab.type("Crank angle", "360")
  at_first = tab.texts(css(".caption"))
  expect tab.count(css(".incidents li")) == 3
  for row in 1..=3 {
    click_row(tab, row)

    // A step away and back stays with the one that was clicked.
    for name in ["Previous frame", "Next frame"] { tab.click(name) }
    expect tab.count(css(".incidents li:nth-child({row}) [aria-current=true]")) == 1
    for angle in ["0", "360"] { tab.type("Crank angle", angle) }
    expect tab.texts(css(".caption")) == at_first
  }
}

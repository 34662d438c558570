// The toy, as the stage draws it.
import test_tabs { css, open_tab }
import ../gestures { cam_on_bench, press_in_box, replay_rows, sunday_best, sweep, sweep_cam }

with test_tabs

test "the figures take the pose that their cams give" {
  tab = open_tab("/")
  expect tab.is_disabled("Previous frame")
  tab.type("Crank angle", "179")
  tab.click("Next frame")
  expect tab.texts(css(".angle")) == ["180°"]

  // Pia's neck cam is 26 mm above its rest here, and Otto's is blank.
  expect tab.attribute(css(".on-right .head"), "transform")
    == "translate(0.00 -150.00) rotate(-78.00)"
  expect tab.count(css(".is-startled")) == 2
}

test "all six cams are drawn at the crank's angle, each with its roller on top" {
  tab = open_tab("/")
  tab.type("Crank angle", "170")
  expect tab.count(css(".wheel[transform='scale(0.5 1) rotate(-170)']")) == 6

  // The shaft is at 118, and a roller's axle is 8 above the wood.
  expect tab.attribute(css(".left_neck .roller"), "cy") == "70"
  expect tab.attribute(css(".right_neck .roller"), "cy") == "44"
}

test "hats that are knocked off fall, and are back on when the crank is wound back" {
  tab = sunday_best()
  tab.click("Otto’s waist")
  sweep(tab, 110, 200, 64)
  expect tab.texts(css(".incidents strong")) == ["Both hats are knocked off"]
  expect tab.count(css(".fallen")) == 2 and tab.count(css(".head .hat")) == 0
  tab.type("Crank angle", "20")
  expect tab.count(css(".fallen")) == 0 and tab.count(css(".head .hat")) == 2
}

test "a hat that's kissed falls off, and the other stays on" {
  set_time_limit(120s)
  tab = sunday_best()
  sweep(tab, 115, 245, 60)
  for name in ["Otto’s waist", "Pia’s waist"] { sweep_cam(tab, name, 150, 210, 56) }
  expect replay_rows(tab)
    == ["A hat is kissed, and falls off 132°", "Pia’s nose bumps Otto’s lips 143°"]
  tab.type("Crank angle", "360")
  expect tab.count(css(".on-left .head .hat")) == 1 and tab.count(css(".on-right .head .hat")) == 0
  expect tab.count(css(".fallen")) == 1
}

test "a press on a cam in the box brings it to the bench, and leaves the crank where it is" {
  tab = sunday_best()
  tab.type("Crank angle", "77")
  press_in_box(tab, :right_arm)
  expect cam_on_bench(tab) == "Pia’s arm" and tab.value("Crank angle") == "77"
}

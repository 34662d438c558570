import test_tabs { css, open_tab, wait }

with test_tabs

test "the crank makes one turn and stops, and can then be turned again" {
  tab = open_tab("/")
  tab.click("Turn the crank")
  wait(12s)
  expect tab.texts(css(".angle")) == ["360°"] and tab.is_disabled("Next frame")
  tab.click("Turn the crank")
  wait(2s)
  tab.click("Pause")
  wait(2s)
  expect tab.value("Crank angle").to_int() is some(88..=90)
}

test "the figures take the pose that their cams give" {
  tab = open_tab("/")
  expect tab.is_disabled("Previous frame")
  tab.type("Crank angle", "179")
  tab.click("Next frame")
  expect tab.texts(css(".angle")) == ["180°"]

  // Pia's neck cam is 22 mm above its rest here, and Otto's is blank.
  expect tab.attribute(css(".on-right .head"), "transform")
    == "translate(0.00 -150.00) rotate(-66.00)"
  expect tab.count(css(".is-startled")) == 2
}

test "all six cams are drawn at the crank's angle, each with its roller on top" {
  tab = open_tab("/")
  tab.type("Crank angle", "170")
  expect tab.count(css(".wheel[transform='scale(0.5 1) rotate(-170)']")) == 6

  // The shaft is at 118, and a roller's axle is 8 above the wood.
  expect tab.attribute(css(".left_neck .roller"), "cy") == "70"
  expect tab.attribute(css(".right_neck .roller"), "cy") == "48"
}

test "winding the crank by hand goes no further than one turn" {
  tab = open_tab("/")
  grip = css(".crank-grip")
  box = tab.bounding_box(grip)
  (x, y) = (box.width / 2.0, box.height / 2.0)
  tab.point_at(grip, x, y - 30.0)
  tab.pointer_down()
  var angles = List<Int>()
  for (dx, dy) in [(-30.0, 0.0), (0.0, 30.0), (30.0, 0.0), (0.0, -30.0), (-30.0, 0.0)] {
    tab.point_at(grip, x + dx, y + dy)
    angles.push(tab.value("Crank angle").to_int() else -1)
  }

  tab.pointer_up()
  tab.point_at(grip, x, y - 30.0)
  expect angles == [90, 180, 270, 360, 360] and tab.value("Crank angle") == "360"
}

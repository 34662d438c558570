import test_tabs { css, open_tab, wait }

with test_tabs

test "the crank makes one turn and stops, and can then be turned again" {
  tab = open_tab("/")
  tab.click("Turn the crank")
  wait(12s)
  expect tab.texts(css(".angle")) == ["360°"] and tab.is_disabled("Next frame")
  tab.click("Turn the crank")
  wait(2s)
  tab.click("Pause")
  wait(2s)
  expect tab.value("Crank angle").to_int() is some(88..=90)
}

test "the figures take the pose that their cams give" {
  tab = open_tab("/")
  expect tab.is_disabled("Previous frame")
  tab.type("Crank angle", "179")
  tab.click("Next frame")
  expect tab.texts(css(".angle")) == ["180°"]

  // Pia's neck cam is 22 mm above its rest here, and Otto's is blank.
  expect tab.attribute(css(".on-right .head"), "transform")
    == "translate(0.00 -150.00) rotate(-66.00)"
  expect tab.count(css(".is-startled")) == 2
}

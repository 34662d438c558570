// The bench's readings, hints and buttons.
import test_tabs { css, open_tab }
import ../gestures { drawn_radius }

with test_tabs

test "the bench reads out the rod's lift" {
  tab = open_tab("/")
  expect tab.texts(css(".reading")) == ["At 0° this rod is at rest"]
  tab.type("Crank angle", "180")
  tab.press_in(css(".lathe"), "down")
  expect tab.texts(css(".reading")) == ["At 180° this rod is down 1.0 mm"]
  tab.click("Otto’s waist")
  expect tab.texts(css(".reading")) == ["At 180° this rod is up 21.0 mm"]
  expect tab.attribute(css(".follower"), "transform") == "rotate(180) translate(0 -69)"
}

test "Sand's hint doesn't invite sanding a jam" {
  tab = open_tab("/")
  tab.click("Sand")
  expect tab.texts(css(".advice"))
    == ["Rub over a rough patch to smooth it. More wood tilts the head back."]
}

test "a cam can be traced from its partner, or begun again" {
  tab = open_tab("/")
  tab.click("Trace Pia’s neck")
  expect drawn_radius(tab, 140) == 66 and tab.is_disabled("Trace Pia’s neck")
  tab.click("Fresh blank")
  expect drawn_radius(tab, 140) == 40 and tab.is_disabled("Fresh blank")
}

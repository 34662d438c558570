// The lanes, as they are drawn and clicked. Dragging a lobe in one is in dragging.tests.
import test_tabs { css, open_tab }
import ../gestures { drawn_radius }

with test_tabs

test "a lane shows its cam and its rod, and a click on it goes there" {
  tab = open_tab("/")
  for line in ["wood", "motion"] {
    path = tab.attribute(css(".lane-right_neck .{line}"), "d") else ""
    expect path.contains("L 20.00 -40.00 ") and path.contains("L 180.00 -66.00 ")
  }

  tab.point_at(css(".lane-right_neck"), 200.0, -50.0)
  tab.pointer_down()
  tab.pointer_up()
  expect tab.value("Crank angle") == "200" and drawn_radius(tab, 180) == 66
}

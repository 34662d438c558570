// What the browser keeps, through a reload and between tabs.
import test_tabs { css, open_tab }
import ./gestures { drawn_radius, open_scene, raise }

with test_tabs

test "each scene keeps its own cams after a reload" {
  tab = open_tab("/")
  tab.click("Trace Pia’s neck")
  tab.type("Crank angle", "360")
  tab.click("Next scene")
  raise(tab, 180, 3)
  tab.click("Undo")
  tab.reload()
  expect tab.texts(css(".brief h2")) == ["Sunday Best"] and drawn_radius(tab, 180) == 42
  open_scene(tab, :gate)
  expect drawn_radius(tab, 180) == 66
}

test "muting lasts through a reload" {
  tab = open_tab("/")
  tab.click("Mute")
  tab.reload()
  expect tab.attribute("Mute", "aria-pressed") == "true"
}

test "two tabs carve the same toy, and neither can undo the other's work" {
  (one, other) = (open_tab("/"), open_tab("/"))
  raise(one, 100, 2)
  raise(other, 200, 3)
  expect drawn_radius(one, 100) == 42 and drawn_radius(one, 200) == 43 and one.is_disabled("Undo")
}

test "saved cams that are short, or carved under the plate, are ignored" {
  tab = open_tab("/")
  radii = each("40000", List.filled(360, "60000").join(","))
  cams = List.filled(6, "\{\"radii\":[{radii}]}").join(",")
  tab.store(:local, "cams-for-a-kiss", "\{\"toys\":\{\"gate\":\{\"cams\":[{cams}]}}}")
  tab.reload()
  expect drawn_radius(tab, 180) == 40
}

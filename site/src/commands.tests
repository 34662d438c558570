// The shortcuts, and carving by the arrows.
import random
import test_tabs { css, open_tab }
import ./gestures {
  drawn_lengths, drawn_outline, drawn_radii, drawn_radius, open_scene, raise, replay_rows, sweep,
}

with test_tabs

test "the keys do what the help says" {
  tab = open_tab("/")
  tab.click("Help")
  expect tab.is_visible("Abandon a stroke")
  tab.click("Close")
  for key in ["l", "l", "j", "2"] { tab.press(key) }
  tab.press_in(css(".lathe"), "right")
  expect tab.value("Crank angle") == "2" and tab.attribute("Pencil", "aria-pressed") == "true"
  tab.press("k")
  expect tab.is_visible("Pause")
}

test "the help explains Move, which is on key 4" {
  tab = open_tab("/")
  tab.click("Help")
  expect tab.has_text(css("dialog"), "← and → on the cam choose a lobe, ↑ slides it later")
  expect tab.has_text(css("dialog"), "A lobe’s Height is how far its crest is from the shaft")
  expect tab.texts(css("dialog dt")).has("Move")
  tab.click("Close")
  tab.press("4")
  expect tab.attribute("Move", "aria-pressed") == "true"
}

test "near the plate, the keys raise the edge only as far as a ramp can" {
  tab = open_tab("/")

  // In 10°, a ramp climbs 2.475 mm and levels off.
  raise(tab, 20, 6)
  expect tab.texts(css(".reading")) == ["At 20° this rod is up 2.5 mm"]
  expect tab.count(css(".steep")) == 0
}

test "the up arrow goes on carving in one place, even once that has jammed the crank" {
  tab = open_tab("/")
  tab.click("Pencil")
  raise(tab, 90, 6)
  expect tab.has_text(css(".caption"), "A rod jams")
  expect drawn_radius(tab, 90) == 46 and drawn_radius(tab, 82) == 40
  expect tab.attribute(css(".chisel"), "transform") == "rotate(90) translate(0 -46)"
  for _ in 0..6 { tab.press_in(css(".lathe"), "down") }
  expect tab.is_disabled("Fresh blank") and tab.count(css(".chisel")) == 0
}

test "the keys reach a red edge beside the plate, and free the crank" {
  tab = open_tab("/")
  tab.click("Pencil")
  sweep(tab, 11, 60, 60)
  tab.type("Crank angle", "0")
  tab.click("Shape")
  for _ in 0..11 { tab.press_in(css(".lathe"), "right") }
  tab.press_in(css(".lathe"), "down")
  tab.type("Crank angle", "360")
  expect tab.value("Crank angle") == "360"
}

test "either arrow sands at the chisel, past the jam that holds the crank" {
  set_time_limit(120s)
  var outlines = List<Text>()
  for key in ["up", "down"] {
    tab = open_tab("/", browser: key)
    open_scene(tab, :sunday)
    tab.click("Pencil")
    sweep(tab, 150, 200, 46)
    expect replay_rows(tab) == ["A rod jams 140°"]
    tab.click("Sand")
    tab.type("Crank angle", "140")
    for _ in 0..10 { tab.press_in(css(".lathe"), "right") }
    expect tab.value("Crank angle") == "140"
    expect tab.attribute(css(".chisel"), "transform")?.starts_with("rotate(150) ") == true
    tab.press_in(css(".lathe"), key)
    expect drawn_lengths(tab)[149..151].map(it => it.to_fixed(1)) == ["42.7", "43.3"]
    expect tab.value("Crank angle") == "150" and replay_rows(tab) == ["A rod bounces 211°"]
    outlines.push(drawn_outline(tab))
  }

  expect outlines[0] == outlines[1]
}

test "any run of arrows pencils just where the left and right ones have led" {
  set_time_limit(120s)
  start = each(13, 90, 200, 347)
  tab = open_tab("/")
  tab.click("Pencil")
  tab.type("Crank angle", "{start}")
  var rng = random.new(start), place = start, radii = List.filled(360, 40), has_jammed = false
  for _ in 0..40 {
    // Mostly it goes up, so that it builds a cliff.
    (key, turn, change) =
      [("left", -1, 0), ("right", 1, 0), ("down", 0, -1), ("up", 0, 1)][min(3, rng.below(7))]
    tab.press_in(css(".lathe"), key)
    place += turn
    if 10 < place < 350 { radii[place] = (radii[place] + change).clamp(30, 70) }
    expect drawn_radii(tab) == radii
    has_jammed = has_jammed or tab.is_disabled("Next frame")
  }

  expect has_jammed
}

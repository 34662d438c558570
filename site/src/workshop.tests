// Undo and Redo, through loans, links, changes of scene and other tabs.
import test_tabs { BrowserTab, css, open_tab }
import ./gestures { drawn_radii, drawn_radius, open_scene, raise, sweep_cam, watch_toy_maker }
import ./rules/scenes { SceneId }

with test_tabs

fn sunday_best() -> BrowserTab {
  tab = open_tab("/")
  open_scene(tab, :sunday)
  tab
}

fn radius_of(tab: BrowserTab, name: Str, degrees: Int) -> Int {
  tab.click(name)
  drawn_radius(tab, degrees)
}

test "cams that were replaced come back, even after another look at the toy maker's" {
  tab = sunday_best()
  sweep_cam(tab, "Otto’s neck", 120, 200, 60)
  watch_toy_maker(tab)
  tab.click("Replace mine with these")
  watch_toy_maker(tab)
  tab.click("Back to mine")
  expect tab.count(css("dialog")) == 0 and drawn_radius(tab, 160) == 66
  expect tab.is_enabled("Undo")
  tab.click("Undo")
  expect drawn_radius(tab, 160) == 60
  for other in Drive.all.filter(it => it != :left_neck) {
    tab.click(other.label())
    expect drawn_radii(tab) == List.filled(360, 40)
  }

  tab.click("Undo")
  expect radius_of(tab, "Otto’s neck", 160) == 40 and tab.is_disabled("Undo")
}

test "each scene has its own Undo and Redo" {
  tab = sunday_best()
  sweep_cam(tab, "Otto’s neck", 120, 200, 60)
  sweep_cam(tab, "Otto’s arm", 150, 210, 55)
  tab.click("Undo")
  open_scene(tab, :flowers)
  expect tab.is_disabled("Undo") and tab.is_disabled("Redo")
  sweep_cam(tab, "Otto’s arm", 150, 210, 50)
  open_scene(tab, :sunday)
  expect tab.is_enabled("Redo")
  tab.click("Redo")
  expect radius_of(tab, "Otto’s arm", 180) == 55
  open_scene(tab, :flowers)
  expect radius_of(tab, "Otto’s arm", 180) == 50
  tab.click("Undo")
  expect radius_of(tab, "Otto’s arm", 180) == 40
}

test "another tab's change clears the history of a scene that isn't open" {
  one = sunday_best()
  sweep_cam(one, "Otto’s neck", 120, 200, 60)
  open_scene(one, :flowers)
  sweep_cam(sunday_best(), "Otto’s arm", 150, 210, 55)
  open_scene(one, :sunday)
  expect radius_of(one, "Otto’s neck", 160) == 60 and radius_of(one, "Otto’s arm", 180) == 55
  expect one.is_disabled("Undo")
}

test "Undo goes back through the last 200 changes, after a loan and a look at another scene" {
  set_time_limit(180s)
  tab = sunday_best()
  raise(tab, 180, 5)
  for _ in 0..100 {
    for key in ["up", "down"] { tab.press_in(css(".lathe"), key) }
  }

  watch_toy_maker(tab)
  raise(tab, 180, 1)
  tab.click("Undo")
  open_scene(tab, :flowers)
  raise(tab, 180, 1)
  open_scene(tab, :sunday)
  for step in 1..=200 {
    expect tab.is_enabled("Undo")
    tab.click("Undo")
    expect drawn_radius(tab, 180) == 45 + step % 2
  }

  expect tab.is_disabled("Undo")
}

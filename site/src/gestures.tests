// Steps and questions that the page tests share.
import test_tabs { BrowserTab, css }
import ./rules/geometry { polar }
import ./rules/scenes { SceneId }

// Moves the pointer to a place on the cam that's on the bench.
pub fn aim(tab: BrowserTab, degrees: Int, millimeters: Int) {
  point = polar(F64(millimeters), F64(degrees))
  tab.point_at(css(".lathe"), point.x, point.y)
}

// One clockwise stroke, of less than half a turn.
pub fn sweep(tab: BrowserTab, from: Int, to: Int, millimeters: Int) {
  aim(tab, from, millimeters)
  tab.pointer_down()
  aim(tab, to, millimeters)
  tab.pointer_up()
}

// Reads the drawn outline back, to the nearest millimeter.
pub fn drawn_radii(tab: BrowserTab) -> List<Int> {
  path = tab.attribute(css(".lathe .outline"), "d") else panic("there's no outline")
  numbers = path.words().list().filter_map(word => word.to_float())
  List.filled_by(360, it => numbers[2 * it].hypot(numbers[2 * it + 1]).round().to_int_clamped())
}

pub fn drawn_radius(tab: BrowserTab, degrees: Int) -> Int { drawn_radii(tab)[degrees] }

// Carves by the keyboard, which needs no layout.
pub fn raise(tab: BrowserTab, degrees: Int, millimeters: Int) {
  tab.type("Crank angle", "{degrees}")
  for _ in 0..millimeters { tab.press_in(css(".lathe"), "up") }
}

pub fn open_scene(tab: BrowserTab, scene: SceneId) {
  tab.click(css("nav button:nth-child({Int(scene) + 1})"))
}

pub fn watch_toy_maker(tab: BrowserTab) {
  if not tab.is_visible("Watch the toy maker’s cams") { tab.click("A hint") }
  tab.click("Watch the toy maker’s cams")
}

// Puts a cam on the bench, and sweeps it.
pub fn sweep_cam(tab: BrowserTab, name: Str, from: Int, to: Int, millimeters: Int) {
  tab.click(name)
  sweep(tab, from, to, millimeters)
}

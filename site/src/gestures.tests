// Steps and questions that the page tests share.
import json
import test_tabs { BrowserTab, css, open_blank_tab, open_tab }
import ./rules/geometry { polar }
import ./rules/scenes { SceneId }
import ./rules/shaft { Drive, Shaft }

pub fn open_touch_screen() -> BrowserTab {
  tab = open_blank_tab()
  tab.add_touch_screen()
  tab.visit("/")
  tab
}

// Moves the pointer to a place on the cam that's on the bench.
pub fn aim(tab: BrowserTab, degrees: Int, millimeters: Int) {
  point = polar(F64(millimeters), F64(degrees))
  tab.point_at(css(".lathe"), point.x, point.y)
}

// One clockwise stroke, of less than half a turn.
pub fn sweep(tab: BrowserTab, from: Int, to: Int, millimeters: Int) {
  aim(tab, from, millimeters)
  tab.pointer_down()
  aim(tab, to, millimeters)
  tab.pointer_up()
}

// One clockwise stroke that stops at every degree, since Sand works only where the pointer does.
pub fn rub(tab: BrowserTab, from: Int, to: Int) {
  aim(tab, from, 50)
  tab.pointer_down()
  for degrees in (from + 1)..=to { aim(tab, degrees, 50) }
  tab.pointer_up()
}

pub fn drawn_outline(tab: BrowserTab) -> Text {
  tab.attribute(css(".lathe .outline"), "d") else panic("there's no outline")
}

// Reads the drawn outline back, in millimeters.
pub fn drawn_lengths(tab: BrowserTab) -> List<F64> {
  numbers = drawn_outline(tab).words().list().filter_map(word => word.to_float())
  List.filled_by(360, it => numbers[2 * it].hypot(numbers[2 * it + 1]))
}

pub fn drawn_radii(tab: BrowserTab) -> List<Int> {
  drawn_lengths(tab).map(it => it.round().to_int_clamped())
}

pub fn drawn_radius(tab: BrowserTab, degrees: Int) -> Int { drawn_radii(tab)[degrees] }

// Carves by the keyboard, which needs no layout.
pub fn raise(tab: BrowserTab, degrees: Int, millimeters: Int) {
  tab.type("Crank angle", "{degrees}")
  for _ in 0..millimeters { tab.press_in(css(".lathe"), "up") }
}

pub fn open_scene(tab: BrowserTab, scene: SceneId) {
  tab.click(css("nav button:nth-child({Int(scene) + 1})"))
}

// Opens a tab in the scene that has six blanks.
pub fn sunday_best() -> BrowserTab {
  tab = open_tab("/")
  open_scene(tab, :sunday)
  tab
}

// Reloads the page in Sunday Best, with these as its saved cams.
pub fn load_toy(tab: BrowserTab, toy: Shaft) {
  kept = "\{\"scene\":\"sunday\",\"toys\":\{\"sunday\":{json.encode(toy)}}}"
  tab.store(:local, "cams-for-a-kiss", kept)
  tab.reload()
}

pub fn watch_toy_maker(tab: BrowserTab) {
  if not tab.is_visible("Watch the toy maker’s cams") { tab.click("A hint") }
  tab.click("Watch the toy maker’s cams")
}

// Puts a cam on the bench, and sweeps it.
pub fn sweep_cam(tab: BrowserTab, name: Str, from: Int, to: Int, millimeters: Int) {
  tab.click(name)
  sweep(tab, from, to, millimeters)
}

// Opens a scene, sweeps Otto's neck with Shape, sets the crank, and then picks Move.
pub fn ready_to_move(
  sweeps: [(Int, Int, Int)],
  crank: Int = 0,
  scene: SceneId = :sunday,
) -> BrowserTab {
  tab = open_tab("/")
  open_scene(tab, scene)
  for (from, to, millimeters) in sweeps { sweep(tab, from, to, millimeters) }
  tab.type("Crank angle", "{crank}")
  tab.click("Move")
  tab
}

pub fn chosen_lobe(tab: BrowserTab) -> Text { "{tab.value("Start")}–{tab.value("End")}" }

pub fn lobe_and_height(tab: BrowserTab) -> Text { "{chosen_lobe(tab)} at {tab.value("Height")}" }

pub fn lobe_notice(tab: BrowserTab) -> Text { tab.texts(css(".lobe-notice")).join("") }

pub fn replay_rows(tab: BrowserTab) -> List<Text> {
  frames = tab.texts(css(".incidents .when"))
  headlines = tab.texts(css(".incidents strong"))
  List.filled_by(frames.size, it => "{headlines[it]} {frames[it]}")
}

// Clicks the replay's row that has this number.
pub fn click_row(tab: BrowserTab, number: Int) {
  tab.click(css(".incidents li:nth-child({number}) button"))
}

// The caption's two lines.
pub fn caption(tab: BrowserTab) -> List<Text> { tab.texts(css(".caption strong, .caption span")) }

// Takes the crank to 360°, and reads the caption.
pub fn ending(tab: BrowserTab) -> List<Text> {
  tab.type("Crank angle", "360")
  caption(tab)
}

// How long the goals say that the kiss lasts, in degrees.
pub fn kiss_length(tab: BrowserTab) -> Int {
  words = tab.texts(css(".so-far")).join("")
  words.strip_prefix("So far it lasts for ")?.strip_suffix("°.")?.to_int() else panic("no length")
}

pub fn hearts_kept(tab: BrowserTab) -> Int { tab.count(css(".won .full")) }

pub fn cam_on_bench(tab: BrowserTab) -> Text {
  tab.texts(css("[role=tab][aria-selected=true]")).join("")
}

pub fn enter(tab: BrowserTab, field: Str, text: Str) {
  tab.type(field, text)
  tab.press("enter")
}

// Presses the cam on the bench, and takes the pointer round it, without letting go.
pub fn drag_round(tab: BrowserTab, from: Int, degrees: Int, millimeters: Int = 45) {
  aim(tab, from, millimeters)
  tab.pointer_down()
  go_round(tab, from, degrees, millimeters)
}

pub fn go_round(tab: BrowserTab, from: Int, degrees: Int, millimeters: Int = 45) {
  steps = degrees.abs() / 120 + 1
  for step in 1..=steps { aim(tab, from + degrees * step / steps, millimeters) }
}

// Moves the pointer along a cam's lane, at the level of its wood.
pub fn aim_in_lane(tab: BrowserTab, drive: Drive, degrees: Int) {
  tab.point_at(css(".lane-{drive.name}"), F64(degrees), -30.0)
}

pub fn drag_along(tab: BrowserTab, drive: Drive, from: Int, to: Int) {
  aim_in_lane(tab, drive, from)
  tab.pointer_down()
  aim_in_lane(tab, drive, to)
  tab.pointer_up()
}

// Presses a cam's face in the box under the toy, just below the shaft.
pub fn press_in_box(tab: BrowserTab, drive: Drive) {
  tab.point_at(css(".stage > svg"), (F64(Int(drive)) - 2.5) * 76.0, 143.0)
  tab.pointer_down()
  tab.pointer_up()
}

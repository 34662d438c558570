// Undo and Redo, through loans, links, changes of scene and other tabs.
import random
import test_tabs { BrowserTab, css, open_tab, wait }
import ./gestures {
  aim, cam_on_bench, drawn_radii, drawn_radius, hearts_kept, open_scene, raise, sunday_best,
  sweep_cam, watch_toy_maker,
}
import ./rules/link { Gift }
import ./rules/samples { shaft_of, shaped_once }
import ./rules/scenes { SceneId }

with test_tabs

fn link_to(scene: SceneId) -> Text {
  "/#{link.write(Gift { scene, carved: shaft_of([(:right_arm, shaped_once(100, 140, 50))]) })}"
}

// The ways to end a loan without keeping the cams.
type Exit = open | watch | link | give_back

fn take_exit(tab: BrowserTab, exit: Exit, to: SceneId) {
  match exit {
    :open => open_scene(tab, to)
    :watch => watch_toy_maker(tab)
    :link => tab.visit(link_to(to))
    :give_back => tab.click("Back to mine")
  }
}

fn is_asking(tab: BrowserTab) -> Bool { tab.is_visible("Drop your carving?") }

fn radius_of(tab: BrowserTab, name: Str, degrees: Int) -> Int {
  tab.click(name)
  drawn_radius(tab, degrees)
}

test "Undo brings back the cam that it changes" {
  tab = open_tab("/")
  raise(tab, 100, 3)
  tab.click("Pia’s waist")
  expect drawn_radius(tab, 180) == 60
  tab.click("Undo")
  expect cam_on_bench(tab) == "Otto’s neck"
  expect drawn_radius(tab, 100) == 42
}

test "the toy maker's cams play from the start, win nothing, and leave one's own alone" {
  set_time_limit(120s)
  tab = open_tab("/")
  raise(tab, 180, 2)
  tab.click("Turn the crank")
  watch_toy_maker(tab)
  wait(1s)
  expect tab.value("Crank angle").to_int() is some(43..=46)
  tab.set_frame_rate(10)
  wait(8s)
  expect tab.is_visible("The end · 3 of 3 hearts") and hearts_kept(tab) == 0
  raise(tab, 180, 1)
  tab.click("Back to mine")
  tab.click("Drop it")
  expect drawn_radius(tab, 180) == 42
  tab.click("Undo")
  expect drawn_radius(tab, 180) == 41
}

test "cams that were replaced come back, even after another look at the toy maker's" {
  set_time_limit(120s)
  tab = sunday_best()
  sweep_cam(tab, "Otto’s neck", 120, 200, 60)
  watch_toy_maker(tab)
  tab.click("Replace mine with these")
  watch_toy_maker(tab)
  tab.click("Back to mine")
  expect tab.count(css("dialog")) == 0 and drawn_radius(tab, 160) == 66
  expect tab.is_enabled("Undo")
  tab.click("Undo")
  expect drawn_radius(tab, 160) == 60
  for other in Drive.all.filter(it => it != :left_neck) {
    tab.click(other.label())
    expect drawn_radii(tab) == List.filled(360, 40)
  }

  tab.click("Undo")
  expect radius_of(tab, "Otto’s neck", 160) == 40 and tab.is_disabled("Undo")
}

test "each scene has its own Undo and Redo" {
  set_time_limit(120s)
  tab = sunday_best()
  sweep_cam(tab, "Otto’s neck", 120, 200, 60)
  sweep_cam(tab, "Otto’s arm", 150, 210, 55)
  tab.click("Undo")
  open_scene(tab, :flowers)
  expect tab.is_disabled("Undo") and tab.is_disabled("Redo")
  sweep_cam(tab, "Otto’s arm", 150, 210, 50)
  open_scene(tab, :sunday)
  expect tab.is_enabled("Redo")
  tab.click("Redo")
  expect radius_of(tab, "Otto’s arm", 180) == 55
  open_scene(tab, :flowers)
  expect radius_of(tab, "Otto’s arm", 180) == 50
  tab.click("Undo")
  expect radius_of(tab, "Otto’s arm", 180) == 40
}

test "the page asks before it drops carving on borrowed cams, and declining changes nothing" {
  set_time_limit(120s)
  tab = sunday_best()
  sweep_cam(tab, "Otto’s neck", 120, 200, 60)
  watch_toy_maker(tab)
  expect tab.is_disabled("Undo")
  sweep_cam(tab, "Otto’s arm", 150, 210, 55)
  by_escape = each(false, true)
  for exit in Exit.all {
    take_exit(tab, exit, :flowers)
    expect is_asking(tab)
    if by_escape { tab.press("escape") } else { tab.click("Keep carving") }
    expect not is_asking(tab) and tab.texts(css(".brief h2")) == ["Sunday Best"]
    expect tab.has_text(css(".loan"), "the toy maker’s cams") and drawn_radius(tab, 180) == 55
    expect tab.value("Crank angle") == "210" and tab.is_visible("Turn the crank")
  }

  tab.click("Undo")
  expect drawn_radius(tab, 180) == 40
  open_scene(tab, :flowers)
  expect not is_asking(tab) and tab.texts(css(".brief h2")) == ["Hands Full"]
  open_scene(tab, :sunday)
  expect radius_of(tab, "Otto’s neck", 160) == 60
  tab.click("Undo")
  expect drawn_radius(tab, 160) == 40
}

test "the button for the next scene asks too, and going ahead drops the carving" {
  tab = sunday_best()
  watch_toy_maker(tab)
  raise(tab, 180, 1)
  tab.type("Crank angle", "360")
  tab.click("Next scene")
  expect is_asking(tab)
  tab.click("Drop it")
  expect tab.texts(css(".brief h2")) == ["Hands Full"] and tab.count(css(".loan")) == 0
  open_scene(tab, :sunday)
  watch_toy_maker(tab)
  expect drawn_radius(tab, 180) == 66 and tab.is_disabled("Undo")
}

test "a link that arrives during the question takes its place, and is asked about once" {
  tab = sunday_best()
  watch_toy_maker(tab)
  raise(tab, 180, 1)
  take_exit(tab, each(Exit.open, :link), :flowers)
  take_exit(tab, :link, :golden)
  tab.click("Drop it")
  expect not is_asking(tab) and tab.texts(css(".brief h2")) == ["The Golden Wedding"]
  expect tab.has_text(css(".loan"), "a friend’s cams") and radius_of(tab, "Pia’s arm", 120) == 50
}

test "a link that arrives in the middle of a stroke on borrowed cams asks too" {
  tab = sunday_best()
  take_exit(tab, :link, :sunday)
  aim(tab, 180, 60)
  tab.pointer_down()
  take_exit(tab, :link, :flowers)
  tab.pointer_up()
  expect is_asking(tab)
  tab.press("escape")
  expect drawn_radius(tab, 180) == 60 and tab.is_enabled("Undo")

  // The same link still opens.
  take_exit(tab, :link, :flowers)
  tab.click("Drop it")
  expect tab.texts(css(".brief h2")) == ["Hands Full"]
}

test "another tab's change during a loan clears the scene's history, and leaves the loan's" {
  tab = sunday_best()
  raise(tab, 180, 1)
  watch_toy_maker(tab)
  raise(tab, 180, 2)
  raise(sunday_best(), 180, 2)
  tab.click("Undo")
  expect drawn_radius(tab, 180) == 67
  tab.click("Replace mine with these")
  tab.click("Undo")
  expect drawn_radius(tab, 180) == 43 and tab.is_disabled("Undo")
}

test "another tab's change clears the history of a scene that isn't open" {
  set_time_limit(120s)
  one = sunday_best()
  sweep_cam(one, "Otto’s neck", 120, 200, 60)
  open_scene(one, :flowers)
  sweep_cam(sunday_best(), "Otto’s arm", 150, 210, 55)
  open_scene(one, :sunday)
  expect radius_of(one, "Otto’s neck", 160) == 60 and radius_of(one, "Otto’s arm", 180) == 55
  expect one.is_disabled("Undo")
}

test "Undo goes back through the last 200 changes, after a loan and a look at another scene" {
  set_time_limit(300s)
  tab = sunday_best()
  raise(tab, 180, 5)
  for _ in 0..100 {
    for key in ["up", "down"] { tab.press_in(css(".lathe"), key) }
  }

  watch_toy_maker(tab)
  raise(tab, 180, 1)
  tab.click("Undo")
  open_scene(tab, :flowers)
  raise(tab, 180, 1)
  open_scene(tab, :sunday)
  for step in 1..=200 {
    expect tab.is_enabled("Undo")
    tab.click("Undo")
    expect drawn_radius(tab, 180) == 45 + step % 2
  }

  expect tab.is_disabled("Undo")
}

test "a save that brings news of another scene clears that scene's history, and not this one's" {
  tab = open_tab("/")
  raise(tab, 180, 1)
  open_scene(tab, :sunday)
  raise(tab, 180, 1)

  // This tab isn't told as the other one takes back the carving in the first scene.
  saved = tab.stored(:local, "cams-for-a-kiss") else panic("nothing is saved")
  tab.store(:local, "cams-for-a-kiss", saved.replace(`"gate"`, `"gone"`), is_heard: false)
  raise(tab, 180, 1)
  for radius in [41, 40] {
    tab.click("Undo")
    expect drawn_radius(tab, 180) == radius
  }

  open_scene(tab, :gate)
  expect drawn_radius(tab, 180) == 40 and tab.is_disabled("Undo")
}

test "with storage full, the cams and their history outlast a look at another scene" {
  tab = sunday_best()
  tab.set_storage_full(true)
  raise(tab, 180, 2)
  open_scene(tab, :flowers)
  open_scene(tab, :sunday)
  tab.click("Undo")
  expect drawn_radius(tab, 180) == 41
}

// All six cams, as their lanes draw them.
fn drawn_toy(tab: BrowserTab) -> Text {
  Drive.all
    .map(it => tab.attribute(css(".lane-{it.name} .wood"), "d") else panic("no lane"))
    .join("")
}

// A plain model of Undo. It has every version of a toy, and the place of the one that's current.
data Versions { all: List<Text>, at: Int = 0 }

fn Versions.current(self) -> Text { @all[@at] }

fn Versions.add(edit self, toy: Text) {
  if toy == @current() { return }
  @all.truncate(@at + 1)
  @all.push(toy)
  @at += 1
}

data Model { scene: SceneId, own: Map<SceneId, Versions>, loan: Versions? = none }

fn Model.on_bench(self) -> edit Versions {
  if edit @loan is some(borrowed) { return borrowed }
  @own.get(@scene) else panic("no such scene")
}

type Step =
  | carve
  | move
  | undo
  | redo
  | keep
  | leave(Exit)
  | carve_elsewhere
  | wander_elsewhere
  | reload

type Answer = go_ahead | decline | escape

const two_scenes: List<SceneId> = [:sunday, :flowers]

// A step is as likely as it's common here, so that histories grow deep between reloads.
const steps: List<Step> = List.filled(8, Step.carve)
  + List.filled(3, Step.move)
  + List.filled(5, Step.undo)
  + List.filled(3, Step.redo)
  + [Exit.open, :open, :open, :watch, :watch, :link, :give_back].map(it => Step.leave(it))
  + [Step.keep, :keep, :carve_elsewhere, :wander_elsewhere, :wander_elsewhere, :reload]

fn leave(tab: BrowserTab, edit model: Model, exit: Exit, scene: SceneId, answer: Answer) {
  if (exit == :open and scene == model.scene) or (exit == :give_back and model.loan is none) {
    return
  }

  take_exit(tab, exit, scene)

  // A loan's first version is the one that was lent, since no run is long enough to forget it.
  if model.loan is some(borrowed) and borrowed.current() != borrowed.all[0] {
    expect is_asking(tab)
    match answer {
      :go_ahead => tab.click("Drop it")
      :decline => tab.click("Keep carving")
      :escape => tab.press("escape")
    }

    if answer != :go_ahead { return }
  }

  if exit is :open | :link { model.scene = scene }
  model.loan = if exit is :watch | :link { Versions { all: [drawn_toy(tab)] } } else { none }
}

test "the cams, Undo, Redo and the question agree with a plain model, all through a random run" {
  set_time_limit(300s)
  var rng = random.new(each(1, 2, 3, 4))
  (tab, other) = (open_tab("/"), open_tab("/"))
  var model = Model { scene: :flowers, own: Map() }
  for scene in two_scenes {
    open_scene(tab, scene)
    model.own[scene] = Versions { all: [drawn_toy(tab)] }
  }

  for _ in 0..120 {
    chosen = two_scenes[rng.below(2)]
    match steps[rng.below(steps.size)] {
      :carve => {
        tab.click(Drive.all[rng.below(6)].label())
        raise(tab, 150 + rng.below(60), 1)
        model.on_bench().add(drawn_toy(tab))
      }
      :move => {
        tab.click("Move")
        button = ["Earlier", "Later", "Remove lobe"][rng.below(3)]
        if tab.is_enabled(button) { tab.click(button) }
        model.on_bench().add(drawn_toy(tab))
        tab.click("Shape")
      }
      :undo => {
        tab.press("ctrl+z")
        edit versions = model.on_bench()
        versions.at = max(versions.at - 1, 0)
      }
      :redo => {
        tab.press("ctrl+shift+z")
        edit versions = model.on_bench()
        versions.at = min(versions.at + 1, versions.all.size - 1)
      }
      :keep => if model.loan.take() is some(borrowed) {
        tab.click("Replace mine with these")
        model.on_bench().add(borrowed.current())
      }
      :leave(exit) => leave(tab, edit model, exit, chosen, Answer.all[rng.below(3)])
      :carve_elsewhere => {
        open_scene(other, chosen)
        expect drawn_toy(other) == model.own.get(chosen)?.current()
        raise(other, 150 + rng.below(60), 1)

        // Even a change that's taken back was a change.
        has_changed = drawn_toy(other) != model.own.get(chosen)?.current()
        if has_changed and rng.below(3) == 0 { other.click("Undo") }
        if has_changed { model.own[chosen] = Versions { all: [drawn_toy(other)] } }
      }
      :wander_elsewhere => {
        open_scene(other, chosen)
        other.click("Mute")
      }
      :reload => {
        tab.reload()
        open_scene(tab, model.scene)
        model.loan = none
        for _, edit versions in model.own { versions = Versions { all: [versions.current()] } }
      }
    }

    versions = model.on_bench()
    expect not is_asking(tab)
    expect tab.texts(css(".brief h2")) == [scenes.all[Int(model.scene)].title]
    expect (tab.count(css(".loan")) == 1) == (model.loan is not none)
    expect tab.is_enabled("Undo") == (versions.at > 0)
    expect tab.is_enabled("Redo") == (versions.at < versions.all.size - 1)
    expect drawn_toy(tab) == versions.current()
  }
}

// Dragging lobes, on the cam and in the lanes.
import test_tabs { css, open_tab }
import ./gestures {
  aim, aim_in_lane, cam_on_bench, chosen_lobe, drag_along, drag_round, drawn_outline, enter,
  go_round, hearts_kept, lobe_and_height, lobe_notice, open_touch_screen, ready_to_move,
  replay_rows, sweep,
}
import ./rules/cam { Cam }
import ./rules/samples { shaped }
import ./views/paths { outline }

with test_tabs

test "a drag in a lane is one step to undo, and one that comes back to where it began is none" {
  set_time_limit(120s)
  tab = ready_to_move([(120, 200, 60)], crank: 20)
  drag_along(tab, :left_neck, 160, 190)
  expect chosen_lobe(tab) == "102–278" and drawn_outline(tab) == outline(shaped([(150, 230, 60)]))
  expect tab.value("Crank angle") == "20"
  tab.click("Undo")
  expect chosen_lobe(tab) == "72–248"
  drag_round(tab, 160, -100)
  expect chosen_lobe(tab) == "11–187" and lobe_notice(tab) == "Stopped by the brass plate."
  expect tab.count(css(".steep")) == 0 and replay_rows(tab).is_empty()
  go_round(tab, 60, 100)
  tab.pointer_up()
  expect chosen_lobe(tab) == "72–248" and tab.is_enabled("Redo")
}

test "a lobe in any lane can be taken, and its mark spans it there" {
  set_time_limit(120s)
  tab = ready_to_move([], scene: :gate)
  tab.resize(1280, 1200)
  top = tab.bounding_box(css(".lane-right_waist")).y
  drag_along(tab, :right_waist, 83, 93)
  expect cam_on_bench(tab) == "Pia’s waist"
  expect chosen_lobe(tab) == "92–288" and tab.value("Crank angle") == "0"
  (lane, mark) = (tab.bounding_box(css(".lane-right_waist")), tab.bounding_box(css(".lobe-span")))
  expect lane.y == top and mark.y == top
  expect ((mark.x - lane.x) / lane.width * 360.0).is_near(91.5, 0.1)
  expect (mark.width / lane.width * 360.0).is_near(197.0, 0.1)
}

test "a click on a lane's bare wood goes there, and chooses the nearest lobe" {
  set_time_limit(120s)
  tab = ready_to_move([(60, 70, 50), (200, 220, 32)])
  drag_along(tab, :left_neck, 65, 65)
  expect tab.value("Crank angle") == "0"
  drag_along(tab, :left_neck, 300, 300)
  expect tab.value("Crank angle") == "300" and chosen_lobe(tab) == "178–242"
}

test "with another tool, a drag in a lane moves no lobe, and one that leaves the lane is no click" {
  set_time_limit(120s)
  tab = open_tab("/")
  aim_in_lane(tab, :right_neck, 100)
  tab.pointer_down()
  aim_in_lane(tab, :right_arm, 150)
  tab.pointer_up()
  expect tab.value("Crank angle") == "0" and tab.is_disabled("Undo")
  drag_along(tab, :right_neck, 100, 150)
  expect tab.value("Crank angle") == "150" and tab.is_disabled("Undo")
  expect tab.count(css(".lobe-handle")) == 0
}

test "a handle in a lane slides one side, and Escape abandons that without turning the crank" {
  set_time_limit(120s)
  tab = ready_to_move([(120, 200, 60)])
  tab.resize(1280, 1200)
  (handle, stopped) = each((".at-start", "248–248"), (".at-end", "72–349"))
  tab.hover(css(handle))
  tab.pointer_down()
  aim_in_lane(tab, :left_neck, 358)
  expect chosen_lobe(tab) == stopped
  tab.press("escape")
  tab.pointer_up()
  expect chosen_lobe(tab) == "72–248" and lobe_notice(tab) == "" and tab.value("Crank angle") == "0"
}

test "on a phone, a finger drags a lobe, a second is ignored, and a canceled touch abandons it" {
  set_time_limit(120s)
  tab = open_touch_screen()
  tab.resize(360, 2400)
  tab.tap("Move")
  (lane, other) = (css(".lane-right_neck"), css(".lane-left_waist"))
  tab.finger_down(lane, 180.0, -30.0)
  tab.finger_move(lane, 210.0, -30.0)
  tab.finger_up()
  expect chosen_lobe(tab) == "83–337" and not tab.overflows_horizontally(css("html"))
  tab.finger_down(css(".lathe"), 0.0, 50.0)
  tab.finger_down(other, 180.0, -30.0, finger: 2)
  tab.finger_move(other, 150.0, -30.0, finger: 2)
  tab.finger_up(finger: 2)
  tab.finger_move(css(".lathe"), 50.0, 50.0)
  expect chosen_lobe(tab) == "38–292"
  tab.cancel_touch()
  expect chosen_lobe(tab) == "83–337"
  tab.click("Undo")
  expect chosen_lobe(tab) == "53–307" and tab.is_disabled("Undo")
}

test "a tool's key ends a drag, and keeps what it did" {
  set_time_limit(120s)
  tab = ready_to_move([(120, 200, 60)])
  drag_round(tab, 160, 30)
  tab.press("1")
  go_round(tab, 190, 30)
  tab.pointer_up()
  expect tab.attribute("Shape", "aria-pressed") == "true"
  tab.click("Move")
  expect lobe_and_height(tab) == "102–278 at 60.0"
  tab.click("Undo")
  expect lobe_and_height(tab) == "72–248 at 60.0"
}

test "another tab's change ends a drag, and isn't overwritten by it" {
  set_time_limit(120s)
  tab = ready_to_move([(120, 200, 60)])
  other = open_tab("/")
  other.click("Move")
  drag_round(tab, 160, 30)
  other.click("Earlier")
  go_round(tab, 190, 10)
  tab.pointer_up()
  expect chosen_lobe(tab) == "71–247" and chosen_lobe(other) == "71–247"
}

test "a lobe never jumps the plate, however far round it's dragged, and dragging back restores it" {
  set_time_limit(120s)
  tab = ready_to_move([(120, 200, 60)])
  (degrees, stopped) = each((500, "173–349"), (-400, "11–187"))
  drag_round(tab, 160, degrees)
  expect chosen_lobe(tab) == stopped and lobe_notice(tab) == "Stopped by the brass plate."
  go_round(tab, 160 + degrees, -degrees)
  tab.pointer_up()
  expect drawn_outline(tab) == outline(shaped([(120, 200, 60)])) and lobe_notice(tab) == ""
  tab.click("Undo")
  expect drawn_outline(tab) == outline(Cam.blank())
}

test "a drag stops short of the next lobe, and lobes can be removed until the cam is a blank" {
  set_time_limit(120s)
  tab = ready_to_move([(60, 70, 50), (200, 220, 32)], crank: 137)
  expect chosen_lobe(tab) == "34–96"
  drag_round(tab, 65, 150)
  tab.pointer_up()
  expect chosen_lobe(tab) == "114–176" and lobe_notice(tab) == "Stopped by the next lobe."
  expect drawn_outline(tab) == outline(shaped([(140, 150, 50), (200, 220, 32)]))
  tab.press("right")
  expect chosen_lobe(tab) == "178–242"
  tab.click("Remove lobe")
  expect chosen_lobe(tab) == "114–176" and drawn_outline(tab) == outline(shaped([(140, 150, 50)]))
  tab.click("Remove lobe")
  expect drawn_outline(tab) == outline(Cam.blank()) and tab.count(css(".lobe-handle")) == 0
  expect lobe_notice(tab).contains("nothing to move")
}

test "lobes that touch are dragged together, and the keys slide them back to the very same cam" {
  set_time_limit(180s)
  tab = ready_to_move([(100, 120, 55), (160, 180, 32)])
  saved = tab.stored(:local, "cams-for-a-kiss")
  enter(tab, "End", "147")
  expect chosen_lobe(tab) == "63–137" and tab.stored(:local, "cams-for-a-kiss") == saved
  tab.click("Undo")
  expect chosen_lobe(tab) == "63–157"
  tab.click("Redo")
  drag_round(tab, 110, 40)
  tab.pointer_up()
  expect chosen_lobe(tab) == "103–177"
  tab.press("right")
  expect chosen_lobe(tab) == "178–242"
  for _ in 0..40 { tab.press("down") }
  expect tab.stored(:local, "cams-for-a-kiss") == saved
}

test "a press on the cam chooses a lobe and changes nothing, and one on bare wood holds none" {
  set_time_limit(120s)
  tab = ready_to_move([(60, 70, 50), (200, 220, 32)])
  before = drawn_outline(tab)
  for (from, to) in [(210, 210), (130, 150)] {
    sweep(tab, from, to, 35)
    expect chosen_lobe(tab) == "178–242" and drawn_outline(tab) == before
    expect tab.attribute(css(".lobe-start"), "transform") == "rotate(178) scale(-1 1)"
    expect tab.attribute(css(".lobe-end"), "transform") == "rotate(242) scale(1 1)"
    expect tab.value("Crank angle") == "0"
  }
}

test "a handle on the cam slides one side, and a side that's squeezed away comes back in that drag" {
  set_time_limit(120s)
  tab = ready_to_move([(120, 200, 60)])

  // The End is held by its knob, and the Start by its stem.
  drag_round(tab, 252, -200, millimeters: 76)
  expect chosen_lobe(tab) == "72–72"
  go_round(tab, 52, 232)
  tab.pointer_up()
  expect drawn_outline(tab) == outline(shaped([(120, 232, 60)]))
  drag_round(tab, 72, 28)
  tab.pointer_up()
  expect drawn_outline(tab) == outline(shaped([(148, 232, 60)]))
}

test "a lobe of one degree can be held by its body or by either handle" {
  set_time_limit(120s)
  tab = ready_to_move([(120, 200, 60)])
  enter(tab, "End", "72")
  (from, millimeters, degrees, lobe) =
    each((73, 45, 20, "92–92"), (68, 76, -20, "52–72"), (76, 76, 20, "72–92"))
  drag_round(tab, from, degrees, millimeters)
  expect chosen_lobe(tab) == lobe
}

test "a drag that crosses the hub goes on from the pointer" {
  set_time_limit(120s)
  tab = ready_to_move([(120, 200, 60)])
  drag_round(tab, 160, 10)
  aim(tab, 340, 5)
  expect chosen_lobe(tab) == "82–258"
  aim(tab, 140, 45)
  expect chosen_lobe(tab) == "52–228"
}

test "the toy, the goals and the replay follow a drag, with the crank still at the bump" {
  set_time_limit(120s)
  tab = ready_to_move([(190, 270, 66)], scene: :gate)
  tab.click(css(".incidents button", showing: "Noses bump"))
  expect chosen_lobe(tab) == "128–332" and tab.value("Crank angle") == "162"
  drag_round(tab, 230, -40)
  expect chosen_lobe(tab) == "88–292" and tab.value("Crank angle") == "162"
  expect replay_rows(tab) == ["A kiss! 143°"] and tab.count(css(".is-smitten")) == 2
  expect tab.has_text(css(".goals"), "So far it lasts for 74°.")
}

test "a drag saves and wins nothing until it's let go, and Escape abandons it" {
  set_time_limit(180s)
  tab = ready_to_move([(190, 270, 66)], crank: 360, scene: :gate)
  saved = tab.stored(:local, "cams-for-a-kiss")
  drag_round(tab, 230, -40)
  expect tab.count(css(".goals .met")) == 3 and tab.stored(:local, "cams-for-a-kiss") == saved
  tab.press("escape")
  go_round(tab, 190, -10)
  tab.pointer_up()
  expect chosen_lobe(tab) == "128–332" and hearts_kept(tab) == 0
  tab.reload()
  expect hearts_kept(tab) == 0

  tab.type("Crank angle", "360")
  tab.click("Move")
  drag_round(tab, 230, -40)
  tab.pointer_up()
  expect hearts_kept(tab) == 3
  tab.reload()
  tab.click("Copy a link to this toy")
  friend = open_tab("/#{tab.copied()?.cut('#').1 else ""}", browser: "friend")
  for it in [tab, friend] { it.click("Move") }
  expect hearts_kept(tab) == 3 and chosen_lobe(tab) == "88–292" and chosen_lobe(friend) == "88–292"
}

test "the crank stays put as its jam slides later, and is pushed back as it slides earlier" {
  set_time_limit(120s)
  tab = ready_to_move([])
  tab.click("Pencil")
  sweep(tab, 100, 140, 60)
  tab.click("Move")
  expect replay_rows(tab) == ["A rod jams 90°"] and tab.value("Crank angle") == "90"

  // It comes back to where it was, as long as it's the same drag.
  drag_round(tab, 120, -20)
  go_round(tab, 100, 70)
  tab.pointer_up()
  expect chosen_lobe(tab) == "150–190" and tab.value("Crank angle") == "90"
  expect replay_rows(tab) == ["A rod jams 140°"]
  expect tab.texts(css(".incidents small")) == ["Otto’s neck cam, at 150°"]
  drag_round(tab, 170, -80)
  tab.pointer_up()
  expect chosen_lobe(tab) == "70–110" and tab.value("Crank angle") == "60"
  expect replay_rows(tab) == ["A rod jams 60°"]
  tab.click("Undo")
  expect tab.value("Crank angle") == "60"
}

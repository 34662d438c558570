// Which cam is on the bench, which tool is in hand, and which lobe Move works on.
import ./entries
import ./playback
import ./pointer
import ./rules/carving { Tool }
import ./rules/lobes { Lobe, lobes_of, nearest_lobe }
import ./rules/moving { Moved, Obstacle }
import ./rules/shaft { Drive }
import ./shelf
import ./workshop

pub var drive = shelf.last_scene().first_cam
pub var tool = Tool.shape

// Move works on the lobe that's nearest to this angle.
var chosen_angle = 0

// What stopped the chosen lobe's last move short.
pub var obstacle: Obstacle? = none

pub live wheel = workshop.shaft.cams[Int(@drive)]
pub live lobe: Lobe? = if @tool == :move { nearest_lobe(@wheel, @chosen_angle) } else { none }

pub fn choose_drive(chosen: Drive) {
  pointer.finish()
  @drive = chosen
  choose_lobe_at_crank()
}

pub fn choose_tool(chosen: Tool) {
  pointer.finish()
  @tool = chosen
  choose_lobe_at_crank()
}

// Each choice is a fresh start, even if it's of the same lobe.
pub fn choose_lobe_near(angle: Int) {
  @chosen_angle = angle
  @obstacle = none
  entries.drop()
}

// Finding the crank may take a whole performance, which the other tools needn't wait for.
pub fn choose_lobe_at_crank() {
  if @tool == :move { choose_lobe_near(playback.frame) }
}

// A step of -1 is to the previous lobe, and 1 is to the next. Neither crosses the plate.
pub fn choose_neighbor(step: Int) {
  pointer.finish()
  all = lobes_of(@wheel)
  index = all.find_where(it => it == @lobe) else return
  if all.get(index + step) is some(neighbor) { choose_lobe_near(neighbor.start) }
}

// A lobe that has been moved is still the same choice.
pub fn follow(moved: Moved) {
  @chosen_angle = moved.lobe.start
  @obstacle = moved.obstacle
}

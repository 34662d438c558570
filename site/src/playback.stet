// How far the crank has been turned, and the motor that can turn it.
import ./music_box
import ./pointer
import ./rules/cam { full_turn }
import ./rules/scenes { Scene }
import ./workshop

const degrees_a_second = 45.0

// The keys carve here, and it's where the crank is, unless a jam holds that back.
pub var wanted_frame = 0
pub var is_playing = false

pub live frame: Int = min(@wanted_frame, workshop.show.last_frame())
pub live is_at_end = @frame == workshop.show.last_frame()

pub fn begin(scene: Scene) {
  seek(0)
  workshop.open(scene)
}

pub fn seek(degrees: Int) {
  @is_playing = false
  turn_to(degrees)
}

// The crank stays where it is, even if a jam that was holding it there is then freed.
pub fn pause() { seek(@frame) }

pub fn step(frames: Int) { seek(@frame + frames) }

// The chisel is where the keys carve. Unlike the crank, it goes on past a jam, since the wood to be
// mended is ahead of the roller.
pub fn step_chisel(degrees: Int) {
  @is_playing = false
  @wanted_frame = (@wanted_frame + degrees).clamp(0, full_turn)
}

pub fn toggle() {
  if @is_at_end { turn_to(0) }
  @is_playing = not @is_playing
}

pub fn play_from_start() {
  turn_to(0)
  @is_playing = true
}

// Unlike a jump to a frame, this turns the music box too.
pub fn wind(degrees: Int) {
  before = @frame
  turn_to(before + degrees)
  music_box.play_between(before, @frame)
}

fn turn_to(degrees: Int) { @wanted_frame = degrees.clamp(0, workshop.show.last_frame()) }

// Hearts are won at the end of the turn, also by cams that are changed while the crank is there.
// A drag wins none until it's let go, since it may yet be abandoned.
task win_hearts {
  run while @is_at_end and not pointer.is_at_work
  restart on workshop.outcome, workshop.lender

  workshop.collect_hearts()
}

task run_motor {
  run while @is_playing

  var owed = 0.0
  var last_time = await Window.next_frame()
  while not @is_at_end {
    now = await Window.next_frame()

    // A hidden tab gets no frames, so a long gap counts as a short one.
    owed += min(now - last_time, 100.0) / 1000.0 * degrees_a_second
    last_time = now
    wind(owed.to_int_clamped())
    owed -= owed.floor()
  }

  @is_playing = false
}

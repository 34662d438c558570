// One turn of the crank, worked out frame by frame. There's a frame for each degree, from 0° to
// 360°, so a frame's number is the angle of the shaft and of every cam on it.
import ./cam { full_turn }
import ./contact { Couple, Embrace, Touch }
import ./figure { Pose, Side }
import ./rod { Rod, Travel, rides, travel }
import ./roller { seat }
import ./shaft { Drive, Shaft, pose_of }

pub data Frame { embrace: Embrace, touches: List<Touch> }

pub type Performance { pub readonly travels: List<Travel>, pub readonly frames: List<Frame> }
  claim @travels.size == 6 and 1 <= @frames.size <= full_turn + 1
  claim every each_travel in @travels { each_travel.rods.size >= @frames.size }

pub fn perform(couple: Couple, carved: Shaft) -> Performance {
  // The shaft makes exactly one turn, unless a rod jams, which stops all of its cams together.
  claim result.is_complete() == result.travels.all(it => it.jam is none)
  claim result.travels.any(it => it.rods.size == result.frames.size)

  // In each frame, every rod rides its own cam, and all of them are turned to that frame's angle.
  claim every index in 0..6 {
    every angle in 0..result.frames.size {
      rides(result.travels[index].rods[angle], seat(carved.cams[index], angle))
    }
  }

  travels = carved.cams.map(wheel => travel(wheel))
  var length = full_turn + 1
  for each_travel in travels { length = min(length, each_travel.rods.size) }

  Performance { frames: act_out(couple, travels, length), travels }
}

fn act_out(couple: Couple, travels: [Travel], length: Int) -> List<Frame> {
  require length >= 0
  claim result.size == length

  var frames = List<Frame>(), embrace = Embrace {}
  for angle in 0..length {
    lifts = travels.map(it => it.rods[angle].lift())
    touches = embrace.advance(couple, pose_of(:left, lifts), pose_of(:right, lifts))
    frames.push(Frame { embrace, touches })
  }

  frames
}

pub fn Performance.last_frame(self) -> Int { @frames.size - 1 }
pub fn Performance.is_complete(self) -> Bool { @last_frame() == full_turn }
pub fn Performance.rod(self, drive: Drive, frame: Int) -> Rod { @travels[Int(drive)].rods[frame] }

pub fn Performance.pose(self, side: Side, frame: Int) -> Pose { @frames[frame].embrace.pose(side) }

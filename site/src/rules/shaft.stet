// The six cams on the one shaft, and the joint that each drives.
import json { Json }
import ./cam { Cam, in_mm }
import ./figure { Pose, Side }

pub table Joint | degrees_per_mm: F64 {
  waist         | 1.3
  neck          | 3.0
  arm           | 6.0
}

// In their order along the shaft.
pub table Drive | side: Side | joint: Joint {
  left_waist    | :left      | :waist
  left_neck     | :left      | :neck
  left_arm      | :left      | :arm
  right_arm     | :right     | :arm
  right_neck    | :right     | :neck
  right_waist   | :right     | :waist
}

pub fn Drive.label(self) -> Text { "{@side.owner}’s {@joint.name}" }

// The same joint of the other figure.
pub fn Drive.partner(self) -> Drive { Drive.all[5 - Int(self)] }

claim every drive: Drive {
  drive.partner().joint == drive.joint and drive.partner().side != drive.side
}

pub data Shaft { cams: List<Cam> } where cams.size == 6
pub Shaft is Json

pub fn Shaft.blank() -> Shaft { Shaft { cams: List.filled(6, Cam.blank()) } }

// A pose's three angles are those that these lifts of its waist, neck and arm rods ask for.
pub spec fn is_driven_by(pose: Pose, waist: Int, neck: Int, arm: Int) -> Bool {
  identical(pose.lean, F64(waist) / 1000.0 * 1.3)
    and identical(pose.tilt, F64(neck) / 1000.0 * 3.0)
    and identical(pose.swing, F64(arm) / 1000.0 * 6.0)
}

pub proof fn no_lift_is_rest(pose: Pose) {
  require is_driven_by(pose, 0, 0, 0)
  claim identical(Pose { ..pose, wears_hat: true }, Pose {})
}

// `lifts` says how far each of the six rods is above its rest.
pub fn pose_of(side: Side, lifts: [Int]) -> Pose {
  require lifts.size == 6
  claim result.wears_hat
  claim if side == :left { is_driven_by(result, lifts[0], lifts[1], lifts[2]) }
  claim if side == :right { is_driven_by(result, lifts[5], lifts[4], lifts[3]) }

  var pose = Pose {}
  for drive in Drive.all {
    if drive.side != side { continue }
    degrees = in_mm(lifts[Int(drive)]) * drive.joint.degrees_per_mm
    match drive.joint {
      :waist => pose.lean = degrees
      :neck => pose.tilt = degrees
      :arm => pose.swing = degrees
    }
  }

  pose
}

test "each rod drives its own joint" {
  lifts = [10_000, 2000, 3000, 4000, -5000, 20_000]
  expect pose_of(:left, lifts) == Pose { lean: 13.0, tilt: 6.0, swing: 18.0 }
  expect pose_of(:right, lifts) == Pose { lean: 26.0, tilt: -15.0, swing: 24.0 }
}

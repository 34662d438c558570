const doll = Figure { legs: 100.0, nose: Point(80.0, 0.0), hat: :boater }

fn tip_of(part: Part, side: Side, pose: Pose) -> (F64, F64)? {
  found = try doll.pieces(side, pose).last_where(it => it.part == part)
  (found.shape.to.x.round(), found.shape.to.y.round())
}

test "the figures face each other" {
  expect tip_of(:nose, :left, Pose {}) == (-34.0, -250.0)
  expect tip_of(:nose, :right, Pose {}) == (34.0, -250.0)
}

test "the waist carries the head forward, and the neck tilts it back" {
  expect tip_of(:nose, :left, Pose { lean: 90.0 }) == (36.0, -20.0)
  expect tip_of(:nose, :left, Pose { tilt: 90.0 }) == (-114.0, -330.0)
  expect tip_of(:nose, :left, Pose { lean: 90.0, tilt: 90.0 }) == (116.0, -100.0)
}

test "the arm swings forward and up" {
  expect tip_of(:arm, :left, Pose {}) == (-82.0, -130.0)
  expect tip_of(:arm, :left, Pose { swing: 90.0 }) == (-60.0, -216.0)
}

test "a hat that has fallen is out of the way" {
  expect tip_of(:hat, :left, Pose {}) is not none
  expect tip_of(:hat, :left, Pose { wears_hat: false }) is none
}

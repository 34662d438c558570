// The shape of a carved figure, and where its parts are in a pose. A figure is described facing
// right, with the middle of the lid at the origin. The one on the right is then mirrored.
import ./geometry { Capsule, Point, disc }

pub const hip_offset = 114.0
pub const head_radius = 38.0

// These are measured from the hip.
pub const shoulder = Point(0.0, -84.0)
pub const head_pin = Point(0.0, -150.0)

// These are measured from the head's pin.
pub const lips = Point(35.0, 25.0)
pub const brim_level = -29.0

// These are measured from the shoulder.
pub const elbow = Point(-4.0, 42.0)
pub const hand = Point(32.0, 54.0)

// These are measured from the hand, along a prop that's held out level.
pub const blooms = Point(76.0, 0.0)
pub const canopy = [Point(68.0, -44.0), Point(84.0, -17.0), Point(84.0, 17.0), Point(68.0, 44.0)]

pub table Side | owner: Str | facing: F64 {
  left         | "Otto"     | 1.0
  right        | "Pia"      | -1.0
}

pub type Part = lips | nose | face | hat | chest | arm | bouquet | parasol

// `brim` and `crown` are half widths.
pub table Hat | brim: F64 | crown: F64 | height: F64 {
  boater      | 46.0      | 28.0       | 22.0
  pillbox     | 31.0      | 24.0       | 24.0
  topper      | 58.0      | 28.0       | 66.0
  cartwheel   | 98.0      | 28.0       | 24.0
}

// `grip` is the angle that it's held at.
pub table Prop | grip: F64 {
  nothing      | 0.0
  bouquet      | -52.0
  parasol      | -36.0
}

// `legs` is the height of its hip, and `nose` is where the tip is.
pub data Figure { legs: F64 = 104.0, nose: Point, hat: Hat, prop: Prop = :nothing }

// Angles from rest, in degrees. The waist leans forward, the neck tilts back, and the arm swings
// up.
pub data Pose { lean: F64 = 0.0, tilt: F64 = 0.0, swing: F64 = 0.0, wears_hat: Bool = true }

pub data Piece { part: Part, shape: Capsule }

pub fn Figure.hip(self) -> Point { Point(-hip_offset, -@legs) }
pub fn Figure.nose_shape(self) -> Capsule { Capsule(Point(32.0, -1.0), @nose, 6.0) }

// Where a point of the torso is, once the waist has leaned.
pub fn Figure.on_torso(self, pose: Pose, point: Point) -> Point { @hip() + point.turned(pose.lean) }

pub fn Side.place(self, point: Point) -> Point { Point(point.x * @facing, point.y) }

// Everything that the other figure could touch, where it is on the stage.
pub fn Figure.pieces(self, side: Side, pose: Pose) -> List<Piece> {
  // No part of it is left out, and a hat that has fallen isn't left in.
  claim every part: Part { result.any(it => it.part == part) == @has(part, pose) }

  chest = piece(:chest, Point(0.0, -14.0), Point(0.0, -76.0), 24.0)
  pinned([chest], side, @hip(), pose.lean)
    + pinned(@head_pieces(pose), side, @on_torso(pose, head_pin), pose.lean - pose.tilt)
    + pinned(@arm_pieces(), side, @on_torso(pose, shoulder), pose.lean - pose.swing)
}

spec fn Figure.has(self, part: Part, pose: Pose) -> Bool {
  match part {
    :lips | :nose | :face | :chest | :arm => true
    :hat => pose.wears_hat
    :bouquet => @prop == :bouquet
    :parasol => @prop == :parasol
  }
}

fn pinned(pieces: [Piece], side: Side, pin: Point, degrees: F64) -> List<Piece> {
  pieces.map(loose => {
    (from, to) = (loose.shape.from.turned(degrees), loose.shape.to.turned(degrees))
    piece(loose.part, side.place(pin + from), side.place(pin + to), loose.shape.radius)
  })
}

fn Figure.head_pieces(self, pose: Pose) -> List<Piece> {
  var pieces: List<Piece> = [
    Piece { part: :lips, shape: disc(lips, 10.0) },
    Piece { part: :nose, shape: @nose_shape() },
    Piece { part: :face, shape: disc(Point {}, head_radius) },
  ]

  if pose.wears_hat {
    (wall, top) = (@hat.crown - 4.0, brim_level - @hat.height + 4.0)
    pieces.push(piece(:hat, Point(-@hat.brim, brim_level), Point(@hat.brim, brim_level), 4.0))
    pieces.push(piece(:hat, Point(wall, brim_level), Point(wall, top), 4.0))
    pieces.push(piece(:hat, Point(-wall, top), Point(wall, top), 4.0))
  }

  pieces
}

fn Figure.arm_pieces(self) -> List<Piece> {
  limb = [piece(:arm, Point {}, elbow, 9.0), piece(:arm, elbow, hand, 9.0)]
  pinned(@prop.pieces(), :left, hand, @prop.grip) + limb
}

fn Prop.pieces(self) -> List<Piece> {
  match self {
    :nothing => []
    :bouquet => [piece(:bouquet, Point {}, blooms, 6.0), piece(:bouquet, blooms, blooms, 24.0)]
    :parasol => List.filled_by(3, rib => piece(:parasol, canopy[rib], canopy[rib + 1], 7.0))
      + [piece(:parasol, Point {}, Point(90.0, 0.0), 2.0)]
  }
}

fn piece(part: Part, from: Point, to: Point, radius: F64) -> Piece {
  Piece { part, shape: Capsule(from, to, radius) }
}

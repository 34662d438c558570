// Plane geometry in the stage's units. As in SVG, y points down and angles turn clockwise.

pub data Point { x: F64 = 0.0, y: F64 = 0.0 }
pub Point is vector

pub fn Point.new(x: F64, y: F64) -> Point { Point { x, y } }

// The point that's `distance` from the origin, and `degrees` clockwise from straight up.
pub fn polar(distance: F64, degrees: F64) -> Point { Point(0.0, -distance).turned(degrees) }

pub fn Point.bearing(self) -> F64 { @x.atan2(-@y).to_degrees() }
pub fn Point.length(self) -> F64 { dot(self, self).sqrt() }

pub fn Point.turned(self, degrees: F64) -> Point {
  (sine, cosine) = (degrees.to_radians().sin(), degrees.to_radians().cos())
  Point(@x * cosine - @y * sine, @x * sine + @y * cosine)
}

fn dot(a: Point, b: Point) -> F64 { a.x * b.x + a.y * b.y }

// A stick with round ends, which is everything within `radius` of a line segment.
pub data Capsule { from: Point, to: Point, radius: F64 }

// `width` is negative when two shapes overlap, and `at` is halfway across.
pub data Gap { width: F64, at: Point }

pub fn Capsule.new(from: Point, to: Point, radius: F64) -> Capsule { Capsule { from, to, radius } }
pub fn disc(center: Point, radius: F64) -> Capsule { Capsule(center, center, radius) }

// The stage is under 700 units across, so this is far more room than any part needs.
pub fn is_on_stage(shape: Capsule) -> Bool {
  is_in_reach(shape.from, 1e4) and is_in_reach(shape.to, 1e4) and 0.0 <= shape.radius <= 1e4
}

fn is_in_reach(point: Point, reach: F64) -> Bool {
  point.x.abs() <= reach and point.y.abs() <= reach
}

// This is a quick way to rule out a touch. It leaves a margin, so that rounding can't hide one.
pub fn Capsule.is_left_of(self, other: Capsule) -> Bool {
  max(@from.x, @to.x) + @radius + 0.01 < min(other.from.x, other.to.x) - other.radius
}

pub proof fn left_is_apart(left: Capsule, right: Capsule) {
  require is_on_stage(left), is_on_stage(right), left.is_left_of(right)
  claim not (left.gap_to(right).width <= 0.0)

  prove left.crossing(right) is none

  spec pair = left.closest_points(right)
  prove spans(left, pair.0) and spans(right, pair.1)
  far_apart(pair.0, pair.1, left.radius, right.radius)
}

proof fn far_apart(left: Point, right: Point, left_radius: F64, right_radius: F64) {
  require 0.0 <= left_radius <= 1e4, 0.0 <= right_radius <= 1e4
  require left.x.is_nan()
    or right.x.is_nan()
    or (is_in_reach(left, 2e4)
      and is_in_reach(right, 2e4)
      and right.x - left.x >= left_radius + right_radius + 0.005)
  claim not ((right - left).length() - left_radius - right_radius <= 0.0)
}

// The point is within the segment's bounds, unless it isn't a number at all.
spec fn spans(shape: Capsule, point: Point) -> Bool {
  point.x.is_nan()
    or (min(shape.from.x, shape.to.x) - 0.001 <= point.x <= max(shape.from.x, shape.to.x) + 0.001
      and point.y.abs() <= 2e4)
}

pub fn Capsule.gap_to(self, other: Capsule) -> Gap {
  (mine, theirs) = @closest_points(other)
  distance = (theirs - mine).length()
  width = distance - @radius - other.radius
  if distance == 0.0 { return Gap { width, at: mine } }
  Gap { width, at: mine + (theirs - mine) * ((@radius + width / 2.0) / distance) }
}

fn Capsule.closest_points(self, other: Capsule) -> (Point, Point) {
  claim if is_on_stage(self) and is_on_stage(other) and @crossing(other) is none {
    spans(self, result.0) and spans(other, result.1)
  }

  if @crossing(other) is some(point) { return (point, point) }

  // Segments that don't cross are closest at an end of one of them.
  pairs = [
    (@from, other.nearest_to(@from)),
    (@to, other.nearest_to(@to)),
    (@nearest_to(other.from), other.from),
    (@nearest_to(other.to), other.to),
  ]

  var best = pairs[0]
  for (mine, theirs) in pairs {
    if (theirs - mine).length() < (best.1 - best.0).length() { best = (mine, theirs) }
  }

  best
}

fn Capsule.nearest_to(self, point: Point) -> Point {
  claim if is_on_stage(self) { spans(self, result) }

  along = @to - @from
  if along == Point {} { return @from }
  @from + along * (dot(point - @from, along) / dot(along, along)).clamp(0.0, 1.0)
}

fn Capsule.crossing(self, other: Capsule) -> Point? {
  // Segments that are end to end on one line can seem to cross, once their sides are rounded.
  if @lies_before(other) or other.lies_before(self) { return none }
  (start, end) = (other.side_of(@from), other.side_of(@to))
  if start * end >= 0.0 or @side_of(other.from) * @side_of(other.to) >= 0.0 { return none }
  @from + (@to - @from) * (start / (start - end))
}

// Its segment is all to the left of the other's, or all above it.
fn Capsule.lies_before(self, other: Capsule) -> Bool {
  max(@from.x, @to.x) < min(other.from.x, other.to.x)
    or max(@from.y, @to.y) < min(other.from.y, other.to.y)
}

// This has one sign on each side of the segment's line, and grows with the distance from it.
fn Capsule.side_of(self, point: Point) -> F64 {
  (@to.x - @from.x) * (point.y - @from.y) - (@to.y - @from.y) * (point.x - @from.x)
}

// Text for SVG's paths and transforms.
import ../rules/cam { Cam, in_mm, spoke_at }
import ../rules/geometry { Capsule, Point, polar }
import ../rules/rod { steep_spokes }

pub const heart = "M 0 10 C -22 -4 -8 -17 0 -6 C 8 -17 22 -4 0 10 Z"

pub fn xy(point: Point) -> Text { "{point.x.to_fixed(2)} {point.y.to_fixed(2)}" }

// Puts a drawing's origin on a pin, and turns it there.
pub fn hinged(pin: Point, degrees: F64) -> Text {
  "translate({xy(pin)}) rotate({degrees.to_fixed(2)})"
}

pub fn line_through(points: [Point]) -> Text { "M " + points.map(point => xy(point)).join(" L ") }

// A point on a cam's edge, in millimeters from its middle.
pub fn edge_point(wheel: Cam, spoke: Int) -> Point { polar(in_mm(wheel.radii[spoke]), F64(spoke)) }

pub fn outline(wheel: Cam) -> Text {
  line_through(List.filled_by(cam.full_turn, spoke => edge_point(wheel, spoke))) + " Z"
}

// The pieces of the edge that would jam a rod.
pub fn red_edge(wheel: Cam) -> List<Capsule> {
  steep_spokes(wheel)
    .map(spoke => Capsule(edge_point(wheel, spoke_at(spoke - 1)), edge_point(wheel, spoke), 0.0))
}

// Part of a circle round the origin, clockwise between two angles.
pub fn arc(radius: F64, from: Int, to: Int) -> Text {
  line_through(List.filled_by(to - from + 1, step => polar(radius, F64(from + step))))
}

// Text for SVG's paths and transforms.
import ../rules/geometry { Point }

pub fn xy(point: Point) -> Text { "{point.x.to_fixed(2)} {point.y.to_fixed(2)}" }

// Puts a drawing's origin on a pin, and turns it there.
pub fn hinged(pin: Point, degrees: F64) -> Text {
  "translate({xy(pin)}) rotate({degrees.to_fixed(2)})"
}

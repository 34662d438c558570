// Toys for the tests of the rules.
import ./cam { Cam, Radius, Spoke, mm, spoke_at }
import ./carving { Cutter, Spot, carve, swept }
import ./contact { Couple }
import ./figure { Figure, Hat }
import ./geometry { Point }
import ./lobes { Lobe }
import ./shaft { Drive, Shaft }

pub fn twins(hat: Hat = :pillbox) -> Couple {
  twin = Figure { nose: Point(76.0, -24.0), hat }
  Couple { left: twin, right: twin }
}

// A blank after one sweep of Shape.
pub fn shaped_once(from: Spoke, to: Spoke, millimeters: Int) -> Cam {
  swept(:shape, from, to, Radius(millimeters * mm))
}

// A blank after several sweeps, each from one degree to another at so many millimeters.
pub fn shaped(sweeps: [(Int, Int, Int)]) -> Cam { after_sweeps(:shape, sweeps) }
pub fn penciled(sweeps: [(Int, Int, Int)]) -> Cam { after_sweeps(:pencil, sweeps) }

fn after_sweeps(cutter: Cutter, sweeps: [(Int, Int, Int)]) -> Cam {
  var wheel = Cam.blank()
  for (from, to, millimeters) in sweeps {
    for spoke in from..=to {
      spot = Spot { spoke, radius: millimeters * mm }
      carve(edit wheel, cutter, spot, spot)
    }
  }

  wheel
}

// A blank after generated strokes, by Pencil where the Bool is true and otherwise by Shape. Each is
// cut down to under 60°, so that there's room for several lobes.
pub fn roughly_carved(strokes: [(Spot, Spot, Bool)]) -> Cam {
  var wheel = Cam.blank()
  for (from, to, is_penciled) in strokes {
    near = Spot { ..to, spoke: (from.spoke + to.spoke % 60) % 360 }
    carve(edit wheel, if is_penciled { :pencil } else { :shape }, from, near)
  }

  wheel
}

// One clockwise rub of Sand, a degree at a time.
pub fn sanded(take wheel: Cam, from: Int, to: Int) -> Cam {
  for degrees in from..=to {
    spot = Spot { spoke: spoke_at(degrees), radius: 40 * mm }
    carve(edit wheel, :sand, spot, spot)
  }

  wheel
}

pub fn span(start: Int, end: Int) -> Lobe { Lobe { start, end } }

pub fn steepest_step(wheel: Cam) -> Int {
  var steepest = 0
  for spoke, radius in wheel.radii {
    steepest = max(steepest, (wheel.radii[spoke_at(spoke + 1)] - radius).abs())
  }

  steepest
}

pub fn shaft_of(carved: [(Drive, Cam)]) -> Shaft {
  var built = Shaft.blank()
  for (drive, wheel) in carved { built.cams[Int(drive)] = wheel }

  built
}

// Both figures do the same.
pub fn mirrored(waist: Cam, neck: Cam) -> Shaft {
  shaft_of([(:left_waist, waist), (:right_waist, waist), (:left_neck, neck), (:right_neck, neck)])
}

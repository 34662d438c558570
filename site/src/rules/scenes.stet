// The scenes of a courtship, each of which is a puzzle.
import ./cam { Radius, Spoke, mm }
import ./carving { swept }
import ./contact { Couple }
import ./figure { Figure }
import ./geometry { Point }
import ./shaft { Drive, Shaft }

pub type SceneId = gate

// One sweep of the Shape tool, on one cam.
pub data Lobe { drive: Drive, from: Spoke, to: Spoke, radius: Radius }

// `linger` is how many degrees a kiss must last for the second heart. `begun` is what's carved
// already, and `solution` is one way to earn all three.
pub data Scene {
  key id: SceneId,
  title: Text,
  story: Text,
  hint: Text,
  couple: Couple,
  linger: Int,
  begun: List<Lobe> = [],
  solution: List<Lobe>,
}

pub const all: List<Scene> = [garden_gate]

pub fn shaft_with(lobes: [Lobe]) -> Shaft {
  var carved = Shaft.blank()
  for it in lobes {
    carved.cams[Int(it.drive)] = swept(:shape, it.from, it.to, it.radius)
  }

  carved
}

fn lobe(drive: Drive, from: Spoke, to: Spoke, millimeters: Int) -> Lobe {
  Lobe { drive, from, to, radius: Radius(millimeters * mm) }
}

const gate_lobes: List<Lobe> = [
  lobe(:left_waist, 155, 205, 61),
  lobe(:right_waist, 130, 230, 60),
  lobe(:right_neck, 115, 245, 66),
]

const garden_gate = Scene {
  id: :gate,
  title: "The Garden Gate",
  story: "Pia’s cams are finished, and Otto leans in on cue. But nobody has carved his neck, so he leads with his nose.",
  hint: "They meet from about 140° to 220°. Drag the bottom of Otto’s neck cam out toward the rim, so that his head is back for all of that.",
  couple: Couple {
    left: Figure { nose: Point(80.0, -7.0), hat: :boater },
    right: Figure { nose: Point(74.0, -26.0), hat: :pillbox },
  },
  linger: 45,
  begun: gate_lobes,
  solution: gate_lobes + [lobe(:left_neck, 135, 225, 66)],
}

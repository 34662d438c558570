// The scenes of a courtship, each of which is a puzzle.
import ./cam { Radius, Spoke, mm }
import ./carving { swept }
import ./contact { Couple }
import ./figure { Figure }
import ./geometry { Point }
import ./shaft { Drive, Shaft }

pub type SceneId = gate | sunday | flowers | moonlight | golden

// One sweep of the Shape tool, on one cam.
pub data Sweep { drive: Drive, from: Spoke, to: Spoke, radius: Radius }

// `linger` is how many degrees a kiss must last for the second heart. `begun` is what's carved
// already, and `solution` is one way to earn all three.
pub data Scene {
  key id: SceneId,
  title: Text,
  story: Text,
  hint: Text,
  couple: Couple,
  linger: Int,
  begun: List<Sweep> = [],
  solution: List<Sweep>,
  first_cam: Drive = :left_neck,
}

pub const all: List<Scene> = [garden_gate, sunday_best, flowers, long_and_short, golden_wedding]

pub fn shaft_with(sweeps: [Sweep]) -> Shaft {
  var carved = Shaft.blank()
  for it in sweeps {
    carved.cams[Int(it.drive)] = swept(:shape, it.from, it.to, it.radius)
  }

  carved
}

fn sweep(drive: Drive, from: Spoke, to: Spoke, millimeters: Int) -> Sweep {
  Sweep { drive, from, to, radius: Radius(millimeters * mm) }
}

const gate_sweeps: List<Sweep> = [
  sweep(:left_waist, 155, 205, 61),
  sweep(:right_waist, 130, 230, 60),
  sweep(:right_neck, 115, 245, 66),
]

const garden_gate = Scene {
  id: :gate,
  title: "The Garden Gate",
  story: "Pia’s cams are finished, and Otto leans in on cue. But nobody has carved his neck, so he leads with his nose.",
  hint: "Drag round the bottom of Otto’s neck cam, from 120° to 240°, just inside the outer ring. That keeps his head back for as long as he leans.",
  couple: Couple {
    left: Figure { nose: Point(80.0, -7.0), hat: :boater },
    right: Figure { nose: Point(74.0, -26.0), hat: :pillbox },
  },
  linger: 45,
  begun: gate_sweeps,
  solution: gate_sweeps + [sweep(:left_neck, 135, 225, 66)],
}

const plain_kiss: List<Sweep> = [
  sweep(:left_waist, 155, 205, 62),
  sweep(:right_waist, 155, 205, 62),
  sweep(:left_neck, 115, 245, 66),
  sweep(:right_neck, 115, 245, 66),
]

const sunday_best = Scene {
  id: :sunday,
  title: "Sunday Best",
  story: "Six blank cams, a top hat, and a brim as wide as a cartwheel. One touch will send either hat flying.",
  hint: "Tilt first, and lean second. Give both necks a wide, tall lobe, and both waists a narrower one in the middle of it.",
  couple: Couple {
    left: Figure { nose: Point(84.0, -12.0), hat: :topper },
    right: Figure { nose: Point(78.0, -16.0), hat: :cartwheel },
  },
  linger: 60,
  solution: plain_kiss,
}

const flowers = Scene {
  id: :flowers,
  title: "Hands Full",
  story: "They know the steps by now. But he has brought flowers, and she has brought a parasol.",
  hint: "Before they lean, cut into an arm cam to swing that arm behind, or build it up to lift it overhead. To linger, widen the lobes on both waists.",
  couple: Couple {
    left: Figure { nose: Point(88.0, -18.0), hat: :boater, prop: :bouquet },
    right: Figure { nose: Point(82.0, -24.0), hat: :pillbox, prop: :parasol },
  },
  linger: 80,
  begun: plain_kiss,
  solution: [
    sweep(:left_waist, 148, 212, 62),
    sweep(:right_waist, 148, 212, 62),
    sweep(:left_neck, 115, 245, 66),
    sweep(:right_neck, 115, 245, 66),
    sweep(:left_arm, 85, 275, 70),
    sweep(:right_arm, 60, 300, 30),
  ],
  first_cam: :left_arm,
}

const long_and_short = Scene {
  id: :moonlight,
  title: "The Long and the Short",
  story: "The apprentice mixed up the legs. Cams that match won’t do for sweethearts who don’t.",
  hint: "Otto has to bow about as far as he can, with his head only partly back. Pia leans much less, and looks right up at him.",
  couple: Couple {
    left: Figure { legs: 126.0, nose: Point(88.0, -22.0), hat: :boater },
    right: Figure { legs: 84.0, nose: Point(82.0, -26.0), hat: :pillbox },
  },
  linger: 60,
  solution: [
    sweep(:left_waist, 150, 210, 68),
    sweep(:right_waist, 150, 210, 58),
    sweep(:left_neck, 100, 260, 62),
    sweep(:right_neck, 100, 260, 68),
  ],
}

const golden_wedding = Scene {
  id: :golden,
  title: "The Golden Wedding",
  story: "Fifty years on, and noses never stop growing. His now lies over hers before they’ve even begun.",
  hint: "His nose is on top, so it has to go up first and come down last. Both necks need nearly all the wood there is.",
  couple: Couple {
    left: Figure { nose: Point(138.0, -47.0), hat: :topper, prop: :bouquet },
    right: Figure { nose: Point(134.0, -14.0), hat: :pillbox },
  },
  linger: 80,
  solution: [
    sweep(:left_waist, 143, 217, 61),
    sweep(:right_waist, 143, 217, 61),
    sweep(:left_neck, 83, 277, 70),
    sweep(:right_neck, 100, 260, 70),
    sweep(:left_arm, 60, 300, 30),
  ],
}

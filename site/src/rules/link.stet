// A toy as text for a link. It's the scene's name, a dot, and the steps from each spoke to the
// next. Ramps and rests repeat one step, so a run of them takes three bytes: how many, and the
// step.
import codec
import ./cam { Radius, full_turn, min_radius }
import ./scenes { SceneId }
import ./shaft { Shaft }

const spoke_count = 6 * full_turn

pub data Gift { scene: SceneId, carved: Shaft }

data Run { count: u8, step: u16 }

pub fn write(gift: Gift) -> Text {
  var bytes = List<u8>()
  for run in runs_in(gift.carved) {
    bytes.push(run.count)
    bytes.put_be16(run.step)
  }

  "{gift.scene.name}.{codec.base64_url(bytes)}"
}

// A step down wraps round, and wraps back when it's added.
fn runs_in(carved: Shaft) -> List<Run> {
  var runs = List<Run>(), before = min_radius
  for radius in carved.cams.flat_map(wheel => wheel.radii) {
    step = u16.wrap(radius - before)
    before = radius
    if runs.last() is some(run) and run.step == step and run.count < 255 {
      runs[runs.size - 1].count += 1
    } else {
      runs.push(Run { count: 1, step })
    }
  }

  runs
}

pub fn parse(text: Str) -> Gift? {
  (name, rest) = text.cut('.')
  scene = try SceneId.from_name(name)
  radii = try radii_in(try codec.from_base64(try rest))
  var carved = Shaft.blank()
  for index, radius in radii {
    carved.cams[index / full_turn].cut(index % full_turn, radius)
  }

  Gift { scene, carved }
}

fn radii_in(bytes: [u8]) -> List<Radius>? {
  var radii = List<Radius>(), level: u16 = 0
  for run in bytes.chunks(3) {
    step = try run.be16(1)
    if radii.size + run[0] > spoke_count { return none }
    for _ in 0..run[0] {
      level = level +% step
      radii.push(try Radius.of(min_radius + Int(level)))
    }
  }

  if radii.size == spoke_count { radii } else { none }
}

import ./rules/cam { Cam, Radius, Spoke, spoke_at }
import ./rules/carving { Cutter, Spot, Tool, carve, swept }
import ./rules/rod { steep_spokes, travel }

fn cutter_of(tool: Tool) -> Cutter { tool.cutter else panic("the advice names Move") }

test "each tool that a jam's advice names frees any penciled jam, in one pass over the red edge" (
  from: Spoke,
  to: Spoke,
  radius: Radius,
  is_uphill: Bool,
) {
  named = Tool.all.filter(it => explanation(:jam).lower_ascii().contains(it.name))
  expect not named.is_empty()
  jammed = swept(:pencil, min(from, to), max(from, to), radius)
  for tool in named {
    var wheel = copy jammed
    for spoke in steep_spokes(jammed) {
      ends = [spoke_at(spoke - 1), spoke].map(it => Spot { spoke: it, radius: jammed.radii[it] })
      (start, end) = if is_uphill { (ends[0], ends[1]) } else { (ends[1], ends[0]) }
      carve(edit wheel, cutter_of(tool), start, end)
    }

    expect travel(wheel).jam is none
  }
}

test "a low spike by the plate, which a press of Shape on its tip leaves, goes with a stroke over it" {
  var wheel = swept(:pencil, 15, 15, 42_140)
  expect travel(wheel).jam == 15
  carve(edit wheel, :shape, Spot { spoke: 14, radius: 40_000 }, Spot { spoke: 15, radius: 42_140 })
  expect travel(wheel).jam is none
}

// The tool that a bounce's advice names in the same breath as this kind of wood.
fn advised_tool(wood: Str) -> Tool? {
  clause =
    try explanation(:bounce).lower_ascii().split(',').list().first_where(it => it.contains(wood))
  Tool.all.first_where(it => clause.contains(it.name))
}

// The edge climbs gently to 150°, comes down by `depth` at `slope`, and is then level for a while.
fn peaked(radius: Radius, depth: Int, slope: Int) -> Cam {
  var wheel = Cam.blank()
  for spoke in 0..360 {
    below = if spoke <= 150 {
      450 * (150 - spoke)
    } else {
      min(slope * (spoke - 150), depth) + 300 * max(0, spoke - 220)
    }

    wheel.cut(spoke, max(40_000, radius - below))
  }

  wheel
}

test "a bounce's advice names a tool for a drop and one for a crest, and one pass of it is a cure" {
  // A crest is no steeper than one of Shape's own ramps.
  (wood, slope) = each(("drop", 30_000), ("drop", 2_000), ("crest", 450))
  tool = advised_tool(wood) else panic("the advice names no tool for a {wood}")
  var cured = 0
  for radius in 46_000..=70_000 by 4_000 {
    for depth in 1_000..=6_000 by 500 {
      before = peaked(radius, depth, slope)
      turn = travel(before)
      frame = turn.bounces().first() else continue

      // The pass is along the edge, over the last 5° up to the blamed wood.
      var wheel = copy before
      for spoke in (turn.rods[frame].spoke - 5)..=turn.rods[frame].spoke {
        spot = Spot { spoke, radius: before.radii[spoke] }
        carve(edit wheel, cutter_of(tool), spot, spot)
      }

      expect (radius, depth, travel(wheel).jam, travel(wheel).bounces())
        == (radius, depth, none, [])
      cured += 1
    }
  }

  expect cured >= 10
}

import ./rules/cam { Radius, Spoke, spoke_at }
import ./rules/carving { Spot, Tool, carve, swept }
import ./rules/rod { steep_spokes, travel }

test "each tool that a jam's advice names frees any penciled jam, in one pass over the red edge" (
  from: Spoke,
  to: Spoke,
  radius: Radius,
  is_uphill: Bool,
) {
  named = Tool.all.filter(it => explanation(:jam).lower_ascii().contains(it.name))
  expect not named.is_empty()
  jammed = swept(:pencil, min(from, to), max(from, to), radius)
  for tool in named {
    var wheel = copy jammed
    for spoke in steep_spokes(jammed) {
      ends = [spoke_at(spoke - 1), spoke].map(it => Spot { spoke: it, radius: jammed.radii[it] })
      (start, end) = if is_uphill { (ends[0], ends[1]) } else { (ends[1], ends[0]) }
      carve(edit wheel, tool, start, end)
    }

    expect travel(wheel).jam is none
  }
}

test "a low spike by the plate, which a press of Shape on its tip leaves, goes with a stroke over it" {
  var wheel = swept(:pencil, 15, 15, 42_140)
  expect travel(wheel).jam == 15
  carve(edit wheel, :shape, Spot { spoke: 14, radius: 40_000 }, Spot { spoke: 15, radius: 42_140 })
  expect travel(wheel).jam is none
}

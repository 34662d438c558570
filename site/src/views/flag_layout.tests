import ../rules/blame { Cause }
import ../rules/cam { Radius, Spoke, mm }

// A cam with teeth, any of which may have a red edge.
fn toothed(teeth: [(Spoke, u8, Radius)]) -> Cam {
  var wheel = Cam.blank()
  for (from, width, length) in teeth {
    for offset in 0..=Int(width) % 12 { wheel.cut(spoke_at(from + offset), length) }
  }

  wheel
}

// The first of them may be a jam.
fn incidents_at(spokes: [Spoke], has_jam: Bool) -> List<(Int, Incident)> {
  List.filled_by(spokes.size, index => {
    cause = Cause { drive: :left_neck, spoke: spokes[index] }
    (
      index + 1,
      Incident { frame: index, what: if has_jam and index == 0 { :jam } else { :bounce }, cause },
    )
  })
}

// These are the drawn sizes, with their rims. The head that's on show has a radius of 6.4 mm, any
// other 5.3, a pin 1.8, and the red edge's border 2.3.
fn expect_clear(wheel: Cam, spokes: [Spoke], has_jam: Bool) {
  flags = flags_on(wheel, incidents_at(spokes, has_jam))
  red = red_edge(wheel)
  expect flags.map(it => it.number).sorted() == List.filled_by(spokes.size, it => it + 1)
  for flag in flags {
    head = disc(flag.head, 6.4)
    expect flag.wood == edge_point(wheel, spokes[flag.number - 1])
    expect flag.head.length() + 6.4 < 98.0
    expect red.all(it => it.gap_to(head).width > 2.3)
    expect disc(flag.wood, 1.8).gap_to(head).width > 0.0
    if spokes.size > 12 { continue }
    for other in flags.filter(it => it.number != flag.number) {
      expect disc(other.head, 5.3).gap_to(head).width > 0.0
      expect disc(other.wood, 1.8).gap_to(head).width > 0.0
    }
  }
}

test "on any cam, every head is off the red edge, and up to twelve cover no head or pin" (
  teeth: List<(Spoke, u8, Radius)>,
  spokes: List<Spoke>,
  has_jam: Bool,
) {
  expect_clear(toothed(teeth), spokes, has_jam)
}

test "twelve heads fit round one piece of wood, among red edges" (
  teeth: List<(Spoke, u8, Radius)>,
  middle: Spoke,
  offsets: [u8; 12],
  has_jam: Bool,
) {
  near = teeth.map(((from, width, length)) => (spoke_at(middle + from % 90 - 45), width, length))
  expect_clear(toothed(near), offsets.map(it => spoke_at(middle + Int(it) % 8)), has_jam)
}

test "they fit on a cam that has red edges all round it" {
  pitch = each(16, 24)
  var wheel = Cam.blank()
  for spoke in 0..360 {
    wheel.cut(spoke, if spoke % pitch == 0 { 70 * mm } else { 30 * mm })
  }

  expect red_edge(wheel).size >= 14
  expect_clear(wheel, List.filled(each(12, 170), spoke_at(each(0, 96, 100))), has_jam: true)
}

test "a number that's alone is 11 mm inside its wood" {
  [flag] = flags_on(Cam.blank(), incidents_at([90], has_jam: false)) else panic("one flag")
  expect (flag.head - Point(29.0, 0.0)).length() < 0.001
}

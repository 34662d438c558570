// Only Pencil can make a cam that jams, however the other tools are mixed.
import ./cam { Cam }
import ./carving { Spot, carve }
import ./height { with_height }
import ./lobes { Lobe, lobes_of }
import ./moving { Grip, move, without }
import ./rod { steep_spokes, travel }
import ./samples { sanded, steepest_step }

type Degrees = Int where -400 <= it <= 400
type Tenths = Int where 250 <= it <= 750

// `which` picks one of the cam's lobes.
type Retouch =
  | sand(degrees: u8)
  | move(which: u8, grip: Grip, wanted: Degrees)
  | height(which: u8, wanted: Tenths)
  | remove(which: u8)

// A stroke of Shape, or without `to` a single press, and then any run of the other tools.
data Round { from: Spot, to: Spot?, retouches: List<Retouch> }

fn pick(wheel: Cam, which: u8) -> Lobe? {
  lobes = lobes_of(wheel)
  if lobes.is_empty() { none } else { lobes[Int(which) % lobes.size] }
}

// Sand begins at `spoke`. This gives none where there's no lobe to work on.
fn retouched(wheel: Cam, retouch: Retouch, spoke: Int) -> Cam? {
  match retouch {
    :sand(degrees) => sanded(wheel, spoke, spoke + Int(degrees) % 40)
    :move(which, grip, wanted) => move(wheel, try pick(wheel, which), grip, wanted).wheel
    :height(which, wanted) => with_height(wheel, try pick(wheel, which), wanted * 100).wheel
    :remove(which) => without(wheel, try pick(wheel, which))
  }
}

fn expect_no_jam(wheel: Cam) {
  expect steepest_step(wheel) <= 450
  expect travel(wheel).jam is none and steep_spokes(wheel).is_empty()
}

test "a cam that's made with any mix of Shape, Sand and Move never jams" (rounds: List<Round>) {
  set_time_limit(120s)
  var wheel = Cam.blank()
  for round in rounds {
    end = round.to else round.from
    carve(edit wheel, :shape, round.from, end)
    expect_no_jam(wheel)
    for retouch in round.retouches {
      wheel = retouched(wheel, retouch, end.spoke) else continue
      expect_no_jam(wheel)
    }
  }
}

import ./cam { mm }
import ./carving { Spot }
import ./lobes { lobes_of }
import ./samples { penciled, roughly_carved, shaped, span }

test "a slide keeps the outline, and leaves 40 mm behind" {
  expect slide(shaped([(120, 200, 60)]), span(72, 248), 30)
    == Moved { wheel: shaped([(150, 230, 60)]), lobe: span(102, 278), obstacle: none }
}

test "a slide goes right up to the plate, and only names it if it was asked to go on" {
  (wanted, start, is_stopped) = each(
    (-61, 11, false),
    (-62, 11, true),
    (101, 173, false),
    (102, 173, true),
    (Int.max_value(), 173, true),
  )
  moved = slide(shaped([(120, 200, 60)]), span(72, 248), wanted)
  expect lobes_of(moved.wheel) == [span(start, start + 176)]
  expect (moved.obstacle == :plate) == is_stopped
}

test "a slide stops a degree short of the next lobe, however far past it was asked to go" {
  wheel = penciled([(20, 30, 50), (100, 110, 50), (200, 210, 35)])
  (wanted, start) = each((-69, 32), (-89, 32), (89, 188), (150, 188))
  moved = slide(wheel, span(100, 110), wanted)
  expect moved.wheel == penciled([(20, 30, 50), (start, start + 10, 50), (200, 210, 35)])
  expect moved.obstacle == :next_lobe
}

test "lobes that touch slide together, whichever is held, and the outermost meets the plate" {
  wheel = penciled([(100, 110, 50), (111, 111, 35), (112, 120, 45)])
  held = lobes_of(wheel)[each(0..3)]
  moved = slide(wheel, held, 300)
  expect moved.wheel == penciled([(329, 339, 50), (340, 340, 35), (341, 349, 45)])
  expect moved.lobe == span(held.start + 229, held.end + 229)
  expect slide(moved.wheel, moved.lobe, -229).wheel == wheel
}

test "an end that moves out takes its side along, and the gap is level with the crest" {
  wider = move(shaped([(120, 200, 60)]), span(72, 248), :end, 32)
  expect wider == Moved { wheel: shaped([(120, 232, 60)]), lobe: span(72, 280), obstacle: none }
  expect move(wider.wheel, wider.lobe, :start, 28).wheel == shaped([(148, 232, 60)])
}

test "where the sides overlap, the wood nearer 40 mm is kept, in a hollow too" {
  sign = each(1, -1)
  wheel = penciled([0, 1, 2, 3, 4].map(it => (100 + it, 100 + it, 40 + sign * [2, 7, 9, 3, 5][it])))
  (grip, wanted, wood) = each(
    (Grip.end, -1, [0, 0, 2, 7, 3, 5, 0, 0]),
    (Grip.end, -2, [0, 0, 2, 3, 5, 0, 0, 0]),
    (Grip.start, 2, [0, 0, 0, 0, 2, 3, 5, 0]),
    (Grip.start, -2, [2, 7, 9, 9, 9, 3, 5, 0]),
  )
  moved = move(wheel, span(100, 104), grip, wanted)
  expect moved.wheel.radii[98..106].map(it => sign * (it / mm - 40)) == wood
}

test "Start never passes End" {
  (grip, wanted, spoke) = each((Grip.start, 177, 248), (Grip.end, -300, 72))
  moved = move(shaped([(120, 200, 60)]), span(72, 248), grip, wanted)
  expect lobes_of(moved.wheel) == [span(spoke, spoke)] and moved.obstacle == :other_end
}

test "an end that touches a lobe can only draw away, and then can't touch it again" {
  wheel = penciled([(100, 110, 50), (111, 120, 35)])
  expect move(wheel, span(100, 110), :end, 5)
    == Moved { wheel, lobe: span(100, 110), obstacle: :next_lobe }
  expect move(wheel, span(111, 120), :start, -1).wheel == wheel
  apart = move(wheel, span(100, 110), :end, -3)
  expect move(apart.wheel, apart.lobe, :end, 3).wheel == penciled([(100, 109, 50), (111, 120, 35)])
}

test "removing a lobe leaves those that touch it" {
  wheel = penciled([(100, 110, 50), (111, 120, 35), (121, 130, 45)])
  expect without(wheel, span(111, 120)) == penciled([(100, 110, 50), (121, 130, 45)])
}

// A plain model of README.md's rules for sliding a lobe or one side of it. Wood is given as its
// height above 40 mm.
fn heights_of(wheel: Cam) -> List<Int> { wheel.radii.map(it => it - 40 * mm) }

// It feels its way a degree at a time, and returns how far it got.
fn modeled_travel(
  heights: [Int],
  first: Int,
  last: Int,
  grip: Grip,
  wanted: Int,
) -> (Int, Obstacle?) {
  step = if wanted < 0 { -1 } else { 1 }
  for gone in 0..wanted.abs() {
    is_inward = grip == (if step > 0 { Grip.start } else { Grip.end })
    next = (if step > 0 { last } else { first }) + step * (gone + 1)
    if is_inward {
      if gone == last - first { return (step * gone, :other_end) }
    } else if next < 11 or next > 349 {
      return (step * gone, :plate)
    } else if heights[next] != 0 or heights[next + step] != 0 {
      return (step * gone, :next_lobe)
    }
  }

  (wanted, none)
}

fn modeled_move(
  heights: [Int],
  lobe: Lobe,
  grip: Grip,
  wanted: Int,
) -> (List<Int>, Lobe, Obstacle?) {
  var first: Int = lobe.start, last: Int = lobe.end
  while grip == :body and heights[first - 1] != 0 { first -= 1 }
  while grip == :body and heights[last + 1] != 0 { last += 1 }
  (degrees, obstacle) = modeled_travel(heights, first, last, grip, wanted)
  (early, late) = (if grip == :end { 0 } else { degrees }, if grip == :start { 0 } else { degrees })
  furthest = heights[first..last + 1].map(it => it.abs()).max()
  crest = first + (heights[first..].find_where(it => it.abs() == furthest) else panic("no crest"))

  // Both sides are laid down where they now go.
  var laid = List.filled(360, List<Int>())
  for spoke in first..=crest {
    if spoke + early <= last + late { laid[spoke + early].push(heights[spoke]) }
  }

  for spoke in crest..=last {
    if spoke + late >= first + early { laid[spoke + late].push(heights[spoke]) }
  }

  after = List.filled_by(360, spoke => if first + early <= spoke <= last + late {
    laid[spoke].min_by(it => it.abs()) else heights[crest]
  } else if first <= spoke <= last {
    0
  } else {
    heights[spoke]
  })

  (after, span(lobe.start + early, lobe.end + late), obstacle)
}

// Without a grip, the lobe is removed.
data Turn { which: u8, grip: Grip?, wanted: Int where -400 <= it <= 400 }

test "any run of moves on any carving agrees with a plain model, and keeps the count of lobes" (
  strokes: [(Spot, Spot, Bool); 5],
  turns: List<Turn>,
) {
  var wheel = roughly_carved(strokes)
  for turn in turns {
    var lobes = lobes_of(wheel)
    if lobes.is_empty() { return }
    index = Int(turn.which) % lobes.size
    if turn.grip is some(grip) {
      moved = move(wheel, lobes[index], grip, turn.wanted)
      expect (heights_of(moved.wheel), moved.lobe, moved.obstacle)
        == modeled_move(heights_of(wheel), lobes[index], grip, turn.wanted)
      expect lobes_of(moved.wheel).size == lobes.size and lobes_of(moved.wheel)[index] == moved.lobe
      if grip == :body {
        expect move(moved.wheel, moved.lobe, grip, lobes[index].start - moved.lobe.start).wheel
          == wheel
      }

      wheel = moved.wheel
    } else {
      wheel = without(wheel, lobes.remove(index))
      expect lobes_of(wheel) == lobes
    }
  }
}

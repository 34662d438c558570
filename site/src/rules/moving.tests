import ./lobes { lobes_of }
import ./samples { penciled, shaped }

fn span(start: Int, end: Int) -> Lobe { Lobe { start, end } }

test "a slide keeps the outline, and leaves 40 mm behind" {
  expect slide(shaped([(120, 200, 60)]), span(72, 248), 30)
    == Moved { wheel: shaped([(150, 230, 60)]), lobe: span(102, 278), obstacle: none }
}

test "a slide goes right up to the plate, and only names it if it was asked to go on" {
  (wanted, start, is_stopped) = each(
    (-61, 11, false),
    (-62, 11, true),
    (101, 173, false),
    (102, 173, true),
    (Int.max_value(), 173, true),
  )
  moved = slide(shaped([(120, 200, 60)]), span(72, 248), wanted)
  expect lobes_of(moved.wheel) == [span(start, start + 176)]
  expect (moved.obstacle == :plate) == is_stopped
}

test "a slide stops a degree short of the next lobe, however far past it was asked to go" {
  wheel = penciled([(20, 30, 50), (100, 110, 50), (200, 210, 35)])
  (wanted, start) = each((-69, 32), (-89, 32), (89, 188), (150, 188))
  moved = slide(wheel, span(100, 110), wanted)
  expect moved.wheel == penciled([(20, 30, 50), (start, start + 10, 50), (200, 210, 35)])
  expect moved.obstacle == :next_lobe
}

test "lobes that touch slide together, whichever is held, and the outermost meets the plate" {
  wheel = penciled([(100, 110, 50), (111, 111, 35), (112, 120, 45)])
  held = lobes_of(wheel)[each(0..3)]
  moved = slide(wheel, held, 300)
  expect moved.wheel == penciled([(329, 339, 50), (340, 340, 35), (341, 349, 45)])
  expect moved.lobe == span(held.start + 229, held.end + 229)
  expect slide(moved.wheel, moved.lobe, -229).wheel == wheel
}

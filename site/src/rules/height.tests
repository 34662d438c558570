import ./carving { Spot, swept }
import ./lobes { lobes_of }
import ./samples { penciled, roughly_carved, shaped, span }

fn summary(moved: Moved) -> (Lobe, Int, Obstacle?) {
  (moved.lobe, height_of(moved.wheel, moved.lobe), moved.obstacle)
}

test "a sweep that's given a height has the outline of a sweep at that height" {
  (from, to, lobe) = each((60, 66, span(58, 262)), (60, 50, span(94, 226)), (35, 30, span(94, 226)))
  wheel = shaped([(120, 200, from)])
  expect with_height(wheel, lobes_of(wheel)[0], to * mm)
    == Moved { wheel: shaped([(120, 200, to)]), lobe, obstacle: none }
}

test "a crest keeps to its range, and only names the limit if it was asked to go on" {
  (from, wanted, height, obstacle) = each(
    (60, 70_000, 70_000, none),
    (60, 70_100, 70_000, some(Obstacle.max_radius)),
    (60, 40_100, 40_100, none),
    (60, 40_000, 40_100, some(Obstacle.rest_radius)),
    (32, 30_000, 30_000, none),
    (32, 0, 30_000, some(Obstacle.min_radius)),
    (32, 39_900, 39_900, none),
    (32, 45_000, 39_900, some(Obstacle.rest_radius)),
  )
  wheel = shaped([(120, 200, from)])
  moved = with_height(wheel, lobes_of(wheel)[0], wanted)
  expect height_of(moved.wheel, moved.lobe) == height and moved.obstacle == obstacle
}

test "a lobe with two humps parts, and the result has the crest, or the first of two as high" {
  (first, kept) = each((50, span(133, 177)), (54, span(83, 127)))
  wheel = shaped([(100, 110, first), (150, 160, 54)])
  moved = with_height(wheel, lobes_of(wheel)[0], 46 * mm)
  expect lobes_of(moved.wheel).size == 2 and summary(moved) == (kept, 46 * mm, none)
}

test "a cliff stays a cliff unless it goes away from 40 mm" {
  wheel = penciled([(100, 140, 55)])
  lower = each(55, 50)
  expect with_height(wheel, span(100, 140), lower * mm).wheel == penciled([(100, 140, lower)])
  raised = with_height(wheel, span(100, 140), 56 * mm)
  expect raised.lobe == span(65, 175) and raised.wheel.radii[64..67] == [40_000, 40_250, 40_700]
}

test "a lobe grows until either end's ramp meets the plate, or is a degree short of the next lobe" {
  (wheel, held, stopped) = each(
    (shaped([(60, 100, 60)]), 0, (span(11, 149), 60_475, some(Obstacle.plate))),
    (shaped([(260, 300, 60)]), 0, (span(211, 349), 60_475, some(Obstacle.plate))),
    (
      penciled([(100, 110, 42), (121, 130, 38)]),
      0,
      (span(91, 119), 44_500, some(Obstacle.next_lobe)),
    ),
    (
      penciled([(100, 110, 42), (121, 130, 42)]),
      1,
      (span(112, 139), 44_500, some(Obstacle.next_lobe)),
    ),
  )
  expect summary(with_height(wheel, lobes_of(wheel)[held], 90 * mm)) == stopped
}

test "a lobe that touches another, or has no room for its cliff's ramp, can only go toward 40 mm" {
  (wheel, obstacle) = each(
    (shaped([(100, 120, 55), (160, 180, 32)]), Obstacle.next_lobe),
    (penciled([(100, 120, 55), (140, 150, 45)]), Obstacle.next_lobe),
    (penciled([(20, 60, 55)]), Obstacle.plate),
  )
  lobe = lobes_of(wheel)[0]
  expect with_height(wheel, lobe, 55_100) == Moved { wheel, lobe, obstacle }
  lowered = with_height(wheel, lobe, 50 * mm)
  expect height_of(lowered.wheel, lowered.lobe) == 50 * mm and lowered.obstacle is none
  expect lowered.wheel.radii[lobe.end + 1..] == wheel.radii[lobe.end + 1..]
}

test "a lobe that's within 0.1 mm of 40 mm already doesn't go the opposite way" {
  wheel = swept(:pencil, 100, 110, 40_030)
  expect summary(with_height(wheel, span(100, 110), 20 * mm))
    == (span(100, 110), 40_030, some(Obstacle.rest_radius))
  expect summary(with_height(wheel, span(100, 110), 40_100)) == (span(100, 110), 40_100, none)
}

// A plain model of README.md's rules for a Height. It moves a lobe's wood up by `rise`, unless that
// breaks a rule.
fn modeled(before: [Int], lobe: Lobe, rise: Int) -> List<Int>? {
  side = if before[lobe.start] > 40_000 { 1 } else { -1 }
  var after = before.map(it => it)
  for spoke in lobe.start..=lobe.end {
    after[spoke] += rise
    if side * (after[spoke] - 40_000) < 0 { after[spoke] = 40_000 }
  }

  if side * rise < 0 and after[lobe.start..lobe.end + 1].all(it => (it - 40_000).abs() < 100) {
    return none
  }

  if side * rise <= 0 { return after }
  for (end, step) in [(lobe.start, -1), (lobe.end, 1)] {
    var spoke: Int = end
    while before[spoke + step] == 40_000 and side * (after[spoke] - 40_000) > 450 {
      after[spoke + step] = after[spoke] - side * 450
      spoke += step
      if spoke < 11 or spoke > 349 { return none }
    }

    if before[spoke + step] != 40_000 { return none }
  }

  if after.all(it => 30_000 <= it <= 70_000) { after } else { none }
}

data Entry { which: u8, tenths: Int where 250 <= it <= 750 }

test "any run of entries on any carving agrees with a plain model, and goes as far as it can" (
  strokes: [(Spot, Spot, Bool); 3],
  entries: List<Entry>,
) {
  var wheel = roughly_carved(strokes)
  for entry in entries {
    lobes = lobes_of(wheel)
    if lobes.is_empty() { return }
    lobe = lobes[Int(entry.which) % lobes.size]
    (crest, wanted) = (crest_of(wheel, lobe), entry.tenths * 100)
    moved = with_height(wheel, lobe, wanted)
    (height, before) = (moved.wheel.radii[crest], wheel.radii.map(it => Int(it)))
    expect min(before[crest], wanted) <= height <= max(before[crest], wanted)
    expect modeled(before, lobe, height - before[crest]) == moved.wheel.radii.map(it => Int(it))
    expect lobes_of(moved.wheel).has(moved.lobe) and crest_of(moved.wheel, moved.lobe) == crest
    expect (moved.obstacle is none) == (height == wanted)
    if height != wanted {
      further = if wanted > height { height + 1 } else { height - 1 }
      expect modeled(before, lobe, further - before[crest]) is none
    }

    wheel = moved.wheel
  }
}

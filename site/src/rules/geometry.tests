const bar = Capsule(Point(0.0, 0.0), Point(10.0, 0.0), 1.0)

expect bar.gap_to(disc(Point(4.0, 7.0), 2.0)) == Gap { width: 4.0, at: Point(4.0, 3.0) }
expect bar.gap_to(disc(Point(13.0, 4.0), 4.5)).width == -0.5
expect polar(5.0, 90.0).x == 5.0 and Point(-3.0, 0.0).bearing() == -90.0

test "sticks that cross overlap, though their ends are far apart" {
  post = Capsule(Point(5.0, -9.0), Point(5.0, 9.0), 1.0)
  expect bar.gap_to(post) == Gap { width: -2.0, at: Point(5.0, 0.0) }
}

test "a gap is the least distance between points along two sticks" (ends: [(i8, i8); 4]) {
  points = ends.map(((x, y)) => Point(F64(x), F64(y)))
  (a, b) = (Capsule(points[0], points[1], 0.0), Capsule(points[2], points[3], 0.0))
  var least = F64.infinity()
  for i in 0..=200 {
    for j in 0..=200 {
      between =
        a.from + (a.to - a.from) * (F64(i) / 200.0) - b.from - (b.to - b.from) * (F64(j) / 200.0)
      least = min(least, between.length())
    }
  }

  // The points that were tried are up to 1.81 apart.
  expect least - 1.81 <= a.gap_to(b).width <= least + 1e-9
}

// The least of a function on 0 to 1 that has only one dip.
fn least_of(value_at: fn(F64) -> F64) -> F64 {
  var low = 0.0, high = 1.0
  for _ in 0..60 {
    third = (high - low) / 3.0
    if value_at(low + third) < value_at(high - third) { high -= third } else { low += third }
  }

  value_at(low)
}

// A slow model of a gap's width, which closes in on the nearest two points of two sticks.
pub fn searched_width(a: Capsule, b: Capsule) -> F64 {
  distance = least_of(i => least_of(j => {
    (a.from.x + (a.to.x - a.from.x) * i - b.from.x - (b.to.x - b.from.x) * j).hypot(
      a.from.y + (a.to.y - a.from.y) * i - b.from.y - (b.to.y - b.from.y) * j
    )
  }))

  distance - a.radius - b.radius
}

test "a gap is as wide as a search finds it" (ends: [(i8, i8); 4], radii: (u8, u8), turn: u8) {
  points = ends.map(((x, y)) => Point(F64(x), F64(y)).turned(F64(turn)))
  a = Capsule(points[0], points[1], F64(radii.0))
  b = Capsule(points[2], points[3], F64(radii.1))
  expect a.gap_to(b).width.is_near(searched_width(a, b), 1e-5)
}

test "sticks that are end to end on one line don't cross, however the line's points are rounded" {
  for degrees in 0..360 {
    along = [-60.0, 0.0, 40.0, 100.0].map(x => Point(x, 0.0).turned(F64(degrees)))
    gap = Capsule(along[0], along[1], 4.0).gap_to(Capsule(along[2], along[3], 4.0))
    expect gap.width.is_near(32.0, 1e-9)
  }
}

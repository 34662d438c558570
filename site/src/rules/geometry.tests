const bar = Capsule(Point(0.0, 0.0), Point(10.0, 0.0), 1.0)

expect bar.gap_to(disc(Point(4.0, 7.0), 2.0)) == Gap { width: 4.0, at: Point(4.0, 3.0) }
expect bar.gap_to(disc(Point(13.0, 4.0), 4.5)).width == -0.5
expect polar(5.0, 90.0).x == 5.0 and Point(-3.0, 0.0).bearing() == -90.0

test "sticks that cross overlap, though their ends are far apart" {
  post = Capsule(Point(5.0, -9.0), Point(5.0, 9.0), 1.0)
  expect bar.gap_to(post) == Gap { width: -2.0, at: Point(5.0, 0.0) }
}

test "a gap is the least distance between points along two sticks" (ends: [(i8, i8); 4]) {
  points = ends.map(((x, y)) => Point(F64(x), F64(y)))
  (a, b) = (Capsule(points[0], points[1], 0.0), Capsule(points[2], points[3], 0.0))
  var least = F64.infinity()
  for i in 0..=200 {
    for j in 0..=200 {
      between =
        a.from + (a.to - a.from) * (F64(i) / 200.0) - b.from - (b.to - b.from) * (F64(j) / 200.0)
      least = min(least, between.length())
    }
  }

  // The points that were tried are up to 1.81 apart.
  expect least - 1.81 <= a.gap_to(b).width <= least + 1e-9
}

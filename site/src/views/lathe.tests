// The numbers on a cam, read back from its drawing.
import random
import test_tabs { BrowserTab, css, open_tab }
import ../gestures { click_row, open_scene, replay_rows, sunday_best, sweep, sweep_cam }
import ../rules/geometry { Capsule, disc }
import ../rules/link { Gift }
import ../rules/samples { shaft_of, shaped_once }

with test_tabs

fn points_in(tab: BrowserTab, selector: Str) -> List<Point> {
  if tab.count(css(selector)) == 0 { return [] }
  path = tab.attribute(css(selector), "d") else panic("{selector} isn't a path")
  numbers = path.words().list().filter_map(word => word.to_float())
  List.filled_by(numbers.size / 2, it => Point(numbers[2 * it], numbers[2 * it + 1]))
}

// In order, whichever is drawn over which.
fn numbers_on_cam(tab: BrowserTab) -> List<Int> {
  tab.texts(css(".flag text")).filter_map(it => it.to_int()).sorted()
}

// The disc that a number is written on, with its rim.
fn disc_of(tab: BrowserTab, number: Int) -> Capsule {
  [x, y] = ["x", "y"].map(axis => tab.attribute(css(".flag text", text: "{number}"), axis) else "")
    else panic("two axes")
  radius =
    tab.attribute(css(".flag circle[cx='{x}'][cy='{y}']"), "r")?.to_float() else panic("no disc")
  disc(Point(x.to_float() else panic("no x"), y.to_float() else panic("no y")), radius + 0.4)
}

// The number is all on the mat, and clear of the red edge and its white border. Its line leads to
// the wood that its row in the replay names.
fn expect_clear(tab: BrowserTab, number: Int) {
  head = disc_of(tab, number)
  expect max(head.from.x.abs(), head.from.y.abs()) + head.radius < 98.0
  for ends in points_in(tab, ".steep").chunks(2) {
    expect Capsule(ends[0], ends[1], 2.3).gap_to(head).width > 0.0
  }

  row = tab.texts(css(".incidents small"))[number - 1]
  spoke = row.cut_last(' ').1?.strip_suffix("°")?.to_int() else panic("no angle in {row}")
  wood = points_in(tab, ".lathe .outline")[spoke]
  expect tab.count(css(".flag path[d='M {xy(wood)} L {xy(head.from)}']")) == 1
}

fn expect_all_clear(tab: BrowserTab) {
  numbers = numbers_on_cam(tab)
  heads = numbers.map(number => disc_of(tab, number))
  for index, head in heads {
    for other in heads[..index] { expect head.gap_to(other).width > 0.0 }
  }

  for number in numbers { expect_clear(tab, number) }
}

// It's drawn over the others, and larger.
fn expect_on_show(tab: BrowserTab, number: Int) {
  expect tab.texts(css(".flag text")).last() == "{number}"
  expect tab.texts(css(".flag.on-show text")) == ["{number}"]
  for other in numbers_on_cam(tab).filter(it => it != number) {
    expect disc_of(tab, other).radius < disc_of(tab, number).radius
  }
}

test "three bumps within four degrees each have a whole number, and the chosen one stands out" {
  set_time_limit(120s)
  tab = sunday_best()
  sweep_cam(tab, "Otto’s waist", 150, 240, 54)
  sweep_cam(tab, "Pia’s waist", 90, 170, 66)
  sweep_cam(tab, "Pia’s neck", 90, 140, 66)
  click_row(tab, 3)
  expect numbers_on_cam(tab) == [3, 4, 5]
  expect tab.texts(css(".incidents small"))[2..5]
    == [161, 164, 165].map(it => "Pia’s neck cam, at {it}°")
  expect_all_clear(tab)
  expect_on_show(tab, 3)
}

test "the numbers on both waists can be read, even on a phone" {
  set_time_limit(120s)
  tab = open_tab("/")
  open_scene(tab, :golden)
  sweep_cam(tab, "Otto’s waist", 120, 150, 60)
  sweep_cam(tab, "Pia’s waist", 180, 230, 62)
  tab.resize(each(1280, 360), 800)
  tab.click("Otto’s waist")
  expect numbers_on_cam(tab) == [1, 2, 6, 7, 8, 9]
  expect_all_clear(tab)
  expect tab.bounding_boxes(css(".flag text")).all(it => it.height >= 10.0)
  tab.click("Pia’s waist")
  expect numbers_on_cam(tab) == [3, 4, 5]
  expect_all_clear(tab)
}

// Otto's waist has this many notches, close together, and then a cliff or a ramp. It leans him into
// Pia's nose too.
fn link_to_crowded_toy(notches: Int) -> Text {
  var rng = random.new(notches)
  var waist = shaped_once(100, 260, 45 + rng.below(25)), spoke = 90 + rng.below(40)
  for _ in 0..notches {
    spoke += 3 + rng.below(3)
    waist.cut(spoke, 30 * mm)
  }

  if notches % 2 == 1 {
    for behind in 1..=30 {
      waist.cut(spoke + 12 + behind, if behind < 4 { 70 * mm } else { 30 * mm })
    }
  }

  carved =
    shaft_of([(:left_waist, waist), (:right_waist, shaped_once(150, 200, 45 + rng.below(20)))])
  "/#{link.write(Gift { scene: :golden, carved })}"
}

test "up to twelve numbers on a cam are all clear, and of any more, the one on show is" {
  set_time_limit(180s)
  tab = open_tab(link_to_crowded_toy(each(1, 2, 5, 7, 8, 9, 10, 11, 12, 21)))
  tab.click("Otto’s waist")
  rows = tab.texts(css(".incidents small"))
  numbers =
    List.filled_by(rows.size, it => it + 1).filter(it => rows[it - 1].starts_with("Otto’s waist"))
  expect numbers_on_cam(tab) == numbers
  for number in numbers {
    click_row(tab, number)
    if numbers.size <= 12 { expect_all_clear(tab) } else { expect_clear(tab, number) }
    expect_on_show(tab, number)
  }
}

test "a jam's number is clear of the roller and the red edge, which nothing covers" {
  tab = open_tab("/")
  tab.click("Pencil")
  (from, to, millimeters) = each((11, 60, 60), (90, 180, 70), (180, 200, 46), (300, 349, 30))
  sweep(tab, from, to, millimeters)
  click_row(tab, replay_rows(tab).size)
  expect tab.has_text(css(".caption"), "A rod jams")
  expect tab.count(css(".lathe > .steep:last-child")) == 1

  // The number's disc has a radius of 6.4 mm, and no edge or roller comes within 30 mm of the
  // shaft.
  number = css(".flag:last-of-type text")
  place = ["x", "y"].map(axis => tab.attribute(number, axis)?.to_float() else panic("no {axis}"))
  expect place[0].hypot(place[1]) + 6.4 < 28.0
}

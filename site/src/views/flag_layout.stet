// Where the numbers on a cam go, so that each can be read. Lengths are in millimeters from the
// shaft.
import ../rules/cam { Cam, full_turn, in_mm, spoke_at }
import ../rules/geometry { Capsule, Point, disc, polar }
import ../rules/incidents { Incident }
import ./paths { edge_point, red_edge }

pub const head_radius = 5.0
pub const shown_head_radius = 6.0

// This many flags on a cam are kept apart. Any more are only kept off the red edge.
const most_apart = 12

// Any one flag may be on show, so each has room for that beside another, with both of their rims.
const head_spacing = head_radius + shown_head_radius + 1.0

// This much from a head's middle is clear of a line, a pin or the red edge's white border.
const line_spacing = shown_head_radius + 1.0
const pin_spacing = shown_head_radius + 2.5
const red_spacing = shown_head_radius + 2.8

// No pin or red edge can reach a head on these two rings, however the cam is cut.
const inner_ring = 21
const outer_ring = 81

// These are the places to try if a head's own is taken. There are 84 on the outer ring, and a head
// is in the way of at most five of them, so twelve heads always fit.
const spare_places: List<Point> = places_on_rings(6)

// `number` is the one that the replay gives the incident. A line joins its wood to its head.
pub data Flag { key number: Int, incident: Incident, wood: Point, head: Point }

// Gives each of a cam's incidents, which come with their numbers, a flag. None depends on which is
// on show, so they stay still as the crank turns.
pub fn flags_on(wheel: Cam, numbered: [(Int, Incident)]) -> List<Flag> {
  red = red_edge(wheel)
  ordered = numbered.sorted_by(((_, it)) => (it.what != :jam, it.cause.spoke))
  pins = ordered.map(((_, it)) => edge_point(wheel, it.cause.spoke))
  var flags = List<Flag>()
  for index, (number, incident) in ordered {
    (spoke, wood) = (incident.cause.spoke, pins[index])
    var head = inner_place(spoke)
    if incident.what != :jam {
      wanted = fanned_place(pins, index, spoke)
      if index < most_apart {
        head = free_place(wanted, wood, wheel, pins, flags, red)
      } else if is_open(wanted, red) {
        head = wanted
      }
    }

    flags.push(Flag { number, incident, wood, head })
  }

  flags
}

// A jam's roller is wedged against its red edge, so its number goes between the hub and the deepest
// cut, where neither can be. It keeps off the plate too.
fn inner_place(spoke: Int) -> Point { polar(F64(inner_ring), F64(spoke.clamp(25, 335))) }

// A head belongs just inside its wood. Those whose pins are close stand further in, and fan out.
fn fanned_place(pins: [Point], index: Int, spoke: Int) -> Point {
  wood = pins[index]
  before = pins[..index].count(it => (it - wood).length() < head_spacing)
  after = pins[index + 1..].count(it => (it - wood).length() < head_spacing)
  depth = 11.0 + 2.5 * F64(min(before + after, most_apart))
  lean = F64(after - before) / 2.0 * (1.1 * head_spacing / depth).to_degrees()
  wood - polar(depth, F64(spoke) + lean)
}

// The nearest place that has room for a head. If it can, it picks one that's on the wood, and where
// no line runs under another's head.
fn free_place(
  wanted: Point,
  wood: Point,
  wheel: Cam,
  pins: [Point],
  flags: [Flag],
  red: [Capsule],
) -> Point {
  if has_room(wanted, pins, flags, red) and is_tidy(wanted, wood, flags) { return wanted }
  places = spare_places.sorted_by(it => (it - wanted).length() + overhang(it, wheel))
  places.first_where(it => is_tidy(it, wood, flags) and has_room(it, pins, flags, red))
    else places.first_where(it => has_room(it, pins, flags, red))
    else panic("the outer ring is full")
}

fn has_room(head: Point, pins: [Point], flags: [Flag], red: [Capsule]) -> Bool {
  flags.all(it => (it.head - head).length() >= head_spacing)
    and pins.all(it => (it - head).length() >= pin_spacing)
    and is_open(head, red)
}

// It's between the two rings, and off the plate and the red edge.
fn is_open(head: Point, red: [Capsule]) -> Bool {
  F64(inner_ring) - 0.01 <= head.length() <= F64(outer_ring) + 0.01
    and (head.bearing().abs() >= 25.0 or head.length() > in_mm(cam.rest_radius) + line_spacing)
    and red.all(it => it.gap_to(disc(head, red_spacing)).width > 0.0)
}

fn is_tidy(head: Point, wood: Point, flags: [Flag]) -> Bool {
  flags.all(it => misses(wood, head, it.head) and misses(it.wood, it.head, head))
}

fn misses(from: Point, to: Point, head: Point) -> Bool {
  Capsule(from, to, 0.0).gap_to(disc(head, line_spacing)).width > 0.0
}

// How far a head would stick out past the wood.
fn overhang(head: Point, wheel: Cam) -> F64 {
  edge = in_mm(wheel.radii[spoke_at(head.bearing().round().to_int_clamped())])
  max(0.0, head.length() + head_radius - edge)
}

fn places_on_rings(spacing: Int) -> List<Point> {
  var places = List<Point>()
  for ring in inner_ring..=outer_ring by spacing {
    count = 628 * ring / (100 * spacing)
    for step in 0..count {
      places.push(polar(F64(ring), F64(step * full_turn) / F64(count)))
    }
  }

  places
}

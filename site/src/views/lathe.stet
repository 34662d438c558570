// The chosen cam, seen face on, where it's carved. Here the cam stays still, and its roller goes
// round it. Lengths are in millimeters.
import ../commands
import ../playback
import ../pointer { Place }
import ../replay
import ../rules/cam { Cam, full_turn, in_mm, mm, spoke_at }
import ../rules/carving { Spot, nearest_radius }
import ../rules/geometry { Point, polar }
import ../rules/incidents { Incident }
import ../rules/lobes { Lobe }
import ../rules/moving { Grip }
import ../rules/roller
import ../selection
import ../wording { tone }
import ../workshop
import ./flag_layout { flags_on, head_radius, shown_head_radius }
import ./paths { arc, edge_point, line_through, outline, red_edge, xy }

const mat_width = 196.0

// This near the shaft, the least slip of the pointer would sweep half the cam.
const hub_radius = 15.0

// A press that misses a lobe by no more than this many degrees still takes it.
const lobe_reach = 3

// The handles are beyond the tallest wood.
const handle_ring = 76.0

live is_moving = selection.tool == :move

pub view Lathe() {
  <svg
    class="lathe joint-{selection.drive.joint.name}"
    viewBox="{-mat_width / 2.0} {-mat_width / 2.0} {mat_width} {mat_width}"
    role="application"
    tabindex="0"
    class.moving={@is_moving}
    aria-label="{selection.drive.label()} cam. {what_the_arrows_do()}"
    on.pointerdown={pointer.press(event, place_under(event))}
    on.pointermove={pointer.follow(event, place_under(event))}
    on.pointerup={pointer.release(event)}
    on.pointercancel={pointer.lose(event)}
    on.keydown.left.prevent={commands.hear_arrow(:sideways(-1))}
    on.keydown.right.prevent={commands.hear_arrow(:sideways(1))}
    on.keydown.up.prevent={commands.hear_arrow(:upward(1))}
    on.keydown.down.prevent={commands.hear_arrow(:upward(-1))}
  >
    <Mat/>
    <Wood/>
    if selection.wheel == Cam.blank() { <Invitation/> }
    if selection.lobe is some(lobe) { <LobeMark lobe={lobe}/> }
    <Roller/>
    if playback.wanted_frame != playback.frame and not @is_moving { <Chisel/> }
    <Flags/>
    <RedEdge/>
  </svg>
}

fn place_under(event: PointerEvent) -> Place? {
  point = Point(event.x / event.width - 0.5, event.y / event.height - 0.5) * mat_width
  if point.length() < hub_radius { return none }

  // A drag counts whole turns, so this is in whichever turn is nearest to where one has got to.
  bearing = point.bearing()
  turns = (((pointer.drag_angle() else 180.0) - bearing) / F64(full_turn)).round()
  Place {
    drive: selection.drive,
    angle: bearing + turns * F64(full_turn),
    reach: lobe_reach,
    spot: Spot {
      spoke: spoke_at(bearing.round().to_int_clamped()),
      radius: nearest_radius((point.length() * F64(mm)).to_int_clamped()),
    },
  }
}

fn what_the_arrows_do() -> Text {
  if not @is_moving {
    return "The up and down arrows carve it at {playback.wanted_frame}°."
  }

  lobe = selection.lobe else return "There’s nothing to move."
  "The up and down arrows slide its lobe at {lobe.start}°–{lobe.end}°. Left and right choose another."
}

view Mat() {
  <circle class="reach" r={in_mm(cam.max_radius)}/>
  for radius in [50, 60] { <circle class="guide" r={radius}/> }
  for degrees in 0..full_turn by 30 {
    label = polar(89.0, F64(degrees))
    <path class="guide" d="M 0 0 L {xy(polar(80.0, F64(degrees)))}"/>
    <text class="degrees" x={label.x} y={label.y}>"{degrees}°"</text>
  }
}

view Invitation() {
  <path id="invitation" fill="none" d="M -66.5 0 A 66.5 66.5 0 0 0 66.5 0"/>
  <text class="invitation">
    <textPath href="#invitation" startOffset="50%">
      if @is_moving { "there’s nothing to move" } else { "drag out here to draw a new edge" }
    </textPath>
  </text>
}

view Wood() {
  live edge = outline(selection.wheel)
  live plate = arc(in_mm(cam.rest_radius), -cam.plate_reach, cam.plate_reach)

  <clipPath id="wood"><path d={@edge}/></clipPath>
  <path class="thickness" d={@edge} transform="translate(0.8 1.8)"/>
  <path class="outline" d={@edge}/>
  <g class="rings" clip-path="url(#wood)">
    for ring in 1..=15 {
      <ellipse cx={-12 + ring % 3} cy="16" rx={ring * 6} ry={ring * 7 - ring % 2}/>
    }
  </g>
  <circle class="rest" r={in_mm(cam.rest_radius)}/>
  <path class="plate" d="{@plate} L 0 0 Z"/>
  <text class="engraving" transform="rotate(-90)" x="28.5">"START"</text>
  <circle class="hub" r={hub_radius}/>
  <rect class="axle" x="-4.5" y="-4.5" width="9" height="9" rx="1"/>
}

view LobeMark(lobe: Lobe) {
  live edge =
    List.filled_by(lobe.end - lobe.start + 1, it => edge_point(selection.wheel, lobe.start + it))

  <path
    class="lobe-sector"
    d={arc((hub_radius + handle_ring) / 2.0, lobe.start, lobe.end)}
    stroke-width={handle_ring - hub_radius}
  />
  <path class="lobe-edge" d={line_through(@edge)}/>
  <Handle grip={:start} degrees={lobe.start}/>
  <Handle grip={:end} degrees={lobe.end}/>
}

// Each handle points away from its lobe, so the two never cover each other.
view Handle(grip: Grip, degrees: Int) {
  <g
    class="lobe-{grip.name}"
    transform="rotate({degrees}) scale({if grip == :start { -1 } else { 1 }} 1)"
  >
    <path class="stem" d="M 0 {-hub_radius} V {-handle_ring}"/>
    <g
      class="lobe-handle"
      transform="translate(0 {-handle_ring})"
      on.pointerdown={pointer.press_handle(grip)}
    >
      <rect class="pad" x="0" y="-11" width="15" height="20"/>
      <path class="knob" d="M 0 -6 h 4 a 6 6 0 0 1 0 12 h -4 Z M 3 -2.5 v 5 M 5.5 -2.5 v 5"/>
    </g>
  </g>
}

view Roller() {
  live rods = workshop.show.travels[Int(selection.drive)].rods
  live track =
    line_through(List.filled_by(@rods.size, angle => polar(in_mm(@rods[angle].height), F64(angle))))
  live height = in_mm(@rods[playback.frame].height)

  <path class="track" d={@track}/>
  <g class="follower" transform="rotate({playback.frame}) translate(0 {-@height})">
    <circle class="roller" r={in_mm(roller.radius)}/>
    <rect class="hub" x="-1.8" y="-19" width="3.6" height="21" rx="1.8"/>
  </g>
}

// Shows where the keys will carve, while a jam keeps the roller from getting there.
view Chisel() {
  live tip = in_mm(selection.wheel.radii[spoke_at(playback.wanted_frame)])

  <path
    class="chisel"
    d="M 0 0 l -2.5 -6 v -10 h 5 v 10 Z"
    transform="rotate({playback.wanted_frame}) translate(0 {-@tip})"
  />
}

// Each incident that this cam caused is pinned to its edge, with the number that the replay gives
// it.
view Flags() {
  live flags = flags_on(selection.wheel, numbered_incidents())
  live stacked = @flags.sorted_by(it => it.incident == replay.current)

  // No line is drawn over a number, and the one on show is on top.
  for flag in @stacked {
    (wood, head, is_shown) = (flag.wood, flag.head, flag.incident == replay.current)
    <g class="flag {tone(flag.incident.what)}" class.on-show={is_shown}>
      if is_shown { <circle class="glow" cx={wood.x} cy={wood.y} r="5"/> }
      <line x1={wood.x} y1={wood.y} x2={head.x} y2={head.y}/>
      <path d="M {xy(wood)} L {xy(head)}"/>
      <circle cx={wood.x} cy={wood.y} r="1.5"/>
    </g>
  }
  for flag in @stacked {
    (head, is_shown) = (flag.head, flag.incident == replay.current)
    <g
      class="flag {tone(flag.incident.what)}"
      class.on-show={is_shown}
      class.long={flag.number > 99}
    >
      <circle
        class="head-disc"
        cx={head.x}
        cy={head.y}
        r={if is_shown { shown_head_radius } else { head_radius }}
      />
      <text x={head.x} y={head.y}>{flag.number}</text>
    </g>
  }
}

fn numbered_incidents() -> List<(Int, Incident)> {
  List
    .filled_by(replay.all.size, index => (index + 1, replay.all[index]))
    .filter(((_, incident)) => incident.cause.drive == selection.drive)
}

// The wood that would jam a rod. It's drawn last, so that nothing covers it.
view RedEdge() {
  live steep = red_edge(selection.wheel).map(piece => line_through([piece.from, piece.to]))

  if not @steep.is_empty() {
    <path class="steep-halo" d={@steep.join(" ")}/>
    <path class="steep" d={@steep.join(" ")}/>
  }
}

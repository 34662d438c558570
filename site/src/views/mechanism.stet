// The box under the sweethearts, with its shaft, cams, rods and crank. The shaft runs from left to
// right, so whatever turns on it is seen at a slant, and drawn narrower than it is tall.
import ../playback
import ../rules/blame { Cause }
import ../rules/cam { in_mm }
import ../rules/geometry { Point, polar }
import ../rules/roller
import ../rules/shaft { Drive }
import ../selection
import ../workshop
import ./paths { edge_point, outline, xy }

pub const slant = 0.5
const shaft_level = 118.0
const cam_spacing = 76.0
const crank_hub = Point(290.0, shaft_level)

fn hub_of(drive: Drive) -> Point { Point((F64(Int(drive)) - 2.5) * cam_spacing, shaft_level) }
fn slanted(point: Point) -> Point { Point(point.x * slant, point.y) }

// Where a piece of a cam's edge is on the stage, in the current frame.
pub fn place_of(cause: Cause) -> Point {
  point = edge_point(workshop.shaft.cams[Int(cause.drive)], cause.spoke)
  hub_of(cause.drive) + slanted(point.turned(-F64(playback.frame)))
}

pub view Mechanism() {
  <ellipse class="shadow" cy="216" rx="290" ry="10"/>
  <rect class="inside" x="-240" y="10" width="480" height="190"/>
  <path
    class="planks"
    d="M -152 10 v 190 M -76 10 v 190 M 0 10 v 190 M 76 10 v 190 M 152 10 v 190"
  />
  <rect class="dowel" x="-262" y={shaft_level - 5.0} width="552" height="10" rx="3"/>
  for drive in Drive.all {
    <g
      class="drive {drive.name} joint-{drive.joint.name}"
      class.chosen={drive == selection.drive}
      on.pointerdown={selection.choose_drive(drive)}
    >
      <Wheel drive={drive}/>
      <Follower drive={drive}/>
    </g>
  }
  <path class="board" d="M -250 10 h 16 v 190 h -16 Z M 234 10 h 16 v 190 h -16 Z"/>
  <rect class="board" x="-262" y="0" width="524" height="18" rx="4"/>
  <rect class="board" x="-262" y="196" width="524" height="20" rx="4"/>
  <path class="grain" d="M -250 6 q 90 5 170 0 t 150 1 t 170 0 M -220 13 q 120 -4 230 0 t 240 -1"/>
  for drive in Drive.all {
    <rect class="brass" x={hub_of(drive).x - 7.0} y="-2" width="14" height="22" rx="2"/>
    <text class="stamp" x={hub_of(drive).x} y="210">{drive.joint.name}</text>
  }
  <Crank/>
}

view Wheel(drive: Drive) {
  // With the cam as a live value of its own, carving one doesn't redraw the other five.
  live wheel = workshop.shaft.cams[Int(drive)]
  live edge = outline(@wheel)
  live turn = "scale({slant} 1) rotate({-playback.frame})"

  <g transform="translate({xy(hub_of(drive))})">
    <path class="cam-edge" d={@edge} transform="translate(-6 0) {@turn}"/>
    <g class="wheel" transform={@turn}>
      <path class="cam-face" d={@edge}/>
      <path class="brass" d="M 0 0 L -7 -39.4 H 7 Z"/>
      <circle class="hub" r="15"/>
    </g>
    <path class="dowel" d="M 38 -5 H 0 a 2.5 5 0 0 0 0 10 H 38"/>
  </g>
}

// A roller, its rod, and the lever that the rod works. The neck's rod runs up inside the figure.
view Follower(drive: Drive) {
  live rod = workshop.show.rod(drive, playback.frame)
  live axle = hub_of(drive) - Point(0.0, in_mm(@rod.height))
  live hip = workshop.scene.couple.on(drive.side).hip()
  live below_hip = if drive.joint == :neck { 10.0 } else { 62.0 }
  live tip = Point(@axle.x, @hip.y + @below_hip - in_mm(@rod.lift()))
  live reach = if drive.joint == :waist { -1.0 } else { 1.0 }
  live lever = @hip + polar(64.0, @reach * (108.0 - in_mm(@rod.lift()) * 0.9))

  if drive.joint != :neck {
    elbow = drive.side.place(@lever)
    <path class="lever" d="M {xy(@tip)} L {xy(elbow)} L {xy(drive.side.place(@hip))}"/>
    <circle class="hub" cx={elbow.x} cy={elbow.y} r="3.5"/>
  }
  <rect class="rod" x={@axle.x - 3.0} y={@tip.y} width="6" height={@axle.y - @tip.y}/>
  <circle class="hub" cx={@tip.x} cy={@tip.y} r="4.5"/>
  <ellipse
    class="roller"
    cx={@axle.x}
    cy={@axle.y}
    rx={in_mm(roller.radius) * slant}
    ry={in_mm(roller.radius)}
  />
}

view Crank() {
  live handle = crank_hub + slanted(polar(54.0, -F64(playback.frame)))

  <g class="way-round" transform="translate({xy(crank_hub)})">
    <path d="M 24 -58 Q 4 -92 -18 -66 m 1 -9 l -1 9 l 9 -1"/>
  </g>
  <path class="crank-edge" d="M {xy(crank_hub)} L {xy(@handle)}"/>
  <path class="crank" d="M {xy(crank_hub)} L {xy(@handle)}"/>
  <rect class="handle" x={@handle.x - 2.0} y={@handle.y - 8.0} width="32" height="16" rx="8"/>
}

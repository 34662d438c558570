// A painted figure. Each drawing here follows the outline that rules/figure.stet gives its part.
import ../rules/figure { Figure, Hat, Pose, Side, brim_level, elbow, hand, head_pin, shoulder }
import ../rules/geometry { Point, polar }
import ../rules/shaft { Joint }
import ./paths { hinged, xy }

pub type Mood = calm | smitten | startled

pub view Puppet(doll: Figure, side: Side, pose: Pose, mood: Mood) {
  <g class="puppet on-{side.name} is-{mood.name}" transform="scale({side.facing} 1)">
    <g transform="translate({xy(doll.hip())}) scale(1 {doll.legs / 100.0})">
      if side == :left { <Trousers/> } else { <Skirt/> }
    </g>
    <g class="torso" transform={hinged(doll.hip(), pose.lean)}>
      <rect class="neck" x="-8" y="-150" width="16" height="60"/>
      if side == :left { <Jacket/> } else { <Bodice/> }
      <Pin joint={:waist}/>
      <g class="head" transform={hinged(head_pin, -pose.tilt)}>
        <Head doll={doll} side={side} mood={mood}/>
        if pose.wears_hat { <Headwear hat={doll.hat}/> }
      </g>
      <g class="arm" transform={hinged(shoulder, -pose.swing)}>
        <path class="sleeve-edge" d="M 0 0 L {xy(elbow)} L {xy(hand)}"/>
        <path class="sleeve" d="M 0 0 L {xy(elbow)} L {xy(hand)}"/>
        <g transform={hinged(hand, doll.prop.grip)}>
          if doll.prop == :bouquet { <Bouquet/> }
          if doll.prop == :parasol { <Parasol/> }
        </g>
        <circle class="skin" cx={hand.x} cy={hand.y} r="9"/>
        <Pin joint={:arm}/>
      </g>
    </g>
  </g>
}

// A joint's pin has the color of the rod that drives it.
view Pin(joint: Joint) {
  <circle class="pin joint-{joint.name}" r="5"/>
}

view Trousers() {
  <path class="trousers" d="M -23 -4 H 23 L 25 88 H 9 L 0 30 L -9 88 H -25 Z"/>
  <path class="stitch" d="M -14 12 L -17 84 M 14 12 L 17 84"/>
  <path class="dark" d="M -26 88 h 18 q 10 3 10 12 h -28 Z M 8 88 h 18 q 16 2 16 12 h -34 Z"/>
}

view Skirt() {
  <path class="linen" d="M -17 76 h 10 v 16 h -10 Z M 7 76 h 10 v 16 h -10 Z"/>
  <path class="dark" d="M -19 91 h 13 q 9 2 9 9 h -22 Z M 6 91 h 12 q 13 2 13 9 h -25 Z"/>
  <path class="linen" d="M -48 74 {"a 6 7 0 0 0 12 0 ".repeat(8)} Z"/>
  <path class="cloth" d="M -18 -6 H 18 Q 46 20 49 75 H -49 Q -50 14 -18 -6 Z"/>
  <path class="stitch" d="M -46 64 H 46 M -44 56 H 44"/>
}

view Jacket() {
  <path
    class="cloth"
    d="M -24 -76 a 24 24 0 0 1 48 0 V -14 Q 24 14 -4 14 L -34 36 Q -24 10 -24 -14 Z"
  />
  <path class="linen" d="M -10 -104 h 20 l 2 8 Q 24 -88 24 -62 L 6 -94 H -10 Z"/>
  <path class="ribbon" d="M 15 -94 l -9 -7 v 14 Z l 8 -7 v 14 Z"/>
  for y in [-52, -38, -24] { <circle class="straw" cx="17" cy={y} r="2.6"/> }
}

view Bodice() {
  <path
    class="cloth"
    d="M -22 -78 a 22 22 0 0 1 42 -8 Q 29 -62 22 -42 L 19 -4 a 19 17 0 0 1 -38 0 Z"
  />
  <path class="linen" d="M -20 -20 H 20.5 L 19.5 -9 H -19.5 Z l -18 -10 v 18 Z l -12 26 l 9 2 Z"/>
  for x in [-9, -3, 3, 9] { <circle class="linen" cx={x} cy="-100" r="3.2"/> }
}

view Head(doll: Figure, side: Side, mood: Mood) {
  live nose = doll.nose_shape()
  live bridge = @nose.to - @nose.from

  if side == :right { <circle class="hair" cx="-42" cy="-6" r="16"/> }
  <path
    class="lips"
    transform={hinged(figure.lips, 35.0)}
    d="M -7 -7 Q 9 -14 9.5 -4.5 Q 9.5 -1 3 0 Q 9.5 1 9.5 4.5 Q 9 14 -7 7 Z"
  />
  <circle class="skin" r={figure.head_radius}/>
  <path
    class="skin nose"
    transform={hinged(@nose.from, @bridge.bearing() - 90.0)}
    d="M 0 -8 L {@bridge.length()} -5.5 a 5.5 5.5 0 0 1 0 11 L 0 8"
  />
  <circle class="cheek" cx="15" cy="14" r="9"/>
  if side == :left {
    <path
      class="hair"
      d="M 24 -30 A 38.5 38.5 0 0 0 -34 18 Q -18 16 -14 -8 Q -4 -14 0 -22 Q 14 -22 24 -30 Z"
    />
  } else {
    <path
      class="hair"
      d="M 28 -27 A 39 39 0 1 0 -20 33 Q -8 22 -13 6 Q -10 -16 6 -22 Q 18 -20 28 -27 Z"
    />
  }
  <Eye mood={mood}/>
  <path class="skin" d="M -1 -6 a 7.5 8.5 0 1 0 0 15"/>
  <g transform="translate(-4 1.5) scale(0.55)"><Pin joint={:neck}/></g>
}

view Eye(mood: Mood) {
  match mood {
    :calm => {
      <ellipse class="dark" cx="21" cy="-11" rx="2.8" ry="4"/>
      <circle fill="white" cx="22" cy="-12.5" r="1.2"/>
    }
    :smitten => <path class="lashes" d="M 14 -12 q 6 7 13 0 M 17 -9 l -2 4 M 22 -8 v 4"/>
    :startled => {
      <circle class="linen" cx="20" cy="-12" r="7.5"/>
      <circle class="dark" cx="22" cy="-12" r="1.6"/>
    }
  }
}

view Headwear(hat: Hat) {
  <g class="hat hat-{hat.name}" transform="translate(0 {brim_level})">
    <rect
      class="felt"
      x={-hat.crown}
      y={-hat.height}
      width={2.0 * hat.crown}
      height={hat.height}
      rx="5"
    />
    <rect class="ribbon" x={-hat.crown} y="-13" width={2.0 * hat.crown} height="11"/>
    <rect class="felt" x={-hat.brim - 4.0} y="-4" width={2.0 * hat.brim + 8.0} height="8" rx="4"/>
    if hat is :pillbox | :cartwheel {
      <path class="linen" d="M -14 -10 Q -24 -52 -62 -44 Q -50 -18 -14 -10 Q -34 -34 -52 -39"/>
      <circle class="straw" cx="-14" cy="-10" r="5"/>
    }
  </g>
}

view Bouquet() {
  <path class="leaf" d="M 44 0 q 2 -22 20 -24 q 2 14 -20 24 q 2 22 20 24 q 2 -14 -20 -24"/>
  <path class="linen" d="M -14 0 L 64 -14 V 14 Z"/>
  for number in 0..6 {
    middle = figure.blooms + polar(if number < 5 { 14.0 } else { 0.0 }, F64(number) * 72.0)
    <circle
      class={if number % 2 == 0 { "petals" } else { "lips" }}
      cx={middle.x}
      cy={middle.y}
      r="10"
    />
    <circle class="straw" cx={middle.x} cy={middle.y} r="3"/>
  }
}

view Parasol() {
  <rect class="straw" x="-16" y="-2" width="109" height="4" rx="2"/>
  <path class="petals" d="M 64 -52 C 100 -30 100 30 64 52 {"q 9 -13 0 -26 ".repeat(4)} Z"/>
  <path fill="none" d="M 64 -26 Q 86 -18 91 0 Q 86 18 64 26 M 64 0 H 91"/>
}

// A hat that was knocked off in `pose`. It tumbles backward onto the lid as `progress` nears 1.
pub view FallenHat(doll: Figure, side: Side, pose: Pose, progress: F64) {
  live start = doll.on_torso(pose, head_pin)
  live toss = Point(0.0, -520.0 * progress * (1.0 - progress))
  live place = @start + (Point(-208.0, -brim_level - 4.0) - @start) * progress + @toss
  live spin = (pose.lean - pose.tilt) * (1.0 - progress) - 360.0 * progress

  <g class="puppet fallen" transform="scale({side.facing} 1) {hinged(@place, @spin)}">
    <Headwear hat={doll.hat}/>
  </g>
}

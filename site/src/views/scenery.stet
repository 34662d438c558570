// The painted cloth behind the toy. Each scene colors it for its own time of day.

const stars = [
  (-290, -340), (-215, -290), (-150, -362), (-30, -345), (95, -368), (175, -330), (310, -355),
  (-305, -215), (322, -200),
]

pub view Scenery() {
  <linearGradient id="sky" x2="0" y2="1">
    <stop class="zenith" offset="0"/>
    <stop class="horizon" offset="0.6"/>
  </linearGradient>
  <rect fill="url(#sky)" x="-340" y="-420" width="700" height="660"/>
  for (x, y) in stars key x {
    <path class="star" d="M {x} {y} q 0 6 6 6 q -6 0 -6 6 q 0 -6 -6 -6 q 6 0 6 -6"/>
  }
  <circle class="halo" cy="-235" r="150"/>
  <circle class="halo" cy="-235" r="112"/>
  <path
    class="cloud"
    d="M -325 -262 a 18 18 0 0 1 22 -22 a 27 27 0 0 1 52 -3 a 17 17 0 0 1 24 25 Z"
  />
  <path
    class="cloud"
    d="M 222 -290 a 15 15 0 0 1 18 -19 a 24 24 0 0 1 46 -4 a 17 17 0 0 1 26 23 Z"
  />
  <path class="far-hill" d="M -340 -70 Q -220 -150 -60 -80 T 200 -95 T 360 -90 V 240 H -340 Z"/>
  for (x, y) in [(-298, -62), (-258, -48), (272, -58), (316, -72)] key x {
    <path
      class="near-hill"
      d="M {x} {y} m -2 40 v -40 C {x - 30} {y - 8} {x - 12} {y - 70} {x} {y - 92} C {x + 12} {y - 70} {x + 30} {y - 8} {x + 2} {y} v 40 Z"
    />
  }
  <path class="near-hill" d="M -340 -45 Q -200 -50 -40 -18 Q 160 -20 360 -62 V 240 H -340 Z"/>
  <rect class="tabletop" x="-340" y="188" width="700" height="52"/>
}

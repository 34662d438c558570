// Marks an incident on the stage, and runs a thread from it to the wood that's responsible.
import ../rules/geometry { Point, polar }
import ../rules/incidents { Incident }
import ../wording { noise, tone }
import ./mechanism { place_of }
import ./paths { heart, hinged, xy }

// `age` is the number of frames since it happened.
pub view Spotlight(incident: Incident, age: Int) {
  live wood = place_of(incident.cause)

  <g class="spotlight {tone(incident.what)}">
    if incident.touch() is some(touch) {
      at = touch.gap.at
      thread =
        "M {xy(at)} C {xy(at + Point(0.0, 220.0))} {xy(@wood - Point(0.0, 150.0))} {xy(@wood)}"
      <path class="thread-shadow" d={thread}/>
      <path class="thread" d={thread}/>
      if incident.what is :kiss(_) { <Hearts from={at} age={age}/> } else { <Burst at={at}/> }
      <text transform={hinged(Point(-205.0, -352.0), -8.0)}>{noise(incident.what)}</text>
    } else {
      <text transform={hinged(Point(@wood.x, -4.0), -5.0)}>{noise(incident.what)}</text>
    }
    <circle class="culprit" cx={@wood.x.to_fixed(1)} cy={@wood.y.to_fixed(1)} r="5.5"/>
  </g>
}

view Burst(at: Point) {
  for degrees in 20..380 by 45 {
    <path class="ray" d="M {xy(at + polar(11.0, F64(degrees)))} l {xy(polar(11.0, F64(degrees)))}"/>
  }
}

view Hearts(from: Point, age: Int) {
  for number in 0..7 {
    degrees = F64(number - 3) * 24.0
    distance = 55.0 + F64(age) * (1.5 + F64(number % 2) * 0.9)
    <path
      class="heart"
      d={heart}
      transform={hinged(from + polar(distance, degrees), degrees / 3.0)}
    />
  }
}

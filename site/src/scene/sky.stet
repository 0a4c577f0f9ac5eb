// The sky, and the sun's walk across it. The scenery runs on past the picture's edges, so that it
// fills a window of any shape.
import ../rules/sun { Door, Turn, last_turn }
import ./layout { door_mouth, sun_position }

type Light = dawn | morning | noon | evening | dusk

table light(turn: Turn) -> Light {
  0       => :dawn
  1..=3   => :morning
  4..=9   => :noon
  10..=11 => :evening
  else    => :dusk
}

pub view Sky(turn: Turn) {
  <g class="sky sky-{light(turn).name}" aria-hidden="true">
    <linearGradient id="sky" gradientUnits="userSpaceOnUse" x1="0" y1="0" x2="0" y2="440">
      <stop class="zenith" offset="0"/>
      <stop class="horizon" offset="1"/>
    </linearGradient>
    <rect x="-1500" y="-1000" width="3900" height="1470" fill="url(#sky)"/>
    <Cloud x={20.0} y={84.0} scale={1.0}/>
    <Cloud x={760.0} y={62.0} scale={0.8}/>
    <Cloud x={950.0} y={190.0} scale={1.2}/>
    <Cloud x={-230.0} y={200.0} scale={1.1}/>
    <path
      class="hills"
      d="M-1500 470 Q-900 330 -400 420 Q-150 330 120 410 T700 400 Q950 330 1250 420 T2400 400 V470Z"
    />
    for hour in 1..=last_turn { <Hour hour={hour} is_past={hour <= turn}/> }
    for door in Door.all if door.is_sunlit(turn) { <Sunbeam key={turn} door={door} turn={turn}/> }
    <Sun turn={turn}/>
  </g>
}

view Cloud(x: F64, y: F64, scale: F64) {
  <path
    class="cloud"
    transform="translate({x} {y}) scale({scale})"
    d="M0 0 a16 16 0 0 1 14 -25 a27 27 0 0 1 50 -8 a20 20 0 0 1 31 12 a11 11 0 0 1 5 21Z"
  />
}

view Hour(hour: Int, is_past: Bool) {
  place = sun_position(hour)

  <g class="hour" class.past={is_past} transform="translate({place.x} {place.y})">
    <circle r="14"/>
    <text>{hour}</text>
  </g>
}

view Sunbeam(door: Door, turn: Turn) {
  (sun, mouth) = (sun_position(turn), door_mouth(door))

  <path class="sunbeam" data-door={door.name} d="M{sun.x} {sun.y} L{mouth.x} {mouth.y}"/>
}

view Sun(turn: Turn) {
  place = sun_position(turn)

  <g class="sun" style.translate="{place.x}px {place.y}px">
    <circle class="halo" r="48"/>
    <circle class="rays" r="37" pathLength="24"/>
    <circle class="disc" r="27"/>
    if turn > 0 { <text>{turn}</text> }
  </g>
}

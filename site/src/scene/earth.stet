// The mound, the soil under it and the spring under that. Nothing here changes during a game.
import random
import ./creatures { Ant }
import ./layout { water_level }

const skyline = "M-1500 452 H-40 C50 452 80 325 166 252 C250 180 340 124 450 124 "
  + "C560 124 650 180 734 252 C820 325 850 452 940 452 H2400"

const grit = scatter(seed: 1, count: 1500, longest: 3)
const pebbles = scatter(seed: 2, count: 170, longest: 12)
const grass = grow_grass()

// A path of short strokes, whose round ends make them look like stones.
fn scatter(seed: Int, count: Int, longest: Int) -> Text {
  var dice = random.new(seed), path = ""
  for _ in 0..count {
    path.add("M{dice.below(1900) - 500} {dice.below(640) + 110}")
    path.add("l{dice.below(longest)} {dice.below(5) - 2}")
  }

  path
}

// A path of blades on each side of the mound.
fn grow_grass() -> Text {
  var dice = random.new(3), path = ""
  for x in -600..1500 by 9 {
    if 14 < x < 880 { continue }
    (tall, lean) = (35 + dice.below(70), dice.below(50) - 25)
    path.add("M{x} 456q0 {-tall / 2} {lean} {-tall}q{8 - lean} {tall / 2} {8 - lean} {tall}z")
  }

  path
}

pub view Earth() {
  <g aria-hidden="true">
    <linearGradient id="soil" gradientUnits="userSpaceOnUse" x1="0" y1="120" x2="0" y2="760">
      <stop offset="0" stop-color="#a5723f"/>
      <stop offset="0.5" stop-color="#74492a"/>
      <stop offset="1" stop-color="#432b1f"/>
    </linearGradient>
    <clipPath id="underground"><path d="{skyline} V800 H-1500Z"/></clipPath>
    <path class="grass" d={grass}/>
    <path d="{skyline} V800 H-1500Z" fill="url(#soil)"/>
    <g clip-path="url(#underground)">
      for depth in [320, 490, 650] {
        <path class="stratum" d="M-1500 {depth} q325 -40 650 0 t650 0 t650 0 t650 0 t650 0 t650 0"/>
      }
      <path class="grit" d={grit}/>
      <path class="pebbles" d={pebbles}/>
    </g>
    <path class="crust" d={skyline}/>
    for place in 0..9 { <Forager place={place}/> }
  </g>
}

view Forager(place: Int) {
  <g class="forager" style.animation-delay="{-17 * place}s">
    <g transform="translate(0 -11) scale(0.36)"><Ant/></g>
  </g>
}

pub view Water() {
  <path class="water" d="M-1500 {water_level} q30 -9 60 0 {"t60 0 ".repeat(64)} V1800 H-1500Z"/>
}

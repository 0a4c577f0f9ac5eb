// The chambers and their thermometers, each drawn around its own center.
import ../rules/heat { Heat }
import ../rules/larva { climate }

pub const outline =
  "M-70 8 C-72 -28 -42 -47 -2 -47 C42 -48 71 -26 70 8 " + "C69 36 42 45 0 44 C-40 46 -69 37 -70 8Z"

pub view Cave(name: Str, heat: Heat, is_empty: Bool) {
  <g class="climate-{climate(heat).name}">
    <path class="glow" d={outline}/>
    <path class="cave" d={outline}/>
    <text class="name" class.vacant={is_empty}>{name}</text>
  </g>
}

// The temperature now, and beside it the forecast for the next turn if that's different.
pub view Thermometer(now: Heat, next: Heat, ...g) {
  <g class="thermometer" ...>
    if next == now {
      <rect class="climate-{climate(now).name}" x="-26" y="-13" width="52" height="26" rx="13"/>
      <text x="2">"{now}°"</text>
    } else {
      <rect class="climate-{climate(next).name}" x="-49" y="-13" width="98" height="26" rx="13"/>
      <path
        class="climate-{climate(now).name}"
        d="M-36 -13 H-5 L5 0 L-5 13 H-36 a13 13 0 0 1 0 -26Z"
      />
      <text x="-22">"{now}°"</text>
      <text x="27">"{next}°"</text>
    }
  </g>
}

// The tunnels, with the plugs that block them and the heat that's about to cross them.
import ./layout { Course }

pub view Bore(course: Course) { <path class="bore" d={course.path()}/> }

pub view Wall(course: Course) { <path class="wall" d={course.path()}/> }

// `units` is negative for heat that runs from the course's end to its start.
pub view Flow(course: Course, units: Int) {
  if units == 0 { return }

  middle = course.middle()

  <g class="heat-flow" class.backward={units < 0}>
    <path class="embers" d={course.path()} stroke-width={3 + units.abs()}/>
    <g transform="translate({middle.x} {middle.y})">
      <path
        class="arrow"
        transform="rotate({course.degrees() + (if units < 0 { 180.0 } else { 0.0 })})"
        d="M-15 -11 H6 L18 0 L6 11 H-15 L-10 0Z"
      />
      <text>{units.abs()}</text>
    </g>
  </g>
}

pub view Plug() {
  <g>
    <path class="clod" d="M-22 -6 L-13 -19 L4 -22 L19 -13 L23 4 L13 19 L-5 22 L-20 12Z"/>
    <path class="crumbs" d="M-10 -7 l3 -2 M7 -10 l2 1 M11 5 l-1 3 M-6 10 l-3 -1 M0 0 h1"/>
  </g>
}

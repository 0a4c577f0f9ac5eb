// The tunnels, with the plugs that block them and the heat that's about to cross them.
import ./layout { Course }

pub view Bore(course: Course) { <path class="bore" d={course.path()}/> }

pub view Wall(course: Course) { <path class="wall" d={course.path()}/> }

// `units` is negative for heat that runs from the course's end to its start.
pub view Flow(course: Course, units: Int) {
  if units == 0 { return }

  middle = course.middle()

  <g class="heat-flow" class.backward={units < 0} data-units={units}>
    <path class="embers" d={course.path()} stroke-width={3 + units.abs()}/>
    <g transform="translate({middle.x} {middle.y})">
      <path
        class="arrow"
        transform="rotate({course.degrees() + (if units < 0 { 180.0 } else { 0.0 })})"
        d="M-15 -11 H6 L18 0 L6 11 H-15 L-10 0Z"
      />
      <text>{units.abs()}</text>
    </g>
  </g>
}

pub view Plug() {
  <path class="clod" d="M-23 -3 L-18 -17 L-4 -23 L4 -12 L-2 4 L-16 7Z"/>
  <path class="clod shaded" d="M-21 9 L-9 0 L10 3 L17 17 L3 23 L-13 21Z"/>
  <path class="clod lit" d="M-3 -12 L9 -21 L21 -13 L24 3 L15 12 L0 6Z"/>
}

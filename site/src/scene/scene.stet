// The cutaway picture of the mound.
import ../brood
import ../point { Point }
import ../puzzles/mounds { Mound }
import ../rules/nest { Move, Nest }
import ../rules/sun { Door, spring_heat }
import ../session
import ../spots { ends_of }
import ./chambers { Cave, Thermometer }
import ./creatures { Ant, Creature, Sparks }
import ./earth { Earth, Water }
import ./layout { center_of, course, door_mouth }
import ./nurse
import ./sky { Sky }
import ./targets { Targets }
import ./tunnels { Bore, Flow, Plug, Wall }

pub view Scene() {
  (mound, now, next) = (session.puzzle.mound, session.now, session.next)

  <svg
    class="scene"
    viewBox="0 0 {layout.width} {layout.height}"
    role="group"
    aria-label="The nest"
    class.dragging={targets.is_dragging}
    on.pointerup={targets.release(none)}
    on.pointerleave={targets.release(none)}
  >
    <Sky turn={now.turn}/>
    <Earth/>
    <g aria-hidden="true">
      <Tunnels mound={mound} now={now} next={next}/>
      <Outdoors now={now} next={next}/>
      for index, chamber in mound.chambers key index {
        <At class="chamber" point={chamber.center}>
          <Cave
            name={chamber.name}
            heat={now.heat[index]}
            is_empty={now.occupant(index) is none and next.occupant(index) is none}
          />
          <Thermometer now={now.heat[index]} next={next.heat[index]} transform="translate(0 -49)"/>
        </At>
      }
      for index, larva in now.brood key index {
        <Resident index={index} point={mound.chambers[larva.chamber].center} now={now} next={next}/>
      }
      <Ghost/>
      <Nurse/>
    </g>
    <Targets/>
  </svg>
}

view At(point: Point, children: view(), ...g) {
  <g transform="translate({point.x} {point.y})" ...>children()</g>
}

view Tunnels(mound: Mound, now: Nest, next: Nest) {
  for index in 0..mound.tunnels.size { <Wall course={course(mound, index)}/> }
  for index in 0..mound.tunnels.size { <Bore course={course(mound, index)}/> }
  for index, tunnel in next.tunnels key index {
    way = course(mound, index)
    if not now.is_over() {
      <Flow course={way} units={tunnel.flow(now.heat, next.turn)}/>
    }
    is_on_its_way = nurse.errand is :shift(_, to) and to == index
    if now.tunnels[index].is_plugged and not is_on_its_way {
      <At class="plug" point={way.middle()}><Plug/></At>
    }
  }
}

view Outdoors(now: Nest, next: Nest) {
  for door in Door.all {
    <At class="door" point={door_mouth(door).toward(Point(450, 480), -0.085)}>
      <Thermometer now={door.heat(now.turn)} next={door.heat(next.turn)} transform="scale(0.88)"/>
    </At>
  }
  <Water/>
  <text class="spring" x="450" y={layout.water_level + 21.0}>"Cold spring, {spring_heat}°"</text>
}

// A faint copy of what the coming turn would move, in the spot where it would go.
view Ghost() {
  (_, spot) = ends_of(session.now, session.coming_move) else return

  <At class="preview" point={center_of(session.puzzle.mound, spot)}>
    <Load move={session.coming_move}/>
  </At>
}

view Nurse() {
  if nurse.errand == :wait { return }
  <At class="nurse" point={nurse.position}>
    <g transform="scale({if nurse.faces_left { -1 } else { 1 }} 1)">
      <Ant/>
      <g transform="translate(-6 -25) scale(0.85)"><Load move={nurse.errand}/></g>
    </g>
  </At>
}

// The larva or the plug that a move takes from one spot to another.
view Load(move: Move) {
  match move {
    :carry(larva, _) => <g style.--larva={brood.color(larva)}>
      <Creature larva={session.now.brood[larva]}/>
    </g>
    :shift(_, _) => <Plug/>
    :wait => {}
  }
}

view Resident(index: Size, point: Point, now: Nest, next: Nest) {
  larva = now.brood[index]
  is_on_its_way = nurse.errand is :carry(carried, _) and carried == index

  <At
    class="resident"
    point={point}
    style.--larva={brood.color(index)}
    style.--phase="{-index * 700}ms"
  >
    if session.day.is_won() { <Sparks/> }
    if not is_on_its_way { <Creature larva={larva}/> }
    <g class="tag">
      <rect x="-52" y="-12" width="104" height="24" rx="12"/>
      <text>
        {brood.name(index)}
        if not larva.has_hatched() { <tspan class="size">" {larva.growth}"</tspan> }
        if not larva.has_hatched() and not now.is_over() {
          <tspan class="gain climate-{next.climate_of(index).name}">
            " +{next.brood[index].growth - larva.growth}"
          </tspan>
        }
      </text>
    </g>
  </At>
}

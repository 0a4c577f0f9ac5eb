// The layer over the picture that takes the player's clicks and keys.
import ../session
import ../spots { Spot, can_lift }
import ../words
import ./chambers { outline }
import ./layout { center_of }

pub view Targets() {
  for index in 0..session.now.heat.size { <Target spot={:chamber(index)}/> }
  for index in 0..session.now.tunnels.size { <Target spot={:tunnel(index)}/> }
}

view Target(spot: Spot) {
  center = center_of(session.puzzle.mound, spot)
  is_useful = can_lift(session.now, spot) or session.can_drop(spot)

  <g
    class="target"
    class.useful={is_useful}
    class.open={session.can_drop(spot)}
    class.aimed={session.aim == spot}
    transform="translate({center.x} {center.y})"
    role="button"
    tabindex={if is_useful { 0 } else { -1 }}
    aria-label={words.spot_name(session.puzzle.mound, session.now, spot)}
    aria-description={
      if spot is :chamber(index) {
        "{session.now.heat[index]}°, next {session.next.heat[index]}°"
      }
    }
    aria-pressed={session.held == spot}
    on.click={session.choose(spot)}
    on.keydown.enter.prevent={if not event.repeat { session.choose(spot) }}
    on.keydown.space.prevent={if not event.repeat { session.choose(spot) }}
    on.keyup={if event.key == "Tab" { session.aim_at(spot) }}
    on.pointerenter={if can_hover(event) { session.aim_at(spot) }}
    on.pointerleave={if can_hover(event) { session.aim_away(spot) }}
  >
    match spot {
      :chamber(_) => <path class="ring" d={outline} transform="translate(0 -3) scale(1.2 1.42)"/>
      :tunnel(_) => {
        <circle r="40"/>
        <circle class="ring" r="28"/>
      }
    }
  </g>
}

fn can_hover(pointer: PointerEvent) -> Bool { not pointer.touch and not pointer.pen }

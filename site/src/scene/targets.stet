// The layer over the picture that takes the player's clicks and keys.
import ../changes
import ../session
import ../spots { Spot, can_lift }
import ../words
import ./chambers { outline }
import ./layout { center_of }

// A press of the mouse becomes a drag when the pointer leaves the spot that was pressed.
type Gesture = idle | pressing(Spot) | dragging

var gesture = Gesture.idle

pub live is_dragging = @gesture == :dragging

fn press(spot: Spot, pointer: PointerEvent) {
  @gesture = if can_hover(pointer) and pointer.button == 0 { :pressing(spot) } else { :idle }
}

fn choose(spot: Spot) {
  if session.choose(spot) == :confirmed { changes.request(:play_turn) }
}

fn leave(spot: Spot) {
  // The question takes the pointer off its spot, but the forecast should still be the chosen
  // move's.
  if not changes.is_asking { session.aim_away(spot) }
  if @gesture == :pressing(spot) and can_lift(session.now, spot) {
    session.lift(spot)
    @gesture = :dragging
  }
}

// A drag that ends anywhere but on a marked spot puts its load back.
pub fn release(spot: Spot?) {
  if @is_dragging {
    if spot is not none and session.aim == spot {
      changes.request(:play_turn)
    } else {
      session.put_down()
    }
  }

  @gesture = :idle
}

pub view Targets() {
  for index in 0..session.now.heat.size { <Target spot={:chamber(index)}/> }
  for index in 0..session.now.tunnels.size { <Target spot={:tunnel(index)}/> }
}

view Target(spot: Spot) {
  center = center_of(session.puzzle.mound, spot)
  is_useful = can_lift(session.now, spot) or session.can_drop(spot)

  <g
    class="target"
    class.useful={is_useful}
    class.open={session.can_drop(spot)}
    class.aimed={session.aim == spot}
    transform="translate({center.x} {center.y})"
    role="button"
    tabindex={if is_useful { 0 } else { -1 }}
    aria-label={words.spot_name(session.puzzle.mound, session.now, spot)}
    aria-description={
      if spot is :chamber(index) {
        "{session.now.heat[index]}°, next {session.next.heat[index]}°"
      }
    }
    aria-pressed={session.held == spot}
    on.click={choose(spot)}
    on.keydown.enter.prevent={if not event.repeat { choose(spot) }}
    on.keydown.space.prevent={if not event.repeat { choose(spot) }}
    on.keydown={if event.key == "Tab" { session.tab_away(spot) }}
    on.keyup={if event.key == "Tab" { session.aim_at(spot) }}
    on.pointerenter={if can_hover(event) { session.aim_at(spot) }}
    on.pointerleave={if can_hover(event) { leave(spot) }}
    on.pointerdown={press(spot, event)}
    on.pointerup={release(spot)}
  >
    match spot {
      :chamber(_) => <path class="ring" d={outline} transform="translate(0 -3) scale(1.2 1.42)"/>
      :tunnel(_) => {
        <circle r="40"/>
        <circle class="ring" r="28"/>
      }
    }
  </g>
}

fn can_hover(pointer: PointerEvent) -> Bool { not pointer.touch and not pointer.pen }

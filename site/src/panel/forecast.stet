// Each larva's day as a row of turns: those that it has had, and then those that are forecast.
import icons { Icon }
import ../brood
import ../changes
import ../rules/day { Day }
import ../rules/larva { Climate, maturity }
import ../rules/sun { Door, last_turn }
import ../session
import ../words

pub view Forecast() {
  day = session.forecast

  <section class="forecast" class.together={day.is_won()} aria-label="Forecast">
    <h3>
      {words.premise(
        session.puzzle.mound,
        session.forecast_plan,
        session.day.coming_turn(),
        session.aim is not none,
      )}
    </h3>
    <p class="verdict" aria-live="polite">{words.verdict(day)}</p>
    <Sunshine/>
    <div class="lane ruler" role="group" aria-label="Go to a turn">
      <span class="who">"Go to turn"</span>
      for turn in 1..=last_turn {
        <TurnButton turn={turn}/>
      }
    </div>
    <ul>
      for larva in 0..session.now.brood.size { <Lane day={day} larva={larva}/> }
    </ul>
  </section>
}

// A bar for each door, over the turns on which it's sunlit.
view Sunshine() {
  <div class="lane sunshine">
    <span class="who">"Sun on"</span>
    for door in Door.all {
      <span
        class="sunlit sunlit-{door.name}"
        role="img"
        aria-label="the {door.name} door on turns {door.first_sunny}–{door.last_sunny}"
        style.grid-column="{door.first_sunny + 1} / {door.last_sunny + 2}"
      >
        "{door.name} door"
      </span>
    }
  </div>
}

view TurnButton(turn: Size) {
  is_coming = turn == session.day.coming_turn()

  <button
    class="plain"
    class.coming={is_coming}
    aria-label="Go to turn {turn}"
    aria-current={if is_coming { "step" }}
    disabled={turn > session.furthest_turn}
    on.click={changes.request(:go_to(turn))}
  >
    {turn}
  </button>
}

view Lane(day: Day, larva: Size) {
  hatch_turn = day.hatch_turn(larva)

  <li class="lane" style.--larva={brood.color(larva)}>
    <span class="who">
      <b>{brood.name(larva)}</b>
      <small>" {min(session.now.brood[larva].growth, maturity)}/{maturity}"</small>
    </span>
    for turn in 1..=(hatch_turn else last_turn) {
      if turn == hatch_turn {
        <span class="hatch" role="img" aria-label="hatches on turn {turn}">
          <Icon name={icons.bug}/>
        </span>
      } else {
        <span
          class="step climate-{day.nests[turn].climate_of(larva).name}"
          class.done={turn <= session.day.turn()}
          aria-hidden="true"
        >
          {day.gain(larva, turn)}
        </span>
      }
    }
  </li>
}

pub view Legend() {
  <ul class="legend" aria-label="Growth in a turn">
    for climate in Climate.all {
      <li class="climate-{climate.name}"><b>"+{climate.pace}"</b>" {climate.range}"</li>
    }
  </ul>
}

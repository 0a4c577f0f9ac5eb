import widgets/dialog
import widgets/shortcuts
import ../commands
import ../rules/heat { gap_per_unit }
import ../rules/larva { maturity }
import ../rules/sun { Door, last_turn, shaded_heat, sunlit_heat }
import ./forecast { Legend }

const sunny_hours =
  Door.all.map(door => "the {door.name} door on turns {door.first_sunny}–{door.last_sunny}")

pub view Help(on.close) {
  <dialog.Dialog class="help" aria-label="How to play" on.close={on.close()}>
    <h2 tabindex="-1" autofocus>"How to play"</h2>
    <p>
      "A larva hatches when it has grown to {maturity}. Make the whole brood hatch on the same turn, "
      "before the sun sets after turn {last_turn}."
    </p>
    <ol>
      <li>
        <b>"You move. "</b>
        "Carry one larva through open tunnels to an empty chamber, shift one plug to any open "
        "tunnel, or wait."
      </li>
      <li>
        <b>"The sun advances. "</b>
        "It shines on {sunny_hours.join(", ")}. "
        "It's {sunlit_heat}° outside a sunlit door, and {shaded_heat}° in the shade."
      </li>
      <li>
        <b>"Heat seeps. "</b>
        "Along each open tunnel, 1° flows to the cooler end for every full {gap_per_unit}° between "
        "the two. The arrows show what will flow next."
      </li>
      <li><b>"Larvae grow, "</b>"each by its chamber's new temperature."</li>
    </ol>
    <Legend/>
    <p>
      "Pick something up and point at a marked spot to see its forecast, then click to move. On a "
      "touch screen, tap once to look and again to move. Waiting and undoing are free, and a win "
      "within par earns three stars."
    </p>
    <p>
      <b>"Plan the whole day. "</b>
      "Your moves make a plan, which the forecast and the play buttons follow. Choose a turn's "
      "number in the forecast to go back or forward to it, keeping every move. A new move replaces "
      "only that turn's. Undo forgets the move that it takes back, and Restart clears the plan."
    </p>
    <p>
      <b>"Adjust it. "</b>
      "The moves to come are listed under the forecast. Earlier and Later swap a move's turn with "
      "the one beside it, and Remove forgets it. A move that the rules would refuse is marked as "
      "blocked. Its turn passes as a wait, and it works again if you clear its way. Stars come when "
      "the day is played to its end, and count only the moves that were made."
    </p>
    <p>
      <b>"Hints ignore the plan. "</b>
      "Playing one, or letting the day run on it, drops your moves to come. Escape, or any other "
      "choice, dismisses it and keeps them. A hint to undo never goes back past a turn from which "
      "two more moves would win."
    </p>
    <p>
      <b>"Send it to a friend. "</b>
      "Copy link copies this nest's address with your whole plan. It opens at dawn, with all of your "
      "moves to come. If you open a link where you have other moves of your own, you're asked before "
      "it replaces them."
    </p>
    <shortcuts.Sheet commands={commands.all} class="wide-only"/>
    <footer><button class="primary" on.click={on.close()}>"Back to the nest"</button></footer>
  </dialog.Dialog>
}

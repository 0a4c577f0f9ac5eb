// The prompt, and the buttons that move the day forward and back.
import icons { Icon }
import ../changes
import ../remark
import ../session
import ../words
import ./sharing { CopyLink }

pub view Controls() {
  is_settled = session.aim is none and (session.forecast.is_won() or session.now.any_hatched())

  <div class="controls">
    <p role="status" class.remark={remark.text is not none}>
      {remark.text else words.prompt(session.now, session.held, session.forecast)}
    </p>
    <div class="buttons">
      <button class="play" class.primary={not is_settled} on.click={changes.request(:play_turn)}>
        <Icon name={icons.sun}/>{words.move_name(session.puzzle.mound, session.coming_move)}
      </button>
      if session.aim is none or session.is_on_hint {
        <button
          class="run"
          class.primary={is_settled}
          on.click={if session.is_running { session.put_down() } else { changes.request(:run_day) }}
        >
          if session.is_running {
            <Icon name={icons.pause}/>"Pause"
          } else {
            <Icon name={icons.fast_forward}/>"Let the day run"
          }
        </button>
      }
    </div>
    <div class="buttons minor">
      <button disabled={session.day.turn() == 0} on.click={changes.request(:undo)}>
        <Icon name={icons.undo_2}/>"Undo"
      </button>
      <button
        disabled={session.day.turn() == 0 and not session.has_moves_to_come}
        on.click={changes.request(:restart)}
      >
        <Icon name={icons.sunrise}/>"Restart"
      </button>
      <button on.click={session.hint()}><Icon name={icons.lightbulb}/>"Hint"</button>
      <CopyLink/>
    </div>
  </div>
}

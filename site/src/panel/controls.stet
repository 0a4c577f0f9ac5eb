// The prompt, and the buttons that move the day forward and back.
import icons { Icon }
import ../session
import ../words

pub view Controls() {
  <div class="controls">
    <p role="status" class.remark={session.remark is not none}>
      {session.remark else words.prompt(session.now, session.held)}
    </p>
    <div class="buttons">
      <button class="primary" disabled={session.now.is_over()} on.click={session.play_turn()}>
        <Icon name={icons.sun}/>{words.move_name(session.puzzle.mound, session.planned)}
      </button>
    </div>
    <div class="buttons">
      <button disabled={session.day.turn() == 0} on.click={session.undo()}>
        <Icon name={icons.undo_2}/>"Undo"
      </button>
      <button disabled={session.day.turn() == 0} on.click={session.rewind(0)}>
        <Icon name={icons.sunrise}/>"Restart"
      </button>
    </div>
  </div>
}

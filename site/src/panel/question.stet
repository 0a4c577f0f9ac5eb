// What's asked before a link's plan replaces the player's own game.
import widgets/dialog
import ../changes
import ./moves { follow_edit }

// This isn't `dialog.confirm`, since Escape and "Keep my game" are different answers.
pub view Question() {
  // The focus mustn't go back to a button such as Restart, where a held key would undo the answer.
  fn decline() {
    changes.keep_own_game()
    Window.focus("nest-title")
  }

  fn agree() {
    if changes.replace_own_game() is some(:edit_plan(turn, kind)) { follow_edit(turn, kind) }
  }

  if not changes.is_asking { return }
  <dialog.AlertDialog
    aria-labelledby="question"
    aria-describedby="stakes"
    on.close={changes.close_question()}
  >
    <h2 id="question">"Replace your own game in this nest?"</h2>
    <p id="stakes">"This plan came from a link, and going on with it would lose your own moves."</p>
    <footer>
      <button autofocus on.click={decline()}>"Keep my game"</button>
      <button class="danger" on.click={agree()}>"Replace it"</button>
    </footer>
  </dialog.AlertDialog>
}

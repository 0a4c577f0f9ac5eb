// The keyboard's shortcuts.
import widgets/shortcuts { Command }
import ./changes
import ./session

pub type Shortcut = play | undo | hint | put_down

pub const all: List<Command<Shortcut>> = [
  Command { id: :play, label: "Play the turn that's forecast", keys: "n" },
  Command { id: :undo, label: "Undo", keys: "u" },
  Command { id: :hint, label: "Hint", keys: "h" },
  Command {
    id: :put_down,
    label: "Put back what you picked up, or dismiss a hint",
    keys: "escape",
  },
]

pub fn run(shortcut: Shortcut) {
  match shortcut {
    :play => changes.request(:play_turn)
    :undo => changes.request(:undo)
    :hint => session.hint()
    :put_down => session.put_down()
  }
}

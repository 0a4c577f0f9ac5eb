// Every change that the player asks for comes through here, so that a link's plan never replaces
// their own game without their agreeing.
import router
import ./address
import ./game { Game }
import ./progress
import ./session { Change }

// Where the open game came from, until its first change makes it the player's own. A bad link opens
// their own game, but leaves its plan on the address.
pub type Origin = own | link | bad_link

// A change that's waiting for the player's answer, and the game as it was when they chose it. A
// drag that ends behind the question still empties the hand.
data Question { change: Change, game: Game }

var origin = Origin.own
var question: Question? = none

pub live is_asking = @question is not none

pub fn open(take game: Game, from: Origin) {
  session.open(game)
  @origin = from
  @question = none
}

pub fn request(change: Change) {
  // The keys work even where their buttons are disabled or gone.
  if change == :undo and session.day.turn() == 0 { return }
  if change == :play_turn and session.now.is_over() { return }

  if @origin != :link { return make(change) }

  // A link's game is still at dawn, so choosing turn 1 is only looking at it.
  if change == :go_to(1) { return session.put_down() }
  if progress.would_cost_moves(session.game) {
    @question = Question { change, game: session.game }
  } else {
    make(change)
  }
}

// Makes the change that was asked about, and returns it.
pub fn replace_own_game() -> Change? {
  asked = try @question.take()
  session.open(asked.game)
  make(asked.change)
  asked.change
}

pub fn keep_own_game() { router.push(address.of_nest(session.id)) }

pub fn close_question() {
  @question = none
  session.put_down()
}

// Once the game has changed, a reload has to bring it back, and not the link that it began with.
fn make(change: Change) {
  session.make(change)
  if @origin != :own { address.make_plain(session.id) }
  @origin = :own
}

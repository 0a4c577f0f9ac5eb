// The game that's being played, and what the page does around each change to it.
import ./game { Game, Response }
import ./progress
import ./puzzles/catalog
import ./remark
import ./rules/nest { Refusal }
import ./rules/plan { Edit }
import ./saved_game { SavedGame }
import ./scene/nurse
import ./sound
import ./spots { Spot }
import ./words

pub var game = Game(catalog.first, SavedGame {})

pub live id = @game.id
pub live puzzle = @game.puzzle
pub live day = @game.day
pub live now = @day.now()
pub live plan = @game.plan
pub live has_moves_to_come = @plan.has_moves_after(@day.turn())
pub live held = @game.held()
pub live aim = @game.aim()
live has_hint = @game.hinted_move() is not none
pub live is_on_hint = @game.is_on_hint()
pub live coming_move = @game.coming_move()
pub live forecast_plan = @game.forecast_plan()
pub live forecast = @game.forecast()
pub live furthest_turn = @game.furthest_turn()
pub live is_running = run_day.running

// The nest after the coming turn. Once the day is over, it's the same as `now`.
pub live next = @forecast.nests.get(@day.coming_turn()) else @now

// A day that's running by itself only ever follows the plan.
tested claim if run_day.running { @held is none }

// A browser has no lock on its storage, so another tab can save over a win. This puts it back.
task defend_win {
  run while @day.is_won()
  restart on @id, progress.best(@id)

  progress.record_win(@game)
}

// Puts another game in this one's place, and saves nothing.
pub fn open(take other: Game) {
  step_in()
  nurse.dismiss()
  @game = other
}

pub fn pause() { run_day.stop() }

// The player has done something, so the day stops running and the last remark is out of date.
fn step_in() {
  pause()
  remark.clear()
}

// The hand and hints, which change nothing that's saved

pub fn can_drop(spot: Spot) -> Bool { @game.can_drop(spot) }

pub fn aim_at(spot: Spot) { @game.aim_at(spot) }

pub fn aim_away(spot: Spot) { @game.aim_away(spot) }

// Tabbing off a spot brings a hint's forecast back, as pointing away does. Without a hint the move
// stays aimed, so that Tab can go on to the button that makes it.
pub fn tab_away(spot: Spot) {
  if @has_hint { aim_away(spot) }
}

pub fn choose(spot: Spot) -> Response {
  response = @game.choose(spot)
  match response {
    :confirmed => {}
    :changed_hand => step_in_unless_hinted()
    :refused => remark.say(words.objection(@now, @held, spot))
  }

  response
}

pub fn lift(spot: Spot) {
  @game.lift(spot)
  step_in_unless_hinted()
}

// If a hint has outlasted what the player did, then so must its words.
fn step_in_unless_hinted() {
  if not @has_hint { step_in() }
}

pub fn put_down() {
  step_in()
  @game.put_down()
}

pub fn hint() {
  if @now.is_over() { return }
  step_in()
  advice = @game.hint()
  warning = if @is_on_hint and @has_moves_to_come { " This will replace your plan." } else { "" }
  remark.say(words.hint(@puzzle.mound, @day.turn(), advice) + warning)
}

// Changes to the day and the plan, which are saved

pub type Change = play_turn | run_day | go_to(Size) | undo | restart | edit_plan(Size, Edit)

pub fn blocked(turn: Size) -> Refusal? { @game.blocked(turn) }

pub fn can_edit(turn: Size, kind: Edit) -> Bool { @game.can_edit(turn, kind) }

// The controls ask for a change through changes.request, which is all that calls this.
pub fn make(change: Change) {
  step_in()

  // The nurse mustn't finish an errand from a turn that's no longer the last one played.
  if change is :go_to(_) | :undo | :restart { nurse.dismiss() }
  match change {
    :play_turn => return play_turn()
    :run_day => return run_day()
    :go_to(turn) => @game.go_to(turn)
    :undo => @game.undo()
    :restart => @game.restart()
    :edit_plan(turn, kind) => @game.edit_plan(turn, kind)
  }

  progress.keep_place(@game)
}

fn play_turn() {
  if not @game.play_turn() { return }
  last = @day.turn() - 1
  nurse.send(@puzzle.mound, @day.nests[last], @day.moves[last])
  progress.keep_place(@game)
  if @day.is_won() { progress.record_win(@game) }
  sound.mark_turn(@day)
}

// Plays out the day that's forecast. Picking something up stops it, as do the other controls.
action run_day() {
  skip if running

  while not @now.is_over() {
    play_turn()
    await sleep(550ms)
  }
}

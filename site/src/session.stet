// The game that's being played, and what the page does around each change to it.
import browser
import router
import ./address
import ./game { Game }
import ./progress
import ./puzzles/catalog { PuzzleId }
import ./remark
import ./rules/nest { Refusal }
import ./rules/plan { Edit }
import ./saved_game { SavedGame }
import ./scene/nurse
import ./sound
import ./spots { Spot }
import ./words

var game = Game(catalog.first, SavedGame {})

// The address that this game belongs to.
var followed_url = ""

// Whether the game is a link's, which hasn't yet been allowed to replace the player's own.
var is_linked = false

pub type Change = play_turn | run_day | go_to(Size) | restart | edit_plan(Size, Edit)

// A change that's waiting for the player's answer, and the game as it was when they chose it.
data Question { change: Change, game: Game }

var question: Question? = none

pub live is_asking = @question is not none
pub live id = @game.id
pub live puzzle = @game.puzzle
pub live day = @game.day
pub live now = @day.now()
pub live plan = @game.plan
pub live has_moves_to_come = @plan.has_moves_after(@day.turn())
pub live held = @game.held()
pub live aim = @game.aim()
live has_hint = @game.hinted_move() is not none
pub live is_on_hint = @game.is_on_hint()
pub live coming_move = @game.coming_move()
pub live forecast_plan = @game.forecast_plan()
pub live forecast = @game.forecast()
pub live furthest_turn = @game.furthest_turn()

// The nest after the coming turn. Once the day is over, it's the same as `now`.
pub live next = @forecast.nests.get(@day.turn() + 1) else @now

// A day that's running by itself only ever follows the plan.
tested claim if run_day.running { @held is none }

// The address says which nest is open, so that links and Back both work.
task follow_address {
  restart on router.url

  if router.url != @followed_url { open_address() }
}

// A browser may keep a page that has been left, and bring it back as it was for Back or Forward.
// Its game may be out of date by then.
task follow_history {
  window.on_pagehide(_ => run_day.stop())
  window.on_pageshow(event => if event.persisted { open_address() })
}

// A browser has no lock on its storage, so another tab can save over a win. This puts it back.
task defend_win {
  run while @day.is_won()
  restart on @id, progress.best(@id)

  progress.record_win(@game)
}

fn open_address() {
  progress.catch_up()
  @followed_url = router.url
  code = address.spelled_plan()
  if address.nest() is some(wanted) {
    open(wanted)
    if code is some(linked) { take_up(linked) }
  } else {
    open(progress.last_played() else catalog.first)
    show_plain_address()
    if code is not none { announce(unreadable) }
  }
}

fn open(wanted: PuzzleId) {
  step_in()
  nurse.dismiss()
  @game = progress.saved_game(wanted)
  @is_linked = false
  @question = none
}

fn take_up(code: Str) {
  linked = @game.with_linked_plan(code) else return announce(unreadable)

  // Looking at a link mustn't cost the player a game of their own.
  if @day.turn() == 0 and not @has_moves_to_come { progress.keep_place(linked) }
  @game = linked
  @is_linked = true
  announce("This plan came from a link.")
}

const unreadable = "That link's plan couldn't be read."

fn announce(news: Str) { remark.announce(news, has_prompt: not @now.is_over()) }

// Every change to a link's game begins here. Returns true if it has to wait for an answer.
fn asks_first(change: Change) -> Bool {
  if @is_linked and progress.would_cost_moves(@game) {
    @question = Question { change, game: @game }
    return true
  }

  @is_linked = false
  false
}

// Makes the change that was asked about, and returns it.
pub fn replace_own_game() -> Change? {
  asked = try @question.take()
  @game = asked.game
  @is_linked = false
  match asked.change {
    :play_turn => play_turn()
    :run_day => run_day()
    :go_to(turn) => go_to(turn)
    :restart => restart()
    :edit_plan(turn, kind) => edit_plan(turn, kind)
  }

  asked.change
}

pub fn keep_own_game() { router.push(address.of_nest(@id)) }

pub fn close_question() {
  @question = none
  put_down()
}

// Once the game has changed, a reload has to bring it back, and not the link that it began with.
fn keep_place() {
  if @is_linked { panic("a link's game was changed without asking first") }
  progress.keep_place(@game)
  if address.spelled_plan() is not none { show_plain_address() }
}

fn show_plain_address() {
  router.replace(address.of_nest(@id))
  @followed_url = router.url
}

// The player has done something, so the day stops running and the last remark is out of date.
fn step_in() {
  run_day.stop()
  remark.clear()
}

pub fn can_drop(spot: Spot) -> Bool { @game.can_drop(spot) }

pub fn aim_at(spot: Spot) { @game.aim_at(spot) }

// The question takes the pointer off its spot, but the forecast should still be the chosen move's.
pub fn aim_away(spot: Spot) {
  if not @is_asking { @game.aim_away(spot) }
}

// Tabbing off a spot brings a hint's forecast back, as pointing away does. Without a hint the move
// stays aimed, so that Tab can go on to the button that makes it.
pub fn tab_away(spot: Spot) {
  if @has_hint { aim_away(spot) }
}

pub fn choose(spot: Spot) {
  if @aim == spot and asks_first(:play_turn) { return }
  response = @game.choose(spot)
  if response == :refused {
    remark.say(words.objection(@now, @held, spot))
  } else {
    step_in_unless_hinted()
  }

  if response == :moved { finish_turn() }
}

pub fn lift(spot: Spot) {
  @game.lift(spot)
  step_in_unless_hinted()
}

// If a hint has outlasted what the player did, then so must its words.
fn step_in_unless_hinted() {
  if not @has_hint { step_in() }
}

pub fn put_down() {
  step_in()
  @game.put_down()
}

pub fn play_turn() {
  if asks_first(:play_turn) { return }
  step_in()
  if @game.play_turn() { finish_turn() }
}

fn finish_turn() {
  last = @day.turn() - 1
  nurse.send(@puzzle.mound, @day.nests[last], @day.moves[last])
  keep_place()
  if @day.is_won() { progress.record_win(@game) }
  sound.mark_turn(@day)
}

pub fn go_to(turn: Size) {
  if @is_linked and turn == @day.coming_turn() { return put_down() }
  if asks_first(:go_to(turn)) { return }
  @game.go_to(turn)
  finish_jump()
}

pub fn undo() {
  if @day.turn() == 0 { return }
  @game.undo()
  finish_jump()
}

pub fn restart() {
  if asks_first(:restart) { return }
  @game.restart()
  finish_jump()
}

fn finish_jump() {
  step_in()
  nurse.dismiss()
  keep_place()
}

pub fn blocked(turn: Size) -> Refusal? { @game.blocked(turn) }

pub fn can_edit(turn: Size, kind: Edit) -> Bool { @game.can_edit(turn, kind) }

pub fn edit_plan(turn: Size, kind: Edit) {
  if asks_first(:edit_plan(turn, kind)) { return }
  step_in()
  @game.edit_plan(turn, kind)
  keep_place()
}

// Plays out the day that's forecast. Picking something up stops it, as do the other controls.
pub action run_day() {
  skip if running

  if asks_first(:run_day) { return }
  remark.clear()
  while @game.play_turn() {
    finish_turn()
    await sleep(550ms)
  }
}

pub fn hint() {
  if @now.is_over() { return }
  step_in()
  advice = @game.hint()
  warning = if @is_on_hint and @has_moves_to_come { " This will replace your plan." } else { "" }
  remark.say(words.hint(@puzzle.mound, @day.turn(), advice) + warning)
}

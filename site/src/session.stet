// The game that's being played.
import router
import ./progress
import ./puzzles/advice { Adviser }
import ./puzzles/catalog { PuzzleId }
import ./rules/day { Day, count_moves }
import ./rules/nest { Move }
import ./scene/nurse
import ./sound
import ./spots { Spot, allowed_move, can_lift, ends_of }
import ./words

pub var id = catalog.first
pub var puzzle = catalog.first.puzzle()
pub var day = Day(@puzzle.dawn)
var adviser = Adviser(@puzzle)

// Where the larva or the plug that's in hand came from, and where it's being tried.
pub var held: Spot? = none
pub var aim: Spot? = none

// An answer to the last thing that the player did, which is shown in place of the usual prompt.
pub var remark: Text? = none

pub live now = @day.now()

// The forecast is always of this move, and it's the only one that `play_turn` can make.
pub live planned: Move = allowed_move(@now, @held, @aim) else :wait
pub live forecast = if @now.is_over() { @day } else { @day.forecast(@planned) }

// The nest after the coming turn. Once the day is over, it's the same as `now`.
pub live next = @forecast.nests.get(@day.turn() + 1) else @now

// The address says which nest is open, so that links and Back both work.
task follow_address {
  restart on router.url

  if catalog.parse(router.query("nest") else "") is some(wanted) {
    open(wanted)
  } else {
    router.replace("?nest={(progress.last_played() else catalog.first).slug()}")
  }
}

fn open(wanted: PuzzleId) {
  put_down()
  nurse.dismiss()
  @id = wanted
  @puzzle = wanted.puzzle()
  @adviser = Adviser(@puzzle)
  @day = Day(@puzzle.dawn).followed_by(progress.moves_so_far(wanted)) else Day(@puzzle.dawn)
}

pub fn can_drop(spot: Spot) -> Bool { allowed_move(@now, @held, spot) is not none }

pub fn aim_at(spot: Spot) {
  if can_drop(spot) { @aim = spot }
}

pub fn aim_away(spot: Spot) {
  if @aim == spot { @aim = none }
}

// A move is made only once its forecast is showing. A mouse has aimed at the spot by the time that
// it clicks, while a finger aims with one tap and moves with a second.
pub fn choose(spot: Spot) {
  @remark = none
  if @held == spot {
    put_down()
  } else if can_drop(spot) {
    if @aim == spot { play_turn() } else { @aim = spot }
  } else if can_lift(@now, spot) {
    lift(spot)
  } else {
    @remark = words.objection(@now, @held, spot)
  }
}

pub fn lift(spot: Spot) {
  put_down()
  @held = spot
}

pub fn put_down() {
  run_day.stop()
  empty_hand()
}

fn empty_hand() {
  @held = none
  @aim = none
  @remark = none
}

pub fn play_turn() {
  move = @planned
  put_down()
  advance(move)
}

fn advance(move: Move) {
  if not @day.play(move) { return }
  nurse.send(@puzzle.mound, @day.nests[@day.turn() - 1], move)
  progress.keep_place(@id, @day.moves)
  if @day.is_won() { progress.record_win(@id, count_moves(@day.moves)) }
  sound.mark_turn(@day)
}

pub fn rewind(turn: Size) {
  put_down()
  nurse.dismiss()
  @day.rewind(turn)
  progress.keep_place(@id, @day.moves)
}

pub fn undo() {
  if @day.turn() > 0 { rewind(@day.turn() - 1) }
}

// Waits out the rest of the day. Picking something up stops it, as do the other controls.
pub action run_day() {
  skip if running

  empty_hand()
  while not @now.is_over() {
    advance(:wait)
    await sleep(550ms)
  }
}

// Sets up the next move toward a win, and leaves it for the player to make.
pub fn hint() {
  if @now.is_over() { return }
  put_down()
  advice = @adviser.advise(@day)
  @remark = words.hint(@puzzle.mound, @day.turn(), advice)
  if advice is :play(move, _) and ends_of(@now, move) is some((from, to)) {
    @held = from
    @aim = to
  }
}

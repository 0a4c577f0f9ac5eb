// The game that's being played.
import ./puzzles/campaign { levels }
import ./rules/day { Day }
import ./rules/nest { Move }
import ./spots { Spot, allowed_move, can_lift }
import ./words

pub var puzzle = levels[0]
pub var day = Day(levels[0].dawn)

// Where the larva or the plug that's in hand came from, and where it's being tried.
pub var held: Spot? = none
pub var aim: Spot? = none

// An answer to the last thing that the player did, which is shown in place of the usual prompt.
pub var remark: Text? = none

pub live now = @day.now()

// The forecast is always of this move, and it's the only one that `play_turn` can make.
pub live planned: Move = allowed_move(@now, @held, @aim) else :wait
pub live forecast = if @now.is_over() { @day } else { @day.forecast(@planned) }

// The nest after the coming turn. Once the day is over, it's the same as `now`.
pub live next = @forecast.nests.get(@day.turn() + 1) else @now

pub fn can_drop(spot: Spot) -> Bool { allowed_move(@now, @held, spot) is not none }

pub fn aim_at(spot: Spot) {
  if can_drop(spot) { @aim = spot }
}

pub fn aim_away(spot: Spot) {
  if @aim == spot { @aim = none }
}

// A move is made only once its forecast is showing. A mouse has aimed at the spot by the time that
// it clicks, while a finger aims with one tap and moves with a second.
pub fn choose(spot: Spot) {
  @remark = none
  if @held == spot {
    put_down()
  } else if can_drop(spot) {
    if @aim == spot { play_turn() } else { @aim = spot }
  } else if can_lift(@now, spot) {
    lift(spot)
  } else {
    @remark = words.objection(@now, @held, spot)
  }
}

fn lift(spot: Spot) {
  put_down()
  @held = spot
}

pub fn put_down() {
  run_day.stop()
  empty_hand()
}

fn empty_hand() {
  @held = none
  @aim = none
  @remark = none
}

pub fn play_turn() {
  move = @planned
  put_down()
  _ = @day.play(move)
}

pub fn rewind(turn: Size) {
  put_down()
  @day.rewind(turn)
}

pub fn undo() {
  if @day.turn() > 0 { rewind(@day.turn() - 1) }
}

// Waits out the rest of the day. Anything else that the player does stops it.
pub action run_day() {
  skip if running

  empty_hand()
  while @day.play(:wait) { await sleep(550ms) }
}

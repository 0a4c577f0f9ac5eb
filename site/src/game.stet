// A day that's being played, with whatever the player has picked up. Only the methods here can
// change it, so their claims hold for the mouse, a finger, the keys and the hints alike.
import ./puzzles/advice { Advice, Adviser }
import ./puzzles/catalog { PuzzleId }
import ./puzzles/puzzle { Puzzle }
import ./rules/day { Day, forecast_comes_true, goes_on_with }
import ./rules/nest { Move }
import ./spots { Spot, allowed_move, can_lift, ends_of }

// `held` is where the larva or the plug in hand came from, and `aim` is where it's being tried.
pub type Game {
  pub readonly id: PuzzleId,
  pub readonly puzzle: Puzzle,
  pub readonly day: Day,
  pub readonly held: Spot? = none,
  pub readonly aim: Spot? = none,
  adviser: Adviser,
}
  claim @day.nests[0] == @puzzle.dawn and @adviser.dawn == @puzzle.dawn
  claim if @aim is some(spot) { allowed_move(@day.now(), @held, spot) is not none }
  claim every method { @id == old @id and identical(@puzzle, old @puzzle) }

  // No turn is ever played but the one that was being forecast.
  claim every method except [rewind] {
    identical(@day, old @day) or went_as_forecast(old self, @day)
  }

// Whether `day` is one turn on, by the planned move, with the nest just as the forecast had it.
spec fn went_as_forecast(before: Game, day: Day) -> Bool {
  day.moves == before.day.moves + [before.planned()]
    and before.forecast().nests.get(day.turn()) == day.now()
}

// Takes up a game after these moves, or at dawn if they can't all be played.
pub fn Game.new(id: PuzzleId, moves: [Move]) -> Game {
  claim result.id == id and result.puzzle.dawn == id.puzzle().dawn
  claim result.day.moves == moves or result.day.turn() == 0

  // A game that was really played in this nest is never dropped.
  claim every played: Day {
    if played.nests[0] == id.puzzle().dawn and played.moves == moves { result.day.moves == moves }
  }

  puzzle = id.puzzle()
  day = Day(puzzle.dawn).followed_by(moves) else Day(puzzle.dawn)
  Game { id, adviser: Adviser(puzzle), puzzle, day }
}

pub fn Game.planned(self) -> Move {
  claim if @aim is some(to) {
    @held is some(from) and ends_of(@day.now(), result) == some((from, to))
  } else {
    result == :wait
  }

  allowed_move(@day.now(), @held, @aim) else :wait
}

pub fn Game.forecast(self) -> Day {
  claim terminates
  claim never panics
  claim result.now().is_over()
  claim if @day.now().is_over() { result == @day } else { goes_on_with(@day, @planned(), result) }

  if @day.now().is_over() { @day } else { @day.forecast(@planned()) }
}

pub fn Game.can_drop(self, spot: Spot) -> Bool { allowed_move(@day.now(), @held, spot) is not none }

pub fn Game.lift(edit self, spot: Spot) {
  claim @held == spot and @aim is none

  @aim = none
  @held = spot
}

pub fn Game.put_down(edit self) {
  claim @held is none and @planned() == :wait

  @aim = none
  @held = none
}

pub fn Game.aim_at(edit self, spot: Spot) {
  claim @held == old @held
  claim @aim == (if allowed_move(@day.now(), @held, spot) is none { old @aim } else { some(spot) })

  if @can_drop(spot) { @aim = spot }
}

pub fn Game.aim_away(edit self, spot: Spot) {
  if @aim == spot { @aim = none }
}

// Returns false if the day is over.
pub fn Game.play_turn(edit self) -> Bool {
  claim result == not old @day.now().is_over()
  claim if result { went_as_forecast(old self, @day) } else { identical(@day, old @day) }
  claim @planned() == :wait

  spec before = @day
  move = @planned()
  @put_down()
  if not @day.play(move) { return false }
  proof forecast_comes_true(before, move, @day)
  true
}

pub type Response = moved | changed_hand | refused

// A move is made only once its forecast is showing. A mouse has aimed at the spot by the time that
// it clicks, while a finger aims with one tap and moves with a second.
pub fn Game.choose(edit self, spot: Spot) -> Response {
  claim (result == :moved) == (old @aim == spot)
  claim if result == :moved { went_as_forecast(old self, @day) } else { identical(@day, old @day) }

  if @aim == spot and @play_turn() { return :moved }
  if @held == spot {
    @put_down()
  } else if @can_drop(spot) {
    @aim = spot
  } else if can_lift(@day.now(), spot) {
    @lift(spot)
  } else {
    return :refused
  }

  :changed_hand
}

// With an empty hand, choosing the two ends of any move that's allowed shows its forecast.
pub proof fn every_move_can_be_chosen(game: Game, move: Move, from: Spot, to: Spot) {
  require game.held is none and game.day.now().refusal(move) is none
  require ends_of(game.day.now(), move) == some((from, to))
  claim after_choosing(after_choosing(game, from), to).planned() == move
}

spec fn after_choosing(game: Game, spot: Spot) -> Game {
  var next = game
  _ = next.choose(spot)
  next
}

pub fn Game.rewind(edit self, turn: Size) {
  require turn <= @day.turn()
  claim @day.moves == (old @day.moves)[..turn] and @held is none

  @put_down()
  @day.rewind(turn)
}

// Sets up the next move toward a win, and leaves it for the player to make.
pub fn Game.hint(edit self) -> Advice {
  require not @day.now().is_over()
  claim identical(@day, old @day) and @adviser.knows_a_win_by(result, @day)
  claim @planned() == (if result is :play(move, _) { move } else { :wait })

  @put_down()
  advice = @adviser.advise(@day)
  if advice is :play(move, _) and ends_of(@day.now(), move) is some((from, to)) {
    @lift(from)
    @aim_at(to)
  }

  advice
}

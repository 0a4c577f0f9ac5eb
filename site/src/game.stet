// A day that's being played, with its plan and whatever the player has picked up. Only the methods
// here can change it, so their claims hold for the mouse, a finger, the keys and the hints alike.
import ./hand { Hand }
import ./plan_code
import ./puzzles/advice { Advice, Adviser }
import ./puzzles/catalog { PuzzleId }
import ./puzzles/puzzle { Puzzle }
import ./rules/day { Day, goes_on_with, same_moves_same_day }
import ./rules/nest { Move, Nest, Refusal }
import ./rules/plan { Edit, Plan, plan_comes_true, unless_blocked }
import ./rules/sun { last_turn }
import ./saved_game { SavedGame }
import ./spots { Spot, allowed_move, can_lift, ends_of, move_between }

// `pointed` is where the player is trying what's in hand, unless that's just where a hint puts it.
pub type Game {
  pub readonly id: PuzzleId,
  pub readonly puzzle: Puzzle,
  pub readonly day: Day,
  pub readonly plan: Plan,
  hand: Hand = :empty,
  pointed: Spot? = none,
  adviser: Adviser,
}
  claim @day.nests[0] == @puzzle.dawn and @adviser.dawn == @puzzle.dawn
  claim @plan.leads_to(@day) and @plan.moves.all(move => @puzzle.dawn.knows(move))
  claim if @hand is :hint(move) { @day.now().refusal(move) is none }
  claim if @pointed is some(spot) {
    allowed_move(@day.now(), @hand.held(@day.now()), spot) is not none
      and spot != @hand.hinted_spot(@day.now())
  }
  claim every method { @id == old @id and identical(@puzzle, old @puzzle) }
  claim every method { @adviser.remembers(old @adviser) }

  // Nothing else changes the day or the plan.
  claim every method except [play_turn, go_to, undo, restart, edit_plan] {
    identical(@day, old @day) and @plan == old @plan
  }

// Whether `after` is one turn on, by the coming move, with the nest just as the forecast had it,
// and the rest of that forecast still to come.
spec fn went_as_forecast(before: Game, after: Game) -> Bool {
  after.day.moves == before.day.moves + [before.coming_move()]
    and before.forecast().nests.get(after.day.turn()) == after.day.now()
    and after.plan == before.forecast_plan()
    and after.forecast_plan() == after.plan
    and after.forecast() == before.forecast()
}

// Takes up a saved game, or starts at dawn if its moves can't all be played. Nothing is to come
// unless its plan fits them.
pub fn Game.new(id: PuzzleId, saved: SavedGame) -> Game {
  claim result.id == id and result.puzzle.dawn == id.puzzle().dawn
  claim result.day.moves == saved.played or result.day.turn() == 0

  // A game that was really played in this nest is never dropped, and nor is its plan.
  claim every day: Day {
    if day.nests[0] == id.puzzle().dawn and day.moves == saved.played {
      result.day.moves == saved.played
    }
  }

  claim every left: Game {
    if left.puzzle.dawn == id.puzzle().dawn and left.saved() == saved { result.plan == left.plan }
  }

  claim if saved.plan.is_empty() { not result.plan.has_moves_after(result.day.turn()) }

  puzzle = id.puzzle()
  (day, plan) = restore(puzzle.dawn, saved)
  Game { id, adviser: Adviser(puzzle), puzzle, day, plan }
}

pub fn Game.saved(self) -> SavedGame {
  claim result.played == @day.moves and result.plan == @plan.moves

  SavedGame { played: @day.moves, plan: @plan.moves }
}

fn restore(dawn: Nest, saved: SavedGame) -> (Day, Plan) {
  claim every left: Game {
    if left.puzzle.dawn == dawn and left.saved() == saved { result.1 == left.plan }
  }

  day = Day(dawn).followed_by(saved.played) else Day(dawn)
  prove every index in 0..day.turn() { dawn.knows(day.moves[index]) }
  saved_plan = Plan(saved.plan)
  plan = if saved_plan.fits(day) { saved_plan } else { Plan(day.moves) }
  prove every left: Game {
    if left.puzzle.dawn == dawn and left.day.moves == saved.played { left.day == day }
  } by {
    if left.puzzle.dawn == dawn and left.day.moves == saved.played {
      same_moves_same_day(left.day, day)
    }
  }

  (day, plan)
}

// Whether the player would lose moves, if this game replaced the saved one.
pub fn Game.would_cost(self, saved: SavedGame) -> Bool {
  claim every own: Game {
    if own.puzzle.dawn == @puzzle.dawn and own.saved() == saved {
      result == (own.plan != @plan and (any move in own.plan.moves { move != :wait }))
    }
  }

  (_, own_plan) = restore(@puzzle.dawn, saved)
  own_plan.has_moves_after(0) and own_plan != @plan
}

// This nest at dawn, with a link's plan to come, or none if any of that plan can't be used.
pub fn Game.with_linked_plan(self, code: Str) -> Game? {
  claim never panics
  claim (result is not none)
    == (plan_code.decode(code) is some(plan) and plan.moves.all(move => @puzzle.dawn.knows(move)))
  claim if result is some(game) {
    game.id == @id
      and game.puzzle.dawn == @puzzle.dawn
      and game.day.turn() == 0
      and plan_code.encode(game.plan) == code
      and game.forecast_plan() == game.plan
  }

  (plan, day) = (try plan_code.decode(code), Day(@puzzle.dawn))
  if not plan.fits(day) { return none }
  Game { id: @id, adviser: @adviser, puzzle: @puzzle, day, plan }
}

// Whatever a friend was doing in the nest, a link gives them the sender's plan, and the same day.
pub proof fn link_brings_the_same_day(sender: Game, friend: Game) {
  require friend.puzzle.dawn == sender.puzzle.dawn
  claim friend.with_linked_plan(plan_code.encode(sender.plan)) is some(opened)
    and opened.plan == sender.plan
    and (if sender.forecast_plan() == sender.plan { opened.forecast() == sender.forecast() })
    and (if sender.day.now().is_over() { opened.forecast() == sender.day })

  plan_code.every_plan_reads_back(sender.plan)
}

// Where the larva or the plug in hand came from.
pub fn Game.held(self) -> Spot? { @hand.held(@day.now()) }

// Where it's being tried, whether by the player or by a hint.
pub fn Game.aim(self) -> Spot? {
  if @pointed is none { @hand.hinted_spot(@day.now()) } else { @pointed }
}

// The move or the wait of a hint that hasn't been played or dismissed.
pub fn Game.hinted_move(self) -> Move? { @hand.hinted_move() }

// The move that's being tried in place of the coming turn's, if any is.
fn Game.tried_move(self) -> Move? {
  claim if result is some(move) { @day.now().refusal(move) is none }
  claim if @aim() is some(to) {
    @held() is some(from) and result is some(move) and move_between(@day.now(), from, to) == move
  } else {
    result == @hinted_move() and (result is none or (result == :wait and @held() is none))
  }

  if @pointed is none { @hinted_move() } else { allowed_move(@day.now(), @held(), @pointed) }
}

// Whether the forecast is a hint's, as it is unless the player points somewhere else.
pub fn Game.is_on_hint(self) -> Bool {
  claim result == (@hinted_move() is not none and @tried_move() == @hinted_move())

  @hand is :hint(_) and @pointed is none
}

// The plan that's forecast, which is the game's own with any move that's being tried. It becomes
// the game's own if the coming turn is played.
pub fn Game.forecast_plan(self) -> Plan {
  claim every turn in 1..=12 {
    if turn == @day.coming_turn() and @tried_move() is some(move) {
      result.move_on(turn) == move
    } else if turn > @day.coming_turn() and @is_on_hint() {
      result.move_on(turn) == :wait
    } else {
      result.move_on(turn) == @plan.move_on(turn)
    }
  }

  move = @tried_move() else return @plan
  base = if @is_on_hint() { Plan(@plan.moves[..@day.turn()]) } else { @plan }
  base.with_move(@day.coming_turn(), move)
}

// The move that the coming turn would really make.
pub fn Game.coming_move(self) -> Move {
  claim if @aim() is some(to) {
    @held() is some(from) and ends_of(@day.now(), result) == some((from, to))
  } else {
    result == :wait or result == @plan.move_on(@day.coming_turn())
  }

  if @day.now().is_over() { return :wait }
  unless_blocked(@forecast_plan().move_on(@day.coming_turn()), @day.now())
}

pub fn Game.forecast(self) -> Day {
  claim terminates
  claim never panics
  claim result.now().is_over()
  claim result.begins_like(@day, @day.turn()) and @forecast_plan().leads_to(result)
  claim if @day.now().is_over() { result == @day }
  claim if @is_on_hint() {
    @hinted_move() is some(move) and goes_on_with(@day, move, result)
  }

  plan = @forecast_plan()
  finished = plan.played(@puzzle.dawn)
  proof plan_comes_true(plan, @day, finished)
  finished
}

// Why a move of the plan is blocked in the forecast. One that the forecast leaves out is judged by
// the plan's own day.
pub fn Game.blocked(self, turn: Size) -> Refusal? {
  require 1 <= turn <= last_turn
  claim if @forecast_plan().move_on(turn) == @plan.move_on(turn) {
    (result is none) == (@plan.move_on(turn) == (@forecast().moves.get(turn - 1) else :wait))
  }

  plan = if @forecast_plan().move_on(turn) == @plan.move_on(turn) {
    @forecast_plan()
  } else {
    @plan
  }

  plan.blocked_in(plan.played(@puzzle.dawn), turn)
}

pub fn Game.can_drop(self, spot: Spot) -> Bool {
  allowed_move(@day.now(), @held(), spot) is not none
}

pub fn Game.lift(edit self, spot: Spot) {
  claim @held() == spot and (if @hinted_move() is none { @aim() is none } else { @is_on_hint() })
  claim @hinted_move() == (if old @held() == spot { old @hinted_move() } else { none })

  // Dragging what a hint has picked up is a way to play that hint.
  if @held() != spot { @hand = :holding(spot) }
  @pointed = none
}

pub fn Game.put_down(edit self) {
  claim @held() is none and @hinted_move() is none and @forecast_plan() == @plan

  @hand = :empty
  @pointed = none
}

pub fn Game.aim_at(edit self, spot: Spot) {
  claim @held() == old @held() and @hinted_move() == old @hinted_move()
  claim @aim()
    == (if allowed_move(@day.now(), @held(), spot) is none { old @aim() } else { some(spot) })

  if not @can_drop(spot) { return }
  @pointed = if spot == @hand.hinted_spot(@day.now()) { none } else { spot }
}

pub fn Game.aim_away(edit self, spot: Spot) {
  claim @hinted_move() == old @hinted_move()
  claim if old @aim() == spot {
    if @hinted_move() is none { @aim() is none } else { @is_on_hint() }
  }

  if @pointed == spot { @pointed = none }
}

// Returns false if the day is over.
pub fn Game.play_turn(edit self) -> Bool {
  claim result == not old @day.now().is_over()
  claim if result {
    went_as_forecast(old self, self)
  } else {
    identical(@day, old @day) and @plan == old @plan
  }

  claim @held() is none

  spec foretold = @forecast()
  (plan, move) = (@forecast_plan(), @coming_move())
  @put_down()
  if not @day.play(move) { return false }
  @plan = plan
  proof plan_comes_true(@plan, @day, foretold)
  true
}

pub type Response = confirmed | changed_hand | refused

// A move is confirmed, and so is to be played, only once its forecast is showing. A mouse has aimed
// at the spot by the time that it clicks, while a finger aims with one tap and confirms with a
// second.
pub fn Game.choose(edit self, spot: Spot) -> Response {
  claim (result == :confirmed) == (old @aim() == spot)
  claim @hinted_move() is none or (result != :refused and @aim() == spot)
  claim if result == :confirmed { identical(self, old self) }

  if @aim() == spot { return :confirmed }
  if @held() == spot {
    @put_down()
  } else if @can_drop(spot) {
    @aim_at(spot)
  } else if can_lift(@day.now(), spot) {
    @lift(spot)
  } else {
    @hand = @hand.without_hint(@day.now())
    return :refused
  }

  :changed_hand
}

// With an empty hand, choosing the two ends of any move that's allowed shows its forecast.
pub proof fn every_move_can_be_chosen(game: Game, move: Move, from: Spot, to: Spot) {
  require game.held() is none and game.day.now().refusal(move) is none
  require ends_of(game.day.now(), move) == some((from, to))
  claim after_choosing(after_choosing(game, from), to).coming_move() == move
}

spec fn after_choosing(game: Game, spot: Spot) -> Game {
  var next = game
  _ = next.choose(spot)
  next
}

// The last turn that can be gone to. That follows the plan itself, whose day may end sooner than
// the one that's forecast.
pub fn Game.furthest_turn(self) -> Size {
  claim result <= @forecast().turn()
  claim if @forecast_plan() == @plan { result == @forecast().turn() }

  min(@forecast().turn(), @plan.played(@puzzle.dawn).turn())
}

// Makes this the coming turn.
pub fn Game.go_to(edit self, turn: Size) {
  require 1 <= turn <= @furthest_turn()
  claim @day.coming_turn() == turn and @held() is none
  claim @plan == old @plan and @forecast() == (old @plan).played(@puzzle.dawn)

  // Nothing can be won this way.
  claim not @day.now().is_over() and not @day.is_won()

  @put_down()
  @day = @plan.played(@puzzle.dawn, turns: turn - 1)
  proof plan_comes_true(@plan, @day, @plan.played(@puzzle.dawn))
}

pub fn Game.undo(edit self) {
  require @day.turn() > 0
  claim @day.moves == (old @day.moves)[..old @day.turn() - 1] and @held() is none
  claim every turn in 1..=12 {
    @plan.move_on(turn)
      == (if turn == @day.coming_turn() { :wait } else { (old @plan).move_on(turn) })
  }

  @put_down()
  @day.rewind(@day.turn() - 1)
  @plan = @plan.with_move(@day.coming_turn(), :wait)
}

pub fn Game.restart(edit self) {
  claim @day.turn() == 0 and @held() is none and @plan.moves.all(move => move == :wait)

  @put_down()
  @day.rewind(0)
  @plan = Plan([])
}

pub fn Game.can_edit(self, turn: Size, kind: Edit) -> Bool {
  claim result == match kind {
    :earlier => @day.coming_turn() < turn <= 12
    :later => @day.coming_turn() <= turn < 12
    :remove => @day.coming_turn() <= turn <= 12
  }

  other = kind.destination(turn) else turn
  @day.coming_turn() <= min(turn, other) and max(turn, other) <= last_turn
}

pub fn Game.edit_plan(edit self, turn: Size, kind: Edit) {
  require @can_edit(turn, kind)
  claim identical(@day, old @day) and @held() is none
  claim @plan.moves[..@day.turn()] == (old @plan.moves)[..@day.turn()]

  spec was = old @plan
  claim every at in 1..=12 {
    @plan.move_on(at) == match kind {
      :earlier if at == turn => was.move_on(turn - 1)
      :earlier if at == turn - 1 => was.move_on(turn)
      :later if at == turn => was.move_on(turn + 1)
      :later if at == turn + 1 => was.move_on(turn)
      :remove if at == turn => :wait
      else => was.move_on(at)
    }
  }

  @put_down()
  @plan = @plan.edited(turn, kind)
}

// Sets up the next move toward a win, and leaves it for the player to make.
pub fn Game.hint(edit self) -> Advice {
  require not @day.now().is_over()
  claim identical(@day, old @day) and @adviser.knows_a_win_by(result, @day)
  claim result.spares_short_wins(@day)
  claim (old @adviser).has_no_shorter_way(result, @day)
  claim if result is :play(move, _) {
    @is_on_hint() and @coming_move() == move and goes_on_with(@day, move, @forecast())
  } else {
    @forecast_plan() == @plan
  }

  @put_down()
  advice = @adviser.advise(@day)
  if advice is :play(move, _) { @hand = :hint(move) }
  advice
}

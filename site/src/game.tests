// Compares the game with a plain model of the plan, through any steps that a player can take.
import ./puzzles/campaign { levels }

// The plan's moves by the numbers of their turns, and the coming turn.
type Model { dawn: Nest, moves: Map<Int, Move> = Map(), coming: Int = 1 }

// The moves that are really made, from dawn until the day ends.
fn Model.whole_day(self) -> List<Move> {
  var nest = @dawn, made = List<Move>()
  for turn in 1..=12 {
    if nest.is_over() { break }
    wanted = @moves.get(turn) else :wait
    move = if nest.allowed_moves().has(wanted) { wanted } else { :wait }
    nest = nest.after(move)
    made.push(move)
  }

  made
}

type Step = make(u8) | play | go(u8) | adjust(u8, Edit) | undo | reopen

fn take_step(edit game: Game, edit model: Model, step: Step) {
  match step {
    :make(pick) => {
      moves = game.day.now().allowed_moves()
      if moves.is_empty() { return }
      move = moves[Int(pick) % moves.size]
      (from, to) = ends_of(game.day.now(), move) else return
      for spot in [from, to] { _ = game.choose(spot) }
      expect game.choose(to) == :confirmed and game.play_turn()
      model.moves[model.coming] = move
      model.coming += 1
    }
    :play => if game.play_turn() { model.coming += 1 }
    :go(pick) => {
      model.coming = 1 + Int(pick) % model.whole_day().size
      game.go_to(model.coming)
    }
    :adjust(pick, kind) => {
      turns = model.moves.keys().filter(turn => turn >= model.coming)
      if turns.is_empty() { return }
      turn = turns[Int(pick) % turns.size]
      other = if kind == :earlier { turn - 1 } else { turn + 1 }
      expect game.can_edit(turn, kind) == (kind == :remove or model.coming <= other <= 12)
      if not game.can_edit(turn, kind) { return }
      game.edit_plan(turn, kind)
      move = model.moves.swap_remove(turn) else panic("that turn has a move")
      if kind == :remove { return }
      if model.moves.swap_remove(other) is some(neighbor) { model.moves[turn] = neighbor }
      model.moves[other] = move
    }
    :undo => if model.coming > 1 {
      game.undo()
      model.coming -= 1
      _ = model.moves.swap_remove(model.coming)
    }
    :reopen => game = Game(game.id, game.saved())
  }
}

test "any plan is forecast as the model plays it, and then runs that way" (
  nest: u8,
  steps: List<Step>,
) {
  set_time_limit(120s)
  var game = Game(:level(nest % 10 + 1), SavedGame {})
  var model = Model { dawn: levels[nest % 10].dawn }
  for step in steps {
    take_step(edit game, edit model, step)
    whole_day = model.whole_day()
    expect game.day.moves == whole_day[..model.coming - 1] and game.forecast().moves == whole_day
    expect game.plan.moves == List.filled_by(12, index => model.moves.get(index + 1) else :wait)
    for turn, move in model.moves {
      expect (game.blocked(turn) is none) == (whole_day.get(turn - 1) == move)
    }
  }

  foretold = game.forecast()
  while game.play_turn() {}
  expect game.day == foretold
}

test "a link with any moves in it is refused, or else played by the rules" (
  nest: u8,
  picks: List<(Bool, u8, u8)>,
) {
  var model = Model { dawn: levels[nest % 10].dawn }, words = List.filled(12, Text("w"))
  var is_known = true
  (larvae, chambers, tunnels) =
    (model.dawn.brood.size, model.dawn.heat.size, model.dawn.tunnels.size)
  for index, (is_carry, first, second) in picks[..min(12, picks.size)] {
    // Each number may be one too large for the nest.
    (one_limit, other_limit) = if is_carry { (larvae, chambers) } else { (tunnels, tunnels) }
    (one, other) = (Int(first) % (one_limit + 1), Int(second) % (other_limit + 1))
    if one == one_limit or other == other_limit { is_known = false }
    words[index] = "{if is_carry { "c" } else { "s" }}{one}.{other}"
    model.moves[index + 1] = if is_carry { :carry(one, other) } else { :shift(one, other) }
  }

  opened = Game(:level(nest % 10 + 1), SavedGame {}).with_linked_plan(words.join("-") + "-end")
  expect (opened is not none) == is_known
  var game = opened else return
  while game.play_turn() {}
  expect game.day.moves == model.whole_day()
}

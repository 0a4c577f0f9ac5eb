// What the player means to do on each turn, and the day that comes of it.
import ./day { Day }
import ./nest { Move, Nest, Refusal }
import ./sun { last_turn }

// As in a Day, `moves[n]` comes after n turns. A turn that has no move has `:wait`.
pub type Plan { pub readonly moves: List<Move> }
  claim @moves.size == last_turn

// The plan that begins with these moves, and has none after them.
pub fn Plan.new(first: [Move]) -> Plan {
  claim every turn, move in result.moves { move == (first.get(turn) else :wait) }

  Plan { moves: List.filled_by(last_turn, turn => first.get(turn) else :wait) }
}

pub fn Plan.with_move(take self, turn: Size, move: Move) -> Plan {
  @moves[turn] = move
  self
}

pub fn Plan.has_moves_after(self, turns: Size) -> Bool {
  claim result == (any turn in turns..12 { @moves[turn] != :wait })

  @moves.find_last_where(move => move != :wait) is some(last) and last >= turns
}

pub table Edit | label: Str {
  earlier      | "Earlier"
  later        | "Later"
  remove       | "Remove"
}

// Where this edit puts the move that's at `turn`, unless it removes it.
pub fn Edit.destination(self, turn: Size) -> Int? {
  match self {
    :earlier => turn - 1
    :later => turn + 1
    :remove => none
  }
}

pub fn Plan.edited(take self, turn: Size, change: Edit) -> Plan {
  if change.destination(turn) is some(other) {
    @moves.swap(turn, other)
  } else {
    @moves[turn] = :wait
  }

  self
}

// A blocked move passes as a wait.
pub fn unless_blocked(move: Move, nest: Nest) -> Move {
  if nest.refusal(move) is none { move } else { :wait }
}

// Whether each of the day's turns made the planned move if the rules allowed it, and else waited.
pub spec fn Plan.leads_to(self, day: Day) -> Bool {
  every turn in 0..day.turn() {
    day.moves[turn]
      == (if day.nests[turn].refusal(@moves[turn]) is none { @moves[turn] } else { :wait })
  }
}

// Whether this could be the plan of that day, with no move that names what the nest doesn't have.
pub fn Plan.fits(self, day: Day) -> Bool {
  claim result == (@leads_to(day) and @moves.all(move => day.nests[0].knows(move)))

  for turn, made in day.moves {
    if made != unless_blocked(@moves[turn], day.nests[turn]) { return false }
  }

  @moves.all(move => day.nests[0].knows(move))
}

// Follows the plan from dawn, until the day is over or this many turns have been played.
pub fn Plan.played(self, dawn: Nest, turns: Size = last_turn) -> Day {
  claim terminates
  claim never panics
  claim result.nests[0] == dawn and @leads_to(result)
  claim result.turn() <= turns and (result.turn() == turns or result.now().is_over())

  var day = Day(dawn)
  while day.turn() < turns and not day.now().is_over() {
    decreases turns - day.turn()

    _ = day.play(unless_blocked(@moves[day.turn()], day.now()))
  }

  day
}

// Why the move that's planned for after this many turns is blocked in a finished day, if it is.
pub fn Plan.blocked_in(self, day: Day, turn: Size) -> Refusal? {
  require day.now().is_over() and turn < last_turn

  // A move is called blocked just if it isn't made.
  claim if @leads_to(day) {
    (result is none) == (@moves[turn] == (day.moves.get(turn) else :wait))
  }

  if @moves[turn] == :wait { return none }
  if turn < day.turn() { day.nests[turn].refusal(@moves[turn]) } else { :day_over }
}

// A plan has only one day, however much of it has been played, and in whatever steps.
pub proof fn plan_comes_true(plan: Plan, day: Day, finished: Day) {
  require plan.leads_to(day) and plan.leads_to(finished)
  require day.nests[0] == finished.nests[0] and finished.now().is_over()
  claim day.turn() <= finished.turn()
  claim day.nests == finished.nests[..day.turn() + 1] and day.moves == finished.moves[..day.turn()]
  claim day.now().is_over() == (day.turn() == finished.turn())

  prove every turn in 0..=min(day.turn(), finished.turn()) {
    day.nests[turn] == finished.nests[turn]
  }
}

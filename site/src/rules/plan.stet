// What the player means to do on each turn, and the day that comes of it.
import ./day { Day }
import ./nest { Move, Nest, Refusal }
import ./sun { last_turn }

// `moves` begins with turn 1's, as in a Day. A turn that has no move has `:wait`.
pub type Plan { pub readonly moves: List<Move> }
  claim @moves.size == last_turn

// The plan that begins with these moves, and has none after them.
pub fn Plan.new(first: [Move]) -> Plan {
  claim every index, move in result.moves { move == (first.get(index) else :wait) }

  Plan { moves: List.filled_by(last_turn, index => first.get(index) else :wait) }
}

pub fn Plan.move_on(self, turn: Size) -> Move { @moves[turn - 1] }

pub fn Plan.with_move(take self, turn: Size, move: Move) -> Plan {
  @moves[turn - 1] = move
  self
}

pub fn Plan.has_moves_after(self, turn: Size) -> Bool {
  claim result == (any index in turn..12 { @moves[index] != :wait })

  @moves.find_last_where(move => move != :wait) is some(last) and last >= turn
}

// The moves that come after this turn, each with its own turn. Waits are left out.
pub fn Plan.listed_after(self, turn: Size) -> List<(Size, Move)> {
  var found = List<(Size, Move)>()
  for later in turn + 1..=last_turn {
    if @move_on(later) != :wait { found.push((later, @move_on(later))) }
  }

  found
}

pub table Edit | label: Str {
  earlier      | "Earlier"
  later        | "Later"
  remove       | "Remove"
}

// The turn that this edit gives the move of `turn`, unless it removes it.
pub fn Edit.destination(self, turn: Size) -> Int? {
  match self {
    :earlier => turn - 1
    :later => turn + 1
    :remove => none
  }
}

pub fn Plan.edited(take self, turn: Size, kind: Edit) -> Plan {
  other = kind.destination(turn) else return @with_move(turn, :wait)
  @moves.swap(turn - 1, other - 1)
  self
}

// A blocked move passes as a wait.
pub fn unless_blocked(move: Move, nest: Nest) -> Move {
  if nest.refusal(move) is none { move } else { :wait }
}

// Whether each of the day's turns made the planned move if the rules allowed it, and else waited.
pub spec fn Plan.leads_to(self, day: Day) -> Bool {
  every index in 0..day.turn() {
    day.moves[index]
      == (if day.nests[index].refusal(@moves[index]) is none { @moves[index] } else { :wait })
  }
}

// Whether this could be the plan of that day, with no move that names what the nest doesn't have.
pub fn Plan.fits(self, day: Day) -> Bool {
  claim result == (@leads_to(day) and @moves.all(move => day.nests[0].knows(move)))

  for index, made in day.moves {
    if made != unless_blocked(@moves[index], day.nests[index]) { return false }
  }

  @moves.all(move => day.nests[0].knows(move))
}

// Follows the plan from dawn, until the day is over or this many turns have been played.
pub fn Plan.played(self, dawn: Nest, turns: Size = last_turn) -> Day {
  claim terminates
  claim never panics
  claim result.nests[0] == dawn and @leads_to(result)
  claim result.turn() <= turns and (result.turn() == turns or result.now().is_over())

  var day = Day(dawn)
  while day.turn() < turns and not day.now().is_over() {
    decreases turns - day.turn()

    _ = day.play(unless_blocked(@move_on(day.coming_turn()), day.now()))
  }

  day
}

// Why this turn's move is blocked in a finished day, if it is.
pub fn Plan.blocked_in(self, day: Day, turn: Size) -> Refusal? {
  require day.now().is_over() and 1 <= turn <= last_turn

  // A move is called blocked just if it isn't made.
  claim if @leads_to(day) {
    (result is none) == (@move_on(turn) == (day.moves.get(turn - 1) else :wait))
  }

  if @move_on(turn) == :wait { return none }
  if turn <= day.turn() { day.nests[turn - 1].refusal(@move_on(turn)) } else { :day_over }
}

// A plan has only one day, however much of it has been played, and in whatever steps.
pub proof fn plan_comes_true(plan: Plan, day: Day, finished: Day) {
  require plan.leads_to(day) and plan.leads_to(finished)
  require day.nests[0] == finished.nests[0] and finished.now().is_over()
  claim day.turn() <= finished.turn()
  claim day.nests == finished.nests[..day.turn() + 1] and day.moves == finished.moves[..day.turn()]
  claim day.now().is_over() == (day.turn() == finished.turn())

  prove every turn in 0..=min(day.turn(), finished.turn()) {
    day.nests[turn] == finished.nests[turn]
  }
}

// Looks for a way to win. Every short line is tried. Beyond those, a search only proposes one, and
// the rules decide whether it works.
import ../rules/day { Day, same_moves_same_nest, wins_go_on_from_here }
import ../rules/larva { Climate, maturity }
import ../rules/nest { Move, Nest }
import ../rules/sun { last_turn }

// Only this many of the most promising lines are followed into each turn, so a win can be missed.
const beam_width = 30

data Line { nest: Nest, moves: List<Move>, shortfall: Int }

// A won day that goes on from this one.
pub fn solve(day: Day) -> Day? {
  claim if result is some(finished) { day.can_end_in(finished) }
  claim if short_win(day) is some(shortest) { result == shortest }

  short_win(day) else try day.won_by(try search(day.now()))
}

// The win with the fewest moves, if that's at most two more. Trying every line of three would take
// far too long.
pub fn short_win(day: Day) -> Day? {
  claim if result is some(found) { day.can_end_in(found) and found.moves_after(day.turn()) <= 2 }
  claim every win: Day {
    if day.can_end_in(win) and win.moves_after(day.turn()) <= 2 {
      result is some(found) and found.moves_after(day.turn()) <= win.moves_after(day.turn())
    }
  }

  var trial = copy day
  win_within(edit trial, 0) else win_within(edit trial, 1) else try win_within(edit trial, 2)
}

// Tries every way of making at most this many more moves, on any turns, and takes each one back.
fn win_within(edit day: Day, moves: Size) -> Day? {
  decreases last_turn - day.now().turn
  claim day == old day
  claim if result is some(found) {
    day.can_end_in(found) and found.moves_after(day.turn()) <= moves
  }

  claim every win: Day {
    if day.can_end_in(win) and win.moves_after(day.turn()) <= moves { result is not none }
  }

  proof wins_go_on_from_here(day)

  // The first hatching settles the day.
  if day.now().is_over() or day.now().any_hatched() {
    return if day.is_won() { day } else { none }
  }

  if is_too_late(day.now()) {
    prove every win: Day { not day.can_end_in(win) } by {
      if day.can_end_in(win) {
        same_moves_same_nest(win, day, day.turn())
        wins_are_never_too_late(win, day.turn())
      }
    }

    return none
  }

  played = day.turn()
  choices: List<Move> = if moves == 0 { [:wait] } else { day.now().allowed_moves() }
  for tried, move in choices {
    invariant day == old day
    invariant every win: Day {
      if day.can_end_in(win) and win.moves_after(played) <= moves {
        choices[tried..].has(win.moves[played])
      }
    }

    _ = day.play(move)
    found = win_within(edit day, if move == :wait { moves } else { moves - 1 })
    day.rewind(played)
    if found is not none { return found }
  }

  none
}

// Whether some larva couldn't hatch by dusk, however warm it was kept.
fn is_too_late(nest: Nest) -> Bool {
  nest.brood.any(larva => larva.growth + Climate.hot.pace * (last_turn - nest.turn) < maturity)
}

proof fn wins_are_never_too_late(win: Day, turn: Size) {
  require win.is_won() and turn <= win.turn()
  decreases win.turn() - turn
  claim every larva in win.nests[turn].brood {
    larva.growth + 3 * (last_turn - win.nests[turn].turn) >= maturity
  }

  if turn < win.turn() { wins_are_never_too_late(win, turn + 1) }
}

fn search(start: Nest) -> List<Move>? {
  var lines: List<Line> = [Line { nest: start, moves: [], shortfall: shortfall(start) }]
  for _ in start.turn..=last_turn {
    best = try lines.first()
    if best.shortfall == 0 { return best.moves }
    lines = most_promising(lines.flat_map(line => branches(line)))
  }

  none
}

fn branches(line: Line) -> List<Line> {
  if line.nest.any_hatched() { return [] }
  line.nest.allowed_moves().map(move => {
    nest = line.nest.after(move)
    Line { shortfall: shortfall(nest), nest, moves: line.moves + [move] }
  })
}

fn most_promising(take lines: List<Line>) -> List<Line> {
  lines.sort_by(line => line.shortfall)
  var kept = List<Line>()
  for line in take lines {
    if kept.size == beam_width { break }
    if not kept.any(other => other.nest == line.nest) { kept.push(line) }
  }

  kept
}

// The growth that the brood would still lack at its first hatching, if it were left alone.
pub fn shortfall(take nest: Nest) -> Int {
  for _ in nest.turn..last_turn {
    if nest.is_over() or nest.any_hatched() { break }
    nest = nest.after(:wait)
  }

  nest.brood.sum(larva => max(0, maturity - larva.growth))
}

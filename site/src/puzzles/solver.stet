// Looks for a way to win. The search only proposes one, and the rules decide whether it works.
import ../rules/day { Day }
import ../rules/larva { maturity }
import ../rules/nest { Move, Nest }
import ../rules/sun { last_turn }

// Only this many of the most promising lines are followed into each turn, so a win can be missed.
const beam_width = 30

data Line { nest: Nest, moves: List<Move>, shortfall: Int }

// A won day that goes on from this one.
pub fn solve(day: Day) -> Day? {
  claim if result is some(finished) { finished.is_won() and finished.begins_like(day, day.turn()) }

  day.won_by(one_move_win(day.now()) else try search(day.now()))
}

// Tries every move on every turn. `search` takes the first line that works, so it would spend
// several moves now sooner than wait for the right turn to make one.
fn one_move_win(take nest: Nest) -> List<Move>? {
  var waits = List<Move>()
  for _ in nest.turn..last_turn {
    if nest.is_over() or nest.any_hatched() { break }
    for move in nest.allowed_moves() {
      if shortfall(nest.after(move)) == 0 { return waits + [move] }
    }

    waits.push(:wait)
    nest = nest.after(:wait)
  }

  none
}

fn search(start: Nest) -> List<Move>? {
  var lines: List<Line> = [Line { nest: start, moves: [], shortfall: shortfall(start) }]
  for _ in start.turn..=last_turn {
    best = try lines.first()
    if best.shortfall == 0 { return best.moves }
    lines = most_promising(lines.flat_map(line => branches(line)))
  }

  none
}

fn branches(line: Line) -> List<Line> {
  if line.nest.any_hatched() { return [] }
  line.nest.allowed_moves().map(move => {
    nest = line.nest.after(move)
    Line { shortfall: shortfall(nest), nest, moves: line.moves + [move] }
  })
}

fn most_promising(take lines: List<Line>) -> List<Line> {
  lines.sort_by(line => line.shortfall)
  var kept = List<Line>()
  for line in take lines {
    if kept.size == beam_width { break }
    if not kept.any(other => other.nest == line.nest) { kept.push(line) }
  }

  kept
}

// The growth that the brood would still lack at its first hatching, if it were left alone.
pub fn shortfall(take nest: Nest) -> Int {
  for _ in nest.turn..last_turn {
    if nest.is_over() or nest.any_hatched() { break }
    nest = nest.after(:wait)
  }

  nest.brood.sum(larva => max(0, maturity - larva.growth))
}

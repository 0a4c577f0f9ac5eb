import ../rules/day { Day, count_moves }
import ../rules/nest { Move, Nest }
import ./mounds { Mound }

// `solution` is a win with the fewest moves, and `long_way` is another that hints can fall back on.
// Once either runs out, the rest of the day is spent waiting.
pub data Puzzle {
  title: Text,
  lesson: Text,
  mound: Mound,
  dawn: Nest,
  solution: List<Move>,
  long_way: List<Move>? = none,
}

pub fn Puzzle.par(self) -> Size {
  claim result == @solution.count(move => move is :carry(_, _) | :shift(_, _))

  count_moves(@solution)
}

// The stars for a win in this many moves.
pub fn Puzzle.stars(self, moves: Size) -> Int {
  claim result == 1 + [@par(), @par() + 2].count(limit => moves <= limit)

  if moves <= @par() { 3 } else if moves <= @par() + 2 { 2 } else { 1 }
}

// The day that the solution plays out to, or none if that isn't a win.
pub fn Puzzle.solved(self) -> Day? {
  claim if result is some(win) {
    win.is_won() and win.nests[0] == @dawn and count_moves(win.moves) == @par()
  }

  Day(@dawn).won_by(@solution)
}

import ../rules/day { count_moves }
import ../rules/nest { Move, Nest }
import ./mounds { Mound }

// `solution` goes as far as its last real move, and the rest of the day is spent waiting.
pub data Puzzle { title: Text, lesson: Text, mound: Mound, dawn: Nest, solution: List<Move> }

pub fn Puzzle.par(self) -> Size { count_moves(@solution) }

// The stars for a win in this many moves.
pub fn Puzzle.stars(self, moves: Size) -> Int {
  if moves <= @par() { 3 } else if moves <= @par() + 2 { 2 } else { 1 }
}

// The best result for each nest.
import json { Json }
import ./game { Game }
import ./puzzles/catalog { PuzzleId }
import ./rules/day { count_moves }

// The fewest moves that each nest has been won in, by its slug.
pub type Records { fewest_moves: Map<Text, Size> = Map() }
  // No result is ever lost, or gets worse.
  claim every method {
    every slug, earlier in old @fewest_moves {
      @fewest_moves.get(slug) is some(later) and later <= earlier
    }
  }

pub Records is Json

pub fn Records.new() -> Records {
  claim result.fewest_moves.is_empty()

  Records {}
}

pub fn Records.best(self, id: PuzzleId) -> Size? { @fewest_moves.get(id.slug()) }

pub fn Records.note(edit self, game: Game) {
  spec used = game.day.moves.count(move => move is :carry(_, _) | :shift(_, _))
  claim if game.day.is_won() {
    @best(game.id) is some(best) and best <= used and (best == used or best == old @best(game.id))
  } else {
    identical(self, old self)
  }

  // A win counts for no other nest.
  claim every other: PuzzleId {
    if other != game.id { @best(other) == old @best(other) }
  }

  if not game.day.is_won() { return }
  moves = count_moves(game.day.moves)
  @fewest_moves[game.id.slug()] = min(moves, @best(game.id) else moves)
}

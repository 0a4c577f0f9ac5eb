// What the browser remembers between visits.
import json { Json }
import storage
import ./puzzles/catalog { PuzzleId }
import ./rules/nest { Move }

data Bookmark { nest: Text = "", moves: List<Move> = [] }
Bookmark is Json

// The fewest moves that each nest has been won in, by its slug.
data Records { fewest_moves: Map<Text, Size> = Map() }
Records is Json

live bookmark = storage.slot("bookmark", Bookmark {})
live records = storage.slot("records", Records {})

pub fn last_played() -> PuzzleId? { catalog.parse(@bookmark.value.nest) }

// Only the latest game is kept, so any other nest starts from dawn.
pub fn moves_so_far(id: PuzzleId) -> List<Move> {
  if last_played() == id { @bookmark.value.moves } else { [] }
}

pub fn keep_place(id: PuzzleId, moves: [Move]) {
  @bookmark.set(Bookmark { nest: id.slug(), moves })
}

pub fn best(id: PuzzleId) -> Size? { @records.value.fewest_moves.get(id.slug()) }

pub fn record_win(id: PuzzleId, moves: Size) {
  slug = id.slug()
  @records.change(it => it.fewest_moves[slug] = min(moves, it.fewest_moves.get(slug) else moves))
}

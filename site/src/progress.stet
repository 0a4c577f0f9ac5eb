// What the browser remembers between visits.
import json { Json }
import storage
import ./game { Game }
import ./puzzles/catalog { PuzzleId }
import ./records { Records }
import ./rules/nest { Move }

data Bookmark { nest: Text = "", moves: List<Move> = [] }
Bookmark is Json

live bookmark = storage.slot("bookmark", Bookmark {})
live records = storage.slot("records", Records())

pub fn last_played() -> PuzzleId? { catalog.parse(@bookmark.value.nest) }

// Only the latest game is kept, so any other nest starts from dawn.
pub fn moves_so_far(id: PuzzleId) -> List<Move> {
  if last_played() == id { @bookmark.value.moves } else { [] }
}

pub fn keep_place(id: PuzzleId, moves: [Move]) {
  @bookmark.set(Bookmark { nest: id.slug(), moves })
}

pub fn best(id: PuzzleId) -> Size? { @records.value.best(id) }

pub fn record_win(game: Game) { @records.change(it => it.note(game)) }

// What the browser remembers between visits.
import storage
import ./bookmark { Bookmark }
import ./game { Game }
import ./puzzles/catalog { PuzzleId }
import ./records { Records }
import ./rules/nest { Move }

live bookmark = storage.slot("bookmark", Bookmark())
live records = storage.slot("records", Records())

pub fn last_played() -> PuzzleId? { @bookmark.value.last_played() }

pub fn moves_so_far(id: PuzzleId) -> List<Move> { @bookmark.value.moves_in(id) }

pub fn keep_place(id: PuzzleId, moves: [Move]) { @bookmark.change(it => it.keep(id, moves)) }

pub fn best(id: PuzzleId) -> Size? { @records.value.best(id) }

pub fn record_win(game: Game) { @records.change(it => it.note(game)) }

// What the browser remembers between visits.
import storage
import ./bookmark { Bookmark }
import ./game { Game }
import ./puzzles/catalog { PuzzleId }
import ./records { Records }

live bookmark = storage.slot("bookmark", Bookmark())
live records = storage.slot("records", Records())

// A page doesn't hear of what's saved while the browser has put it aside.
pub fn catch_up() {
  @bookmark.read_again()
  @records.read_again()
}

pub fn last_played() -> PuzzleId? { @bookmark.value.last_played() }

pub fn saved_game(id: PuzzleId) -> Game { Game(id, @bookmark.value.game_in(id)) }

pub fn would_cost_moves(game: Game) -> Bool {
  catch_up()
  game.would_cost(@bookmark.value.game_in(game.id))
}

pub fn keep_place(game: Game) { @bookmark.change(it => it.keep(game.id, game.saved())) }

pub fn best(id: PuzzleId) -> Size? { @records.value.best(id) }

pub fn record_win(game: Game) { @records.change(it => it.note(game)) }

// Where the player has got to in each nest.
import json { Json }
import ./puzzles/catalog { PuzzleId }
import ./rules/nest { Move }
import ./saved_game { SavedGame }

// A SavedGame for each nest, in the shape that browsers have stored. The first version of the page
// kept only the latest game, as `nest` and `moves`, and that game stays there so that its saves
// still open. The other nests' played moves are in `set_aside`, and every nest's plan is in
// `plans`, both by their slugs.
pub type Bookmark {
  nest: Text = "",
  moves: List<Move> = [],
  set_aside: Map<Text, List<Move>> = Map(),
  plans: Map<Text, List<Move>> = Map(),
}

pub Bookmark is Json

pub fn Bookmark.new() -> Bookmark { Bookmark {} }

pub fn Bookmark.last_played(self) -> PuzzleId? { catalog.parse(@nest) }

pub fn Bookmark.game_in(self, id: PuzzleId) -> SavedGame {
  SavedGame {
    played: if id.slug() == @nest { @moves } else { @set_aside.get(id.slug()) else [] },
    plan: @plans.get(id.slug()) else [],
  }
}

pub fn Bookmark.keep(edit self, id: PuzzleId, game: SavedGame) {
  claim @nest == id.slug() and @game_in(id) == game

  // Playing in one nest never costs the game in another.
  claim every other: PuzzleId {
    if other != id { @game_in(other) == old @game_in(other) }
  }

  @set_aside[@nest] = @moves
  @set_aside.retain((slug, played) => slug != id.slug() and not played.is_empty())
  @nest = id.slug()
  @moves = game.played
  @plans[id.slug()] = game.plan
}

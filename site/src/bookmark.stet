// Where the player has got to in each nest.
import json { Json }
import ./puzzles/catalog { PuzzleId }
import ./rules/nest { Move }

// `nest` and `moves` are the latest game's, and `set_aside` has the others' moves, by their slugs.
// Those are the turns that were played. `plans` also has the moves that are blocked or to come.
pub type Bookmark {
  nest: Text = "",
  moves: List<Move> = [],
  set_aside: Map<Text, List<Move>> = Map(),
  plans: Map<Text, List<Move>> = Map(),
}

pub Bookmark is Json

pub fn Bookmark.new() -> Bookmark { Bookmark {} }

pub fn Bookmark.last_played(self) -> PuzzleId? { catalog.parse(@nest) }

pub fn Bookmark.moves_in(self, id: PuzzleId) -> List<Move> {
  if id.slug() == @nest { @moves } else { @set_aside.get(id.slug()) else [] }
}

pub fn Bookmark.plan_in(self, id: PuzzleId) -> List<Move> { @plans.get(id.slug()) else [] }

pub fn Bookmark.keep(edit self, id: PuzzleId, moves: [Move], plan: [Move]) {
  claim @nest == id.slug() and @moves_in(id) == moves and @plan_in(id) == plan

  // Playing in one nest never costs the game in another.
  claim every other: PuzzleId {
    if other != id {
      @moves_in(other) == old @moves_in(other) and @plan_in(other) == old @plan_in(other)
    }
  }

  @set_aside[@nest] = @moves
  @set_aside.retain((slug, played) => slug != id.slug() and not played.is_empty())
  @nest = id.slug()
  @moves = moves
  @plans[id.slug()] = plan
}

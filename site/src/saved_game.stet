// What's kept of a game between visits.
import ./rules/nest { Move }

// `played` has a move or a wait for each turn so far. `plan` has one for every turn of the day,
// even if it's blocked or still to come, and is empty in a save from before there were plans.
// Either may have been changed by hand, so Game.new tests them.
pub data SavedGame { played: List<Move> = [], plan: List<Move> = [] }

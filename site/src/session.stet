// The game that's being played.
import ./puzzles/campaign { levels }
import ./rules/day { Day }

pub var puzzle = levels[0]
pub var day = Day(levels[0].dawn)

pub live now = @day.now()
pub live forecast = if @now.is_over() { @day } else { @day.forecast(:wait) }
pub live next = @forecast.nests.get(@day.turn() + 1) else @now

pub fn play_turn() { _ = @day.play(:wait) }

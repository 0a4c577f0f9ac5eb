import random
import ../rules/day { count_moves }
import ../rules/samples { can_win }
import ./campaign { levels }
import ./wild { wild_nest }

test "where two moves would win, on any turns, the search takes no more" (
  seed: u32,
  is_wild: Bool,
) {
  set_time_limit(120s)
  puzzle = if is_wild { wild_nest(seed) } else { levels[seed % 10] }
  var day = Day(puzzle.dawn), dice = random.new(seed)

  // Such positions lie near the solution, so this mostly follows it.
  for move in puzzle.solution {
    _ = day.play(
      if dice.chance(0.7) { move } else { dice.choice(day.now().allowed_moves()) else :wait }
    )

    // A hatching settles the day, and `can_win` can't tell whether an earlier one spoiled it.
    if day.now().any_hatched() {
      expect (solve(day) is not none) == day.is_won()
      break
    }

    fewest = [0, 1, 2].first_where(moves => can_win(day.now(), moves)) else continue
    expect solve(day).map(win => count_moves(win.moves[day.turn()..])) == fewest
  }
}

test "the search finds a win by itself, even one that takes three or four moves" {
  set_time_limit(120s)
  expect solve(Day(levels[each(0..levels.size)].dawn)) is not none
}

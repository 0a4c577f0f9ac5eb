import random
import ../rules/samples { can_win, played_at_random }
import ./campaign { levels }

test "after a stray first move, following the hints still wins" {
  set_time_limit(120s)
  level = levels[each(0..levels.size)]
  var day = Day(level.dawn), adviser = Adviser(level)
  expect day.play(level.dawn.allowed_moves()[2])
  for _ in 0..=12 {
    if day.now().is_over() { break }
    match adviser.advise(day) {
      :play(step, _) => expect day.play(step)
      :go_back(kept) => day.rewind(kept)
    }
  }

  expect day.is_won()
}

test "a hint to undo stops at the latest turn with a win in two moves, or on a known win" {
  set_time_limit(120s)
  seed = each(0..20)
  level = levels[seed % 10]
  var day = played_at_random(Day(level.dawn), seed), adviser = Adviser(level)
  day.rewind(3 + random.new(seed).below(day.turn() - 3))
  :go_back(kept) = adviser.advise(day) else return

  // The nest's own solution is all that a new adviser knows.
  var expected = day.turn() - 1
  while day.moves[..expected] != (level.solution + List.filled(12, Move.wait))[..expected] {
    if not day.nests[expected].any_hatched() and can_win(day.nests[expected], 2) { break }
    expected -= 1
  }

  expect kept == expected
  day.rewind(kept)
  expect adviser.advise(day) is :play(_, _)
}

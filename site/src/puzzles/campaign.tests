import ../rules/day { Day }
import ../rules/samples { can_win }

test "each level is won by its solution" {
  level = levels[each(0..levels.size)]
  day = Day(level.dawn).followed_by(level.solution) else panic("a move was refused")
  expect day.left_alone().is_won()
}

// These turns come from a separate model of the rules. 0 stands for a larva that never hatches.
test "each level's brood hatches apart if it's left alone" {
  expected: List<List<Size>> = [
    [8, 5, 5], [8, 6, 8], [7, 6, 8, 7], [8, 10, 8, 0], [9, 10, 8, 0], [8, 8, 8, 7, 7, 7],
    [10, 11, 10, 6, 12], [11, 7, 0, 9, 0], [8, 9, 8, 8, 12, 4], [5, 7, 11, 8, 9, 8],
  ]
  for index, level in levels {
    day = Day(level.dawn).left_alone()
    expect List.filled_by(level.dawn.brood.size, larva => day.hatch_turn(larva) else 0)
      == expected[index]
  }
}

test "par earns three stars, and up to two more moves earn two" {
  expect levels[3].par() == 2
  expect [1, 2, 3, 4, 5].map(moves => levels[3].stars(moves)) == [3, 3, 2, 2, 1]
}

test "no level can be won in fewer moves than its par" {
  set_time_limit(300s)
  for level in levels { expect not can_win(level.dawn, level.par() - 1) }
  expect can_win(levels[3].dawn, levels[3].par())
}

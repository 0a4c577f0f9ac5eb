import test_tabs { open_tab }
import ../rules/samples { can_win }
import ../testing/readings { score }

test "every wild nest is won by its solution, and not by waiting" (seed: u32) {
  puzzle = wild_nest(seed)
  day = Day(puzzle.dawn).followed_by(puzzle.solution) else panic("a move was refused")
  expect day.is_won() and puzzle.par() == count_moves(day.moves) and 1 <= puzzle.par() <= 3
  expect not Day(puzzle.dawn).left_alone().is_won()
}

test "no wild nest can be won in fewer moves than its par" (seed: u32) {
  set_time_limit(120s)
  puzzle = wild_nest(seed)
  expect not can_win(puzzle.dawn, puzzle.par() - 1)
}

// Shared addresses and saved games rely on these never changing.
test "a seed digs the nest that it always has" {
  expect wild_nest(1).dawn
    == citadel.nest([(0, 9), (1, 0), (2, 5), (3, 4), (4, 5), (6, 14)], plugs: [5, 6])
  expect wild_nest(77).dawn == ring.nest([(0, 6), (2, 17), (3, 11), (4, 11), (5, 17)], plugs: [2])
  expect wild_nest(99_999).dawn == chimney.nest([(0, 3), (1, 0), (3, 9), (4, 7)], plugs: [3, 8])
}

test "a seed that runs out of drafts gets the spare nest, under its own name" {
  puzzle = wild_nest(77, drafts: 0)
  expect puzzle.title == "Wild Nest 77" and puzzle.dawn == wild_nest(0).dawn
  expect puzzle.solved() is not none
}

test "a seed needs nowhere near all its drafts" (seed: u32) {
  expect first_fit(seed, max_drafts / 2, "Trial") is not none
}

test "a wild nest's heading and lesson give the fewest moves that win it" with test_tabs {
  cases: List<(Int, Int, Text)> = [
    (9, 1, "1 move"), (2, 2, "2 moves"), (7, 2, "2 moves"), (1, 3, "3 moves"), (5, 3, "3 moves"),
  ]
  (seed, fewest, moves) = cases[each(0..5)]
  tab = open_tab("/?nest=wild-{seed}")
  expect score(tab) == "0 moves · par {fewest}"
  expect tab.is_visible(
    "This nest was dug by chance. It can be won in {moves}. Its address will bring a friend to the same one."
  )
}

test "of the first hundred wild nests, 12 have par 1, 72 have par 2 and 16 have par 3" {
  set_time_limit(300s)
  pars = List.filled_by(100, index => wild_nest(index + 1).par())
  expect [1, 2, 3].map(moves => pars.count(it => it == moves)) == [12, 72, 16]
}

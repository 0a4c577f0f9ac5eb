import test_tabs { css, open_tab }
import ../playing { residents }

test "every wild nest is won by its solution, and not by waiting" (seed: u32) {
  puzzle = wild_nest(seed)
  day = Day(puzzle.dawn).followed_by(puzzle.solution) else panic("a move was refused")
  expect day.is_won() and puzzle.par() == 3
  expect not Day(puzzle.dawn).left_alone().is_won()
}

// Shared addresses and saved games rely on these never changing.
test "a seed digs the nest that it always has" {
  expect wild_nest(1).dawn
    == citadel.nest([(0, 9), (1, 0), (2, 5), (3, 4), (4, 5), (6, 14)], plugs: [5, 6])
  expect wild_nest(77).dawn == ring.nest([(0, 6), (2, 17), (3, 11), (4, 11), (5, 17)], plugs: [2])
  expect wild_nest(99_999).dawn == chimney.nest([(0, 3), (1, 0), (3, 9), (4, 7)], plugs: [3, 8])
}

test "a seed that runs out of drafts gets the spare nest, under its own name" {
  puzzle = wild_nest(77, drafts: 0)
  expect puzzle.title == "Wild Nest 77" and puzzle.dawn == wild_nest(0).dawn
  expect puzzle.solved() is not none
}

test "a seed needs nowhere near all its drafts" (seed: u32) {
  expect first_fit(seed, max_drafts / 2, "Trial") is not none
}

test "a wild nest's address opens the same nest for someone else" with test_tabs {
  tab = open_tab("/")
  tab.click("Dig a wild nest")
  expect tab.has_text(css("h2"), "Wild Nest")
  first = residents(tab)
  expect residents(open_tab(tab.address(), browser: "friend")) == first
  tab.click("Dig a wild nest")
  expect residents(tab) != first
}

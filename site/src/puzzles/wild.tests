import test_tabs { css, open_tab }
import ../playing { residents }

test "every wild nest is won by its solution, and not by waiting" (seed: u32) {
  puzzle = wild_nest(seed)
  day = Day(puzzle.dawn).followed_by(puzzle.solution) else panic("a move was refused")
  expect day.is_won() and puzzle.par() == 3
  expect not Day(puzzle.dawn).left_alone().is_won()
}

test "a wild nest's address opens the same nest for someone else" with test_tabs {
  tab = open_tab("/")
  tab.click("Dig a wild nest")
  expect tab.has_text(css("h2"), "Wild Nest")
  first = residents(tab)
  expect residents(open_tab(tab.address(), browser: "friend")) == first
  tab.click("Dig a wild nest")
  expect residents(tab) != first
}

import test_tabs { css, open_tab }
import ../rules/samples { can_win }
import ../testing/readings { in_hand, prompt, residents, score, stars_won }
import ../testing/steps { follow_hints }

test "every wild nest is won by its solution, and not by waiting" (seed: u32) {
  puzzle = wild_nest(seed)
  day = Day(puzzle.dawn).followed_by(puzzle.solution) else panic("a move was refused")
  expect day.is_won() and puzzle.par() == count_moves(day.moves) and 1 <= puzzle.par() <= 3
  expect not Day(puzzle.dawn).left_alone().is_won()
}

test "no wild nest can be won in fewer moves than its par" (seed: u32) {
  set_time_limit(120s)
  puzzle = wild_nest(seed)
  expect not can_win(puzzle.dawn, puzzle.par() - 1)
}

// Shared addresses and saved games rely on these never changing.
test "a seed digs the nest that it always has" {
  expect wild_nest(1).dawn
    == citadel.nest([(0, 9), (1, 0), (2, 5), (3, 4), (4, 5), (6, 14)], plugs: [5, 6])
  expect wild_nest(77).dawn == ring.nest([(0, 6), (2, 17), (3, 11), (4, 11), (5, 17)], plugs: [2])
  expect wild_nest(99_999).dawn == chimney.nest([(0, 3), (1, 0), (3, 9), (4, 7)], plugs: [3, 8])
}

test "a seed that runs out of drafts gets the spare nest, under its own name" {
  puzzle = wild_nest(77, drafts: 0)
  expect puzzle.title == "Wild Nest 77" and puzzle.dawn == wild_nest(0).dawn
  expect puzzle.solved() is not none
}

test "a seed needs nowhere near all its drafts" (seed: u32) {
  expect first_fit(seed, max_drafts / 2, "Trial") is not none
}

test "a wild nest's address opens the same nest for someone else" with test_tabs {
  tab = open_tab("/")
  tab.click("Dig a wild nest")
  expect tab.has_text(css("h2"), "Wild Nest")
  first = residents(tab)
  expect residents(open_tab(tab.address(), browser: "friend")) == first
  tab.click("Dig a wild nest")
  expect residents(tab) != first
}

test "a wild nest's heading and lesson give the fewest moves that win it" with test_tabs {
  cases: List<(Int, Int, Text)> = [
    (9, 1, "1 move"), (2, 2, "2 moves"), (7, 2, "2 moves"), (1, 3, "3 moves"), (5, 3, "3 moves"),
  ]
  (seed, fewest, moves) = cases[each(0..5)]
  tab = open_tab("/?nest=wild-{seed}")
  expect score(tab) == "0 moves · par {fewest}"
  expect tab.is_visible(
    "This nest was dug by chance. It can be won in {moves}. Its address will bring a friend to the same one."
  )
}

test "hints from dawn make a wild par of one" with test_tabs {
  tab = open_tab("/?nest=wild-9")
  tab.click("Hint")
  expect prompt(tab) == "Wait a turn. You'll need 1 more move after that."
  for key in ["n", "h", "n", "h", "n", "h"] { tab.press(key) }
  expect prompt(tab) == "Plug the spring tunnel, and then let the day run."
  expect in_hand(tab) == "Plug in the Attic–West porch tunnel"
  follow_hints(tab)
  expect tab.is_visible("All 6 hatched together on turn 7!") and stars_won(tab) == "3 of 3 stars"
  expect score(tab) == "1 move · par 1"
}

test "a win that was saved under par 3 is kept, with its stars by the true par" with test_tabs {
  tab = open_tab("/")
  tab.store(
    :local,
    "bookmark",
    `{"nest":"wild-9","moves":["wait",{"shift":[4,10]},{"carry":[3,3]},"wait",{"carry":[5,5]},"wait","wait"],"set_aside":{}}`,
  )
  tab.store(:local, "records", `{"fewest_moves":{"wild-9":3,"wild-2":4}}`)
  tab.visit("/?nest=wild-9")
  expect tab.is_visible("All 6 hatched together on turn 7!") and stars_won(tab) == "2 of 3 stars"
  expect score(tab) == "3 moves · par 1"
  expect tab.stored(:local, "records") == `{"fewest_moves":{"wild-9":3,"wild-2":4}}`
}

test "of the first hundred wild nests, 12 have par 1, 72 have par 2 and 16 have par 3" {
  set_time_limit(300s)
  pars = List.filled_by(100, index => wild_nest(index + 1).par())
  expect [1, 2, 3].map(moves => pars.count(it => it == moves)) == [12, 72, 16]
}

test "hints still know the three moves that a nest was dug around" with test_tabs {
  // Waiting loses this nest's win in two, and the search alone would then take five.
  tab = open_tab("/?nest=wild-449")
  tab.click("Wait a turn")
  follow_hints(tab)
  expect stars_won(tab) == "2 of 3 stars" and score(tab) == "3 moves · par 2"
}

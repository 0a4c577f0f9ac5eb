// The games and the best results that the browser keeps.
import random
import test_tabs { BrowserTab, open_tab }
import ./testing/games { plan_for_the_queen }
import ./testing/readings {
  best_stars, play_button, premise, residents, score, stars_won, turns_played, verdict,
}
import ./testing/steps { go_to, move, pass }

with test_tabs

test "a later visit picks up where the last left off" {
  tab = open_tab("/?nest=2")
  move(tab, "Moss in the Hall", "Cellar")
  pass(tab, 2)
  tab.click("Undo")
  later = open_tab("/")
  expect residents(later) == residents(tab) and turns_played(later) == 2
  expect score(later) == "1 move · par 1"
}

test "saved moves that can't be played are dropped" {
  tab = open_tab("/")
  move(tab, "Pip in the West porch", "Cellar")
  saved = tab.stored(:local, "bookmark") else panic("nothing was saved")
  tab.store(:local, "bookmark", each(saved.replace("5", "55"), "nonsense"))
  tab.reload()
  expect turns_played(tab) == 0 and tab.is_visible("Pip in the West porch")
}

test "only a win earns stars, and a worse one takes none away" {
  tab = open_tab("/")
  pass(tab, 8)
  expect best_stars(tab, 1) == "0 of 3 stars"

  tab.click("Restart")
  win_with_a_detour(tab)
  expect best_stars(tab, 1) == "2 of 3 stars"

  tab.click("Restart")
  move(tab, "Pip in the West porch", "Attic")
  pass(tab, 4)
  tab.click("Restart")
  win_with_a_detour(tab)
  tab.reload()
  expect best_stars(tab, 1) == "3 of 3 stars" and best_stars(tab, 2) == "0 of 3 stars"
}

fn win_with_a_detour(tab: BrowserTab) {
  move(tab, "Pip in the West porch", "East porch")
  move(tab, "Pip in the East porch", "Attic")
  pass(tab, 3)
}

test "two tabs that play at once keep their own games, and both their wins" {
  (one, other) = (open_tab("/?nest=1"), open_tab("/?nest=2"))
  move(one, "Pip in the West porch", "Attic")
  move(other, "Moss in the Hall", "West porch")
  pass(other, 6)
  pass(one, 4)
  pass(other, 1)
  expect best_stars(one, 1) == "3 of 3 stars" and best_stars(one, 2) == "3 of 3 stars"
}

test "a win keeps the results that another tab saved while this one was asleep" {
  tab = open_tab("/")
  (earlier, kept) = each((1, 1), (5, 2))
  tab.store(
    :local,
    "records",
    "\{\"fewest_moves\":\{\"wild-7\":3,\"1\":{earlier}}}",
    is_heard: false,
  )
  win_with_a_detour(tab)
  expect tab.stored(:local, "records") == "\{\"fewest_moves\":\{\"wild-7\":3,\"1\":{kept}}}"
}

test "a win that's only forecast isn't saved" {
  tab = open_tab("/")
  move(tab, "Pip in the West porch", "Attic")
  pass(tab, 3)
  expect tab.is_visible("All hatch together on turn 5!") and tab.stored(:local, "records") is none
  pass(tab, 1)
  tab.click("Undo")
  expect tab.stored(:local, "records") == `{"fewest_moves":{"1":1}}`
}

test "a game outlasts a reload, though another nest was played in another tab" {
  (one, other) = (open_tab("/?nest=4"), open_tab("/?nest=2"))
  move(one, "Odo in the Cellar", "West porch")
  pass(other, 1)
  one.reload()
  expect turns_played(one) == 1 and one.is_visible("Odo in the West porch")
}

test "whatever two tabs do, each nest opens as it was last left" {
  set_time_limit(120s)
  tabs = [open_tab("/"), open_tab("/")]
  var turns = Map<Int, Int>(), dice = random.new(each(0..3))
  for _ in 0..12 {
    (tab, nest) = (tabs[dice.below(2)], [1, 3, 10][dice.below(3)])
    tab.visit("/?nest={nest}")
    expect turns_played(tab) == (turns.get(nest) else 0)
    for _ in 0..dice.below(3) {
      tab.press(if dice.chance(0.7) { "n" } else { "u" })
    }

    turns[nest] = turns_played(tab)
  }
}

test "going from one finished nest to another shows its own results" {
  tab = open_tab("/?nest=1")
  pass(tab, 8)
  report = each("Growth", "Ahead or behind", "Turn by turn")
  tab.click(report)
  shown = tab.screen()
  tab.click("Nest 10")
  pass(tab, 11)
  tab.click(report)
  tab.click("Nest 1")
  expect tab.screen() == shown
}

test "a win comes back if another tab saves over it in the same instant" {
  tab = open_tab("/")
  win_with_a_detour(tab)
  tab.store(:local, "records", `{"fewest_moves":{"2":1}}`)
  expect best_stars(tab, 1) == "2 of 3 stars" and best_stars(tab, 2) == "3 of 3 stars"
}

test "a win that's showing is on record, whatever became of the first save" {
  tab = open_tab("/")
  win_with_a_detour(tab)
  cases: List<(Text?, Text)> = [
    (none, `{"fewest_moves":{"1":2}}`),
    ("nonsense", `{"fewest_moves":{"1":2}}`),
    (`{"fewest_moves":{"1":5}}`, `{"fewest_moves":{"1":2}}`),
    (`{"fewest_moves":{"1":1}}`, `{"fewest_moves":{"1":1}}`),
    (`{"fewest_moves":{"wild-7":3}}`, `{"fewest_moves":{"wild-7":3,"1":2}}`),
  ]
  (found, mended) = cases[each(0..5)]
  is_heard = each(true, false)
  tab.store(:local, "records", found, is_heard: is_heard)
  expect best_stars(tab, 1) != "0 of 3 stars"

  // An open page passes over text that it can't read, and goes on showing the records that it had.
  if not is_heard or found == "nonsense" { tab.reload() }
  expect tab.stored(:local, "records") == mended
}

test "a nest reopens with its plan and its coming turn" {
  tab = plan_for_the_queen()
  go_to(tab, each(1, 3, 8))
  shown = tab.screen()
  tab.reload()
  expect tab.screen() == shown
  tab.click("Nest 9")
  expect premise(tab) == "If you leave the nest alone"
  pass(tab, 1)
  tab.click("Nest 10")
  expect tab.screen() == shown and verdict(tab) == "All hatch together on turn 8!"
  expect best_stars(tab, 10) == "0 of 3 stars"
}

test "a game that was saved before there were plans opens with nothing to come" {
  tab = open_tab("/")
  tab.store(
    :local,
    "bookmark",
    `{"nest":"1","moves":[{"carry":[0,0]},"wait"],"set_aside":{"2":[{"carry":[1,2]},"wait"]}}`,
  )
  for (nest, first) in [(1, "Carry Pip to the Attic"), (2, "Carry Moss to the West porch")] {
    tab.visit("/?nest={nest}")
    expect turns_played(tab) == 2 and premise(tab) == "If you leave the nest alone"
    go_to(tab, 1)
    expect play_button(tab) == first
  }
}

test "a saved plan that doesn't fit its nest or its game is dropped, and the game is kept" {
  tab = open_tab("/")
  plan = each(
    `["wait",{"carry":[3,0]}]`,
    `["wait",{"carry":[0,6]}]`,
    `["wait",{"shift":[0,10]}]`,
    `[{"carry":[0,0]},{"carry":[0,1]}]`,
  )
  tab.store(:local, "bookmark", `{"nest":"1","moves":["wait"],"plans":{"1":` + plan + "}}")
  tab.reload()
  expect turns_played(tab) == 1 and premise(tab) == "If you leave the nest alone"
  expect tab.is_visible("Pip in the West porch")
}

test "a win that was saved under par 3 is kept, with its stars by the true par" {
  tab = open_tab("/")
  tab.store(
    :local,
    "bookmark",
    `{"nest":"wild-9","moves":["wait",{"shift":[4,10]},{"carry":[3,3]},"wait",{"carry":[5,5]},"wait","wait"],"set_aside":{}}`,
  )
  tab.store(:local, "records", `{"fewest_moves":{"wild-9":3,"wild-2":4}}`)
  tab.visit("/?nest=wild-9")
  expect tab.is_visible("All 6 hatched together on turn 7!") and stars_won(tab) == "2 of 3 stars"
  expect score(tab) == "3 moves · par 1"
  expect tab.stored(:local, "records") == `{"fewest_moves":{"wild-9":3,"wild-2":4}}`
}

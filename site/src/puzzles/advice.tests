import random
import test_tabs { css, open_tab }
import ../rules/samples { can_win, played_at_random }
import ../testing/readings { in_hand, prompt, score, stars_won, turn }
import ../testing/steps { follow_hints, go_to, move, pass, run_out_the_day }
import ./campaign { levels }

test "after a stray first move, following the hints still wins" {
  set_time_limit(120s)
  level = levels[each(0..levels.size)]
  var day = Day(level.dawn), adviser = Adviser(level)
  expect day.play(level.dawn.allowed_moves()[2])
  for _ in 0..=12 {
    if day.now().is_over() { break }
    match adviser.advise(day) {
      :play(step, _) => expect day.play(step)
      :go_back(earlier) => day.rewind(earlier)
    }
  }

  expect day.is_won()
}

test "a hint to undo stops at the latest turn with a win in two moves, or on a known win" {
  set_time_limit(120s)
  seed = each(0..20)
  level = levels[seed % 10]
  var day = played_at_random(Day(level.dawn), seed), adviser = Adviser(level)
  day.rewind(3 + random.new(seed).below(day.turn() - 3))
  :go_back(kept) = adviser.advise(day) else return

  // The nest's own solution is all that a new adviser knows.
  var expected = day.turn() - 1
  while day.moves[..expected] != (level.solution + List.filled(12, Move.wait))[..expected] {
    if not day.nests[expected].any_hatched() and can_win(day.nests[expected], 2) { break }
    expected -= 1
  }

  expect kept == expected
  day.rewind(kept)
  expect adviser.advise(day) is :play(_, _)
}

test "the search finds a win by itself, even one that takes three or four moves" {
  set_time_limit(120s)
  expect solve(Day(levels[each(0..levels.size)].dawn)) is not none
}

test "a hint sets up its move and shows its forecast, without making it" with test_tabs {
  tab = open_tab("/?nest=5")
  tab.click("Hint")
  expect prompt(tab) == "Carry Moss to the East porch. You'll need 1 more move after that."
  expect tab.is_visible("If you carry Moss to the East porch, then wait") and turn(tab) == 0
  tab.click("Carry Moss to the East porch")
  tab.click("Hint")
  expect prompt(tab) == "Wait a turn. You'll need 1 more move after that."
  pass(tab, 1)
  tab.click("Hint")
  expect prompt(tab) == "Plug the east door, and then let the day run."
  expect in_hand(tab) == "Plug in the East porch–Pantry tunnel"
  expect tab.is_visible("All hatch together on turn 9!")
}

const no_way = "The nurses can't see a way from here. They know one if you undo"

test "when no win is found, the hint says how far to go back" with test_tabs {
  tab = open_tab("/")
  move(tab, "Pip in the West porch", "Attic")
  move(tab, "Pip in the Attic", "Cellar")
  pass(tab, 3)
  tab.click("Hint")
  expect prompt(tab) == "{no_way} 3 turns."
}

test "a hint to undo keeps a good move that isn't in the nest's own solution" with test_tabs {
  tab = open_tab("/?nest=6")
  go_to(tab, 6)
  move(tab, "Plug in the top door", "The east door")
  pass(tab, 1)
  tab.click("Hint")
  expect prompt(tab) == "{no_way} 1 turn."
  for button in ["Undo", "Hint"] { tab.click(button) }
  expect prompt(tab) == "Plug the west door, and then let the day run."
  run_out_the_day(tab)
  expect stars_won(tab) == "3 of 3 stars"
}

test "a hint to undo keeps the waits after which two moves still win" with test_tabs {
  tab = open_tab("/?nest=3")
  go_to(tab, 7)
  tab.click("Hint")
  expect prompt(tab) == "{no_way} 1 turn."
}

test "a hint to undo goes back as many turns as it takes" with test_tabs {
  tab = open_tab("/?nest=2")
  go_to(tab, 2)
  move(tab, "Moss in the Hall", "Nursery")
  go_to(tab, 5)
  move(tab, "Pip in the Attic", "West porch")
  go_to(tab, 9)
  tab.click("Hint")
  expect prompt(tab) == "{no_way} 3 turns."
  for key in ["u", "u", "u", "h"] { tab.press(key) }
  expect prompt(tab) == "Carry Pip to the Attic, and then let the day run."
}

test "a hint's win of four moves is remembered for the hints that follow" with test_tabs {
  tab = open_tab("/?nest=wild-5")
  pass(tab, 1)
  move(tab, css(".target[aria-label^=Odo]"), "Cellar")
  tab.click("Hint")
  expect prompt(tab)
    == "Carry Odo to the West porch. The nurses know a way with 3 more moves after that."
  for key in ["n", "h"] { tab.press(key) }
  expect prompt(tab) == "Carry Pip to the Cellar. You'll need 2 more moves after that."
  follow_hints(tab)
  expect tab.is_visible(css(".outcome.won")) and score(tab) == "5 moves · par 3"
}

test "once the brood is lined up, a hint asks for no more moves" with test_tabs {
  // The last of the three moves that this nest was dug around isn't needed.
  tab = open_tab("/?nest=wild-26")
  pass(tab, 1)
  move(tab, "Moss in the West porch", "Hall")
  move(tab, "Plug in the Hall–Cellar tunnel", "The Attic–West porch tunnel")
  expect prompt(tab).starts_with("They're lined up.") and score(tab) == "2 moves · par 1"
  tab.click("Hint")
  expect prompt(tab) == "There's nothing left to do but let the day run."
}

test "hints don't cost a star when one more move would make par" with test_tabs {
  tab = open_tab("/?nest=4")
  move(tab, "Odo in the Cellar", "West porch")
  follow_hints(tab)
  expect stars_won(tab) == "3 of 3 stars"
}

test "hints find two moves that win, though both come late in the day" with test_tabs {
  tab = open_tab("/?nest=6")
  pass(tab, 1)
  follow_hints(tab)
  expect stars_won(tab) == "3 of 3 stars" and score(tab) == "2 moves · par 2"
}

test "hints find two moves that win, though the page is reloaded before each" with test_tabs {
  tab = open_tab("/?nest=8")
  move(tab, "Plug in the East porch–Pantry tunnel", "The top door")
  follow_hints(tab, reloads: each(false, true))
  expect stars_won(tab) == "3 of 3 stars" and score(tab) == "3 moves · par 3"
}

test "a hint doesn't say to undo when two moves would win" with test_tabs {
  tab = open_tab("/?nest=wild-13")
  move(tab, "Plug in the East porch–Pantry tunnel", "The east door")
  tab.click("Hint")
  expect prompt(tab) == "Plug the top door. You'll need 1 more move after that."
  expect in_hand(tab) == "Plug in the east door"
  for key in ["n", "h", "n", "h"] { tab.press(key) }
  expect turn(tab) == 3 and prompt(tab) == "Plug the west door, and then let the day run."
  follow_hints(tab)
  expect tab.has_text(css(".outcome"), "hatched together on turn 9!")
  expect stars_won(tab) == "2 of 3 stars" and score(tab) == "3 moves · par 2"
}

test "a plan of four moves is only said to be known" with test_tabs {
  tab = open_tab("/?nest=10")
  tab.click("Hint")
  expect prompt(tab)
    == "Carry Pip to the West porch. The nurses know a way with 3 more moves after that."
  expect score(tab) == "0 moves · par 4"
  for key in ["n", "h"] { tab.press(key) }
  expect prompt(tab) == "Carry Bea to the Attic. You'll need 2 more moves after that."
}

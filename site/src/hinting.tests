// Hints on the page. The adviser behind them is tested in puzzles/advice.tests.
import test_tabs { BrowserTab, css, open_tab }
import ./testing/devices { open_touch_screen }
import ./testing/games { plan_for_the_queen, plug_the_spring }
import ./testing/readings {
  in_hand, play_button, premise, prompt, score, stars_won, to_come, turns_played, verdict,
}
import ./testing/steps { follow_hints, go_to, move, pass, play_a_hint, run_out_the_day }

with test_tabs

// What a hint says

test "a hint sets up its move and shows its forecast, without making it" {
  tab = open_tab("/?nest=5")
  tab.click("Hint")
  expect prompt(tab) == "Carry Moss to the East porch. You'll need 1 more move after that."
  expect tab.is_visible("If you carry Moss to the East porch, then wait") and turns_played(tab) == 0
  tab.click("Carry Moss to the East porch")
  tab.click("Hint")
  expect prompt(tab) == "Wait a turn. You'll need 1 more move after that."
  pass(tab, 1)
  tab.click("Hint")
  expect prompt(tab) == "Plug the east door, and then let the day run."
  expect in_hand(tab) == "Plug in the East porch–Pantry tunnel"
  expect tab.is_visible("All hatch together on turn 9!")
}

test "a plan of four moves is only said to be known" {
  tab = open_tab("/?nest=10")
  tab.click("Hint")
  expect prompt(tab)
    == "Carry Pip to the West porch. The nurses know a way with 3 more moves after that."
  expect score(tab) == "0 moves · par 4"
  for key in ["n", "h"] { tab.press(key) }
  expect prompt(tab) == "Carry Bea to the Attic. You'll need 2 more moves after that."
}

test "once the brood is lined up, a hint asks for no more moves" {
  // The last of the three moves that this nest was dug around isn't needed.
  tab = open_tab("/?nest=wild-26")
  pass(tab, 1)
  move(tab, "Moss in the West porch", "Hall")
  move(tab, "Plug in the Hall–Cellar tunnel", "The Attic–West porch tunnel")
  expect prompt(tab).starts_with("They're lined up.") and score(tab) == "2 moves · par 1"
  tab.click("Hint")
  expect prompt(tab) == "There's nothing left to do but let the day run."
}

// The wins that hints lead to

test "a hint's win of four moves is remembered for the hints that follow" {
  tab = open_tab("/?nest=wild-5")
  pass(tab, 1)
  move(tab, css(".target[aria-label^=Odo]"), "Cellar")
  tab.click("Hint")
  expect prompt(tab)
    == "Carry Odo to the West porch. The nurses know a way with 3 more moves after that."
  for key in ["n", "h"] { tab.press(key) }
  expect prompt(tab) == "Carry Pip to the Cellar. You'll need 2 more moves after that."
  follow_hints(tab)
  expect tab.is_visible(css(".outcome.won")) and score(tab) == "5 moves · par 3"
}

test "hints don't cost a star when one more move would make par" {
  tab = open_tab("/?nest=4")
  move(tab, "Odo in the Cellar", "West porch")
  follow_hints(tab)
  expect stars_won(tab) == "3 of 3 stars"
}

test "hints find two moves that win, though both come late in the day" {
  tab = open_tab("/?nest=6")
  pass(tab, 1)
  follow_hints(tab)
  expect stars_won(tab) == "3 of 3 stars" and score(tab) == "2 moves · par 2"
}

test "hints find two moves that win, though the page is reloaded before each" {
  tab = open_tab("/?nest=8")
  move(tab, "Plug in the East porch–Pantry tunnel", "The top door")
  follow_hints(tab, reloads: each(false, true))
  expect stars_won(tab) == "3 of 3 stars" and score(tab) == "3 moves · par 3"
}

test "a hint doesn't say to undo when two moves would win" {
  tab = open_tab("/?nest=wild-13")
  move(tab, "Plug in the East porch–Pantry tunnel", "The east door")
  tab.click("Hint")
  expect prompt(tab) == "Plug the top door. You'll need 1 more move after that."
  expect in_hand(tab) == "Plug in the east door"
  for key in ["n", "h", "n", "h"] { tab.press(key) }
  expect turns_played(tab) == 3 and prompt(tab) == "Plug the west door, and then let the day run."
  follow_hints(tab)
  expect tab.has_text(css(".outcome"), "hatched together on turn 9!")
  expect stars_won(tab) == "2 of 3 stars" and score(tab) == "3 moves · par 2"
}

test "hints from dawn make a wild par of one" {
  tab = open_tab("/?nest=wild-9")
  tab.click("Hint")
  expect prompt(tab) == "Wait a turn. You'll need 1 more move after that."
  for key in ["n", "h", "n", "h", "n", "h"] { tab.press(key) }
  expect prompt(tab) == "Plug the spring tunnel, and then let the day run."
  expect in_hand(tab) == "Plug in the Attic–West porch tunnel"
  follow_hints(tab)
  expect tab.is_visible("All 6 hatched together on turn 7!") and stars_won(tab) == "3 of 3 stars"
  expect score(tab) == "1 move · par 1"
}

test "hints still know the three moves that a nest was dug around" {
  // Waiting loses this nest's win in two, and the search alone would then take five.
  tab = open_tab("/?nest=wild-449")
  tab.click("Wait a turn")
  follow_hints(tab)
  expect stars_won(tab) == "2 of 3 stars" and score(tab) == "3 moves · par 2"
}

// Hints to undo

const no_way = "The nurses can't see a way from here. They know one if you undo"

test "when no win is found, the hint says how far to go back" {
  tab = open_tab("/")
  move(tab, "Pip in the West porch", "Attic")
  move(tab, "Pip in the Attic", "Cellar")
  pass(tab, 3)
  tab.click("Hint")
  expect prompt(tab) == "{no_way} 3 turns."
}

test "a hint to undo keeps a good move that isn't in the nest's own solution" {
  tab = open_tab("/?nest=6")
  go_to(tab, 6)
  move(tab, "Plug in the top door", "The east door")
  pass(tab, 1)
  tab.click("Hint")
  expect prompt(tab) == "{no_way} 1 turn."
  for button in ["Undo", "Hint"] { tab.click(button) }
  expect prompt(tab) == "Plug the west door, and then let the day run."
  run_out_the_day(tab)
  expect stars_won(tab) == "3 of 3 stars"
}

test "a hint to undo keeps the waits after which two moves still win" {
  tab = open_tab("/?nest=3")
  go_to(tab, 7)
  tab.click("Hint")
  expect prompt(tab) == "{no_way} 1 turn."
}

test "a hint to undo goes back as many turns as it takes" {
  tab = open_tab("/?nest=2")
  go_to(tab, 2)
  move(tab, "Moss in the Hall", "Nursery")
  go_to(tab, 5)
  move(tab, "Pip in the Attic", "West porch")
  go_to(tab, 9)
  tab.click("Hint")
  expect prompt(tab) == "{no_way} 3 turns."
  for key in ["u", "u", "u", "h"] { tab.press(key) }
  expect prompt(tab) == "Carry Pip to the Attic, and then let the day run."
}

test "a hint to undo replaces nothing" {
  tab = open_tab("/")
  go_to(tab, 7)
  move(tab, "Pip in the West porch", "Attic")
  go_to(tab, 6)
  tab.click("Hint")
  expect prompt(tab).starts_with("The nurses can't see a way") and not prompt(tab).contains("plan")
  expect premise(tab) == "If you follow the plan"
  pass(tab, 1)
  expect to_come(tab) == ["Turn 7 Carry Pip to the Attic"]
}

// Hints, the hand and the plan

test "pointing away brings a hint's forecast back" {
  tab = open_tab("/")
  tab.click("Hint")
  tab.hover(each("Cellar", "Attic"))
  tab.hover(css("h1"))
  expect play_button(tab) == "Carry Pip to the Attic"
  expect verdict(tab) == "All hatch together on turn 5!"
}

test "a hinted wait changes nothing until it's played, and then drops the plan" {
  tab = open_tab("/?nest=wild-9")
  plug_the_spring(tab)
  go_to(tab, 1)
  (shown, saved) = (tab.screen(), tab.stored(:local, "bookmark"))
  tab.click("Hint")
  expect prompt(tab)
    == "Wait a turn. You'll need 1 more move after that. This will replace your plan."
  expect premise(tab) == "If you leave the nest alone" and play_button(tab) == "Wait a turn"
  expect to_come(tab).size == 1 and tab.stored(:local, "bookmark") == saved
  tab.press("escape")
  expect tab.screen() == shown

  play_a_hint(tab)
  expect turns_played(tab) == 1 and score(tab) == "0 moves · par 1" and to_come(tab).is_empty()
  follow_hints(tab)
  expect stars_won(tab) == "3 of 3 stars"
}

test "a click that's refused dismisses a hinted wait, and brings the plan back" {
  tab = open_tab("/?nest=wild-9")
  plug_the_spring(tab)
  go_to(tab, 1)
  tab.click("Hint")
  expect prompt(tab).starts_with("Wait a turn.")
  expect verdict(tab) == "Hatching runs from turn 7 to past dusk."
  tab.click("The top door")
  expect premise(tab) == "If you follow the plan"
  expect verdict(tab) == "Hatching runs from turn 4 to turn 7."
  tab.press("n")
  expect score(tab) == "1 move · par 1"
}

const warning = "Carry Pip to the Attic, and then let the day run. This will replace your plan."

// Nest 1 at dawn, with its hint showing, and a move on turn 2 that would spoil it.
fn hint_over_a_bad_plan(tab: BrowserTab) {
  go_to(tab, 2)
  move(tab, "Bea in the Pantry", "Cellar")
  go_to(tab, 1)
  tab.click("Hint")
  expect prompt(tab) == warning and premise(tab) == "If you carry Pip to the Attic, then wait"
}

test "however a hinted move is played, it drops the moves to come" {
  set_time_limit(120s)
  tab = open_tab("/")
  hint_over_a_bad_plan(tab)
  match each(0..5) {
    0 => tab.press("n")
    1 => tab.click("Carry Pip to the Attic")
    2 => {
      for spot in ["Cellar", "Attic"] { tab.hover(spot) }
      tab.click("Attic")
    }
    3 => tab.drag("Pip in the West porch", "Attic")
    else => {}
  }

  run_out_the_day(tab)
  expect stars_won(tab) == "3 of 3 stars"
}

test "a move that's made in a hint's place keeps the plan" {
  tab = open_tab("/")
  hint_over_a_bad_plan(tab)
  tab.hover("East porch")
  expect premise(tab) == "If you carry Pip to the East porch, then follow the plan"
  tab.click("East porch")
  expect to_come(tab) == ["Turn 2 Carry Bea to the Cellar"]
}

test "a finger or Tab can point elsewhere, and come back to the hint" {
  tab = open_touch_screen("/")
  hint_over_a_bad_plan(tab)
  tab.tap("Cellar")
  expect play_button(tab) == "Carry Pip to the Cellar"
  tab.tap("Attic")
  expect prompt(tab) == warning and premise(tab) == "If you carry Pip to the Attic, then wait"

  tab.focus("Bea in the Pantry")
  tab.press("tab")
  expect play_button(tab) == "Carry Pip to the Cellar"
  tab.press(each("tab", "shift+tab"))
  expect prompt(tab) == warning and premise(tab) == "If you carry Pip to the Attic, then wait"
}

test "any other choice dismisses a hint" {
  tab = open_tab("/")
  hint_over_a_bad_plan(tab)
  tab.click(
    each("Pip in the West porch", "Moss in the Hall", "The top door", "Go to turn 1", "Later")
  )
  expect prompt(tab) != warning and premise(tab) == "If you follow the plan"
  tab.press("n")
  expect score(tab) == "0 moves · par 1" and to_come(tab).size == 1
}

test "a hint replaces the plan even if it's the move that was planned" {
  tab = plan_for_the_queen()
  play_a_hint(tab)
  expect tab.is_visible("Pip in the West porch") and to_come(tab).is_empty()
}

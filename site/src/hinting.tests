// How hints and the plan get along.
import test_tabs { BrowserTab, css, open_tab }
import ./testing/devices { open_touch_screen }
import ./testing/games { plan_for_the_queen, plug_the_spring }
import ./testing/readings { play_button, premise, prompt, score, stars_won, to_come, turn, verdict }
import ./testing/steps { follow_hints, go_to, move, pass, play_a_hint, run_out_the_day }

with test_tabs

test "a hinted wait changes nothing until it's played, and then drops the plan" {
  tab = open_tab("/?nest=wild-9")
  plug_the_spring(tab)
  go_to(tab, 1)
  (shown, saved) = (tab.screen(), tab.stored(:local, "bookmark"))
  tab.click("Hint")
  expect prompt(tab)
    == "Wait a turn. You'll need 1 more move after that. This will replace your plan."
  expect premise(tab) == "If you leave the nest alone" and play_button(tab) == "Wait a turn"
  expect to_come(tab).size == 1 and tab.stored(:local, "bookmark") == saved
  tab.press("escape")
  expect tab.screen() == shown

  play_a_hint(tab)
  expect turn(tab) == 1 and score(tab) == "0 moves · par 1" and to_come(tab).is_empty()
  follow_hints(tab)
  expect stars_won(tab) == "3 of 3 stars"
}

test "pointing away brings a hint's forecast back" {
  tab = open_tab("/")
  tab.click("Hint")
  tab.hover(each("Cellar", "Attic"))
  tab.hover(css("h1"))
  expect play_button(tab) == "Carry Pip to the Attic"
  expect verdict(tab) == "All hatch together on turn 5!"
}

const warning = "Carry Pip to the Attic, and then let the day run. This will replace your plan."

// Nest 1 at dawn, with its hint showing, and a move on turn 2 that would spoil it.
fn hint_over_a_bad_plan(tab: BrowserTab) {
  go_to(tab, 2)
  move(tab, "Bea in the Pantry", "Cellar")
  go_to(tab, 1)
  tab.click("Hint")
  expect prompt(tab) == warning and premise(tab) == "If you carry Pip to the Attic, then wait"
}

test "however a hinted move is played, it drops the moves to come" {
  set_time_limit(120s)
  tab = open_tab("/")
  hint_over_a_bad_plan(tab)
  match each(0..5) {
    0 => tab.press("n")
    1 => tab.click("Carry Pip to the Attic")
    2 => {
      for spot in ["Cellar", "Attic"] { tab.hover(spot) }
      tab.click("Attic")
    }
    3 => tab.drag("Pip in the West porch", "Attic")
    else => {}
  }

  run_out_the_day(tab)
  expect stars_won(tab) == "3 of 3 stars"
}

test "a move that's made in a hint's place keeps the plan" {
  tab = open_tab("/")
  hint_over_a_bad_plan(tab)
  tab.hover("East porch")
  expect premise(tab) == "If you carry Pip to the East porch, then follow the plan"
  tab.click("East porch")
  expect to_come(tab) == ["Turn 2 Carry Bea to the Cellar"]
}

test "a finger or Tab can point elsewhere, and come back to the hint" {
  tab = open_touch_screen("/")
  hint_over_a_bad_plan(tab)
  tab.tap("Cellar")
  expect play_button(tab) == "Carry Pip to the Cellar"
  tab.tap("Attic")
  expect prompt(tab) == warning and premise(tab) == "If you carry Pip to the Attic, then wait"

  tab.focus("Bea in the Pantry")
  tab.press("tab")
  expect play_button(tab) == "Carry Pip to the Cellar"
  tab.press(each("tab", "shift+tab"))
  expect prompt(tab) == warning and premise(tab) == "If you carry Pip to the Attic, then wait"
}

test "any other choice dismisses a hint" {
  tab = open_tab("/")
  hint_over_a_bad_plan(tab)
  tab.click(
    each("Pip in the West porch", "Moss in the Hall", "The top door", "Go to turn 1", "Later")
  )
  expect prompt(tab) != warning and premise(tab) == "If you follow the plan"
  tab.press("n")
  expect score(tab) == "0 moves · par 1" and to_come(tab).size == 1
}

test "a hint replaces the plan even if it's the move that was planned" {
  tab = plan_for_the_queen()
  play_a_hint(tab)
  expect tab.is_visible("Pip in the West porch") and to_come(tab).is_empty()
}

test "a hint to undo replaces nothing" {
  tab = open_tab("/")
  go_to(tab, 7)
  move(tab, "Pip in the West porch", "Attic")
  go_to(tab, 6)
  tab.click("Hint")
  expect prompt(tab).starts_with("The nurses can't see a way") and not prompt(tab).contains("plan")
  expect premise(tab) == "If you follow the plan"
  pass(tab, 1)
  expect to_come(tab) == ["Turn 7 Carry Pip to the Attic"]
}

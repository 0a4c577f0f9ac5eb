import test_tabs { css, open_tab, wait }
import ./testing/games { plan_for_the_queen, plug_the_spring }
import ./testing/readings {
  best_stars, blocked, coming_turn, play_button, premise, score, stars_won, to_come, turns_played,
  verdict,
}
import ./testing/steps { go_to, move, pass, run_out_the_day }

with test_tabs

test "going back keeps every move, and only playing the last turn earns stars" {
  tab = plan_for_the_queen()
  expect turns_played(tab) == 0 and score(tab) == "0 moves · par 4"
  expect premise(tab) == "If you follow the plan"
  expect verdict(tab) == "All hatch together on turn 8!" and tab.is_disabled("Go to turn 9")
  expect play_button(tab) == "Carry Pip to the West porch"
  expect tab.attribute(css(".preview"), "transform") == tab.attribute("West porch", "transform")

  go_to(tab, 8)
  expect turns_played(tab) == 7
    and score(tab) == "4 moves · par 4"
    and tab.count(css(".nurse")) == 0
  expect premise(tab) == "If you leave the nest alone" and tab.stored(:local, "records") is none

  go_to(tab, each(1, 8))
  run_out_the_day(tab)
  expect stars_won(tab) == "3 of 3 stars"
  expect tab.texts(css(".stories li"))[3]
    == "Odo lost ground in the Pantry on turn 1, and gained ground in the Pantry on turns 2–6."
}

test "a move that's pointed at, and then made, replaces only the coming turn's" {
  tab = plan_for_the_queen()
  tab.click("Pip in the Attic")
  expect premise(tab) == "If you follow the plan"
  tab.click("Una in the Nursery")
  tab.hover("Cellar")
  expect premise(tab) == "If you carry Una to the Cellar, then follow the plan"
  tab.click("Cellar")
  go_to(tab, 1)
  expect play_button(tab) == "Carry Una to the Cellar"

  go_to(tab, 4)
  expect play_button(tab) == "Plug the spring tunnel"
  tab.click("Pip in the Attic")
  tab.hover("Nursery")
  expect premise(tab) == "If you carry Pip to the Nursery, then wait"
}

test "a blocked move that has been passed works again when its way is cleared" {
  tab = plan_for_the_queen()
  move(tab, "Una in the Nursery", "Cellar")
  pass(tab, 1)
  tab.press("n")
  expect turns_played(tab) == 3
    and score(tab) == "1 move · par 4"
    and tab.is_visible("Bea in the Hall")
  go_to(tab, 1)
  move(tab, "Pip in the Attic", "West porch")
  expect verdict(tab) == "All hatch together on turn 8!"
}

test "the charts and the diary show a blocked move as a wait" {
  tab = plan_for_the_queen()
  move(tab, "Una in the Nursery", "Cellar")
  run_out_the_day(tab)
  expect tab.texts(css(".move")) == ["carry", "plug"]
  tab.click("Turn by turn")
  expect tab.texts(css("td.wrap"))[..4]
    == ["Carry Una to the Cellar", "Wait a turn", "Wait a turn", "Plug the spring tunnel"]
}

test "a move that's planned for after the day's end isn't counted" {
  tab = open_tab("/?nest=wild-9")
  go_to(tab, 9)
  move(tab, css(".target[aria-label^=Una]"), "Hall")
  go_to(tab, 4)
  plug_the_spring(tab)
  expect blocked(tab) == ["Turn 9", "The day is over."]
  run_out_the_day(tab)
  expect turns_played(tab) == 7
    and score(tab) == "1 move · par 1"
    and stars_won(tab) == "3 of 3 stars"
  expect tab.stored(:local, "records") == `{"fewest_moves":{"wild-9":1}}`
}

test "the diary keeps every move, Undo forgets one, and Restart forgets them all" {
  tab = open_tab("/?nest=6")
  go_to(tab, 6)
  move(tab, "Plug in the top door", "The east door")
  move(tab, "Plug in the east door", "The west door")
  expect stars_won(tab) == "3 of 3 stars"
  tab.click("Turn by turn")
  tab.click("Play turn 6 again")
  expect play_button(tab) == "Plug the east door" and to_come(tab).size == 2
  expect verdict(tab) == "All hatch together on turn 7!"

  tab.click("Plug the east door")
  tab.click("Undo")
  expect to_come(tab) == ["Turn 7 Shift the plug from the east door to the west door"]
  expect blocked(tab) == ["Turn 7", "There's no plug in that tunnel to pick up."]
  expect premise(tab) == "If you follow the plan" and play_button(tab) == "Wait a turn"
  expect verdict(tab) == "Hatching runs from turn 7 to turn 8."

  go_to(tab, each(1, 6))
  tab.click("Restart")
  expect premise(tab) == "If you leave the nest alone" and tab.is_disabled("Restart")
  expect best_stars(tab, 6) == "3 of 3 stars"
}

test "going to a turn empties the hand, and pauses a running day" {
  tab = plan_for_the_queen()
  tab.click(each("Pip in the Attic", "Let the day run"))
  coming = each(1, 2, 6)
  go_to(tab, coming)
  wait(3s)
  expect coming_turn(tab) == coming and tab.count(css(".target.open")) == 0
}

test "a longer forecast that's only pointed at is no way to go past the plan's end" {
  tab = plan_for_the_queen()
  tab.click("Bea in the Hall")
  tab.press_in("Cellar", "enter")
  expect verdict(tab).ends_with("past dusk.")
  expect tab.is_enabled("Go to turn 8") and tab.is_disabled("Go to turn 9")
}

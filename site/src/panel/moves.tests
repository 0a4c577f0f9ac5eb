import test_tabs { css, open_tab, wait }
import ../testing/devices { open_touch_screen }
import ../testing/games { plan_for_the_queen, plug_the_spring }
import ../testing/readings { blocked, premise, score, stars_won, to_come, turns_played, verdict }
import ../testing/selectors { edit_button }
import ../testing/steps { go_to, move, run_out_the_day }

with test_tabs

test "the moves to come are listed with their turns" {
  tab = plan_for_the_queen()
  coming = each(1..=5)
  go_to(tab, coming)
  all: List<Text> = [
    "Turn 1 Carry Pip to the West porch",
    "Turn 2 Carry Bea to the Attic",
    "Turn 3 Carry Moss to the Hall",
    "Turn 4 Shift the plug from the West porch–Granary tunnel to the spring tunnel",
  ]
  expect to_come(tab) == all[coming - 1..] and blocked(tab).is_empty()
}

test "removing a move blocks the one that needed it, until it's made again" {
  tab = plan_for_the_queen()
  tab.click(edit_button(2, "Remove"))
  expect blocked(tab) == ["Turn 3", "That chamber is taken."] and tab.is_focused(css(".to-come"))
  expect verdict(tab) == "Hatching runs from turn 7 to turn 11."
  go_to(tab, 5)
  expect score(tab) == "2 moves · par 4" and tab.is_visible("Moss in the East porch")

  tab.reload()
  go_to(tab, 2)
  tab.click("Bea in the Hall")
  tab.hover("Attic")
  expect premise(tab) == "If you carry Bea to the Attic, then follow the plan"
  expect verdict(tab) == "All hatch together on turn 8!" and blocked(tab).is_empty()
  tab.click("Attic")
  run_out_the_day(tab)
  expect score(tab) == "4 moves · par 4" and stars_won(tab) == "3 of 3 stars"
}

test "Earlier and Later swap a move with its neighbor" {
  tab = plan_for_the_queen()
  expect tab.is_disabled(edit_button(1, "Earlier"))
  tab.click(edit_button(2, "Later"))
  expect tab.is_focused(edit_button(3, "Later"))
  if each(false, true) { tab.reload() }
  expect to_come(tab)[1..3] == ["Turn 2 Carry Moss to the Hall", "Turn 3 Carry Bea to the Attic"]
  expect blocked(tab) == ["Turn 2", "That chamber is taken."]
  expect verdict(tab) == "Hatching runs from turn 7 to turn 8."
  tab.click(edit_button(3, "Earlier"))
  expect verdict(tab) == "All hatch together on turn 8!"
  go_to(tab, 2)
  expect tab.is_disabled(edit_button(2, "Earlier"))
}

test "the focus stays with a move, all the way to turn 12" {
  tab = open_tab("/?nest=wild-9")
  plug_the_spring(tab)
  go_to(tab, 1)
  expect verdict(tab) == "Hatching runs from turn 4 to turn 7."
  tab.focus("Later")
  for foretold in [
    "Hatching runs from turn 5 to turn 7.",
    "Hatching runs from turn 6 to turn 7.",
    "All hatch together on turn 7!",
    "Hatching runs from turn 7 to turn 8.",
  ] {
    tab.press("enter")
    expect verdict(tab) == foretold and turns_played(tab) == 0
  }

  for _ in 0..9 { tab.press("enter") }
  expect tab.is_disabled(edit_button(12, "Later")) and tab.is_focused(css(".to-come li"))
  tab.press("tab")
  expect tab.is_focused("Earlier")
}

test "quick taps all count" {
  tab = open_touch_screen("/")
  for spot in ["Pip in the West porch", "Attic", "Attic", "Go to turn 1", "Later", "Later"] {
    tab.tap(spot)
  }

  expect to_come(tab) == ["Turn 3 Carry Pip to the Attic"]
}

test "a move that's planned twice has two rows, each with its own buttons" {
  tab = open_tab("/")
  for coming in [3, 1] {
    go_to(tab, coming)
    move(tab, "Pip in the West porch", "Attic")
  }

  go_to(tab, 1)
  tab.focus(edit_button(1, "Later"))
  for _ in 0..3 { tab.press("enter") }
  expect to_come(tab) == ["Turn 2 Carry Pip to the Attic", "Turn 4 Carry Pip to the Attic"]
  expect blocked(tab) == ["Turn 4", "That chamber is taken."]
  tab.press_in(edit_button(2, "Remove"), "enter")
  tab.press("enter")
  expect to_come(tab) == ["Turn 4 Carry Pip to the Attic"] and blocked(tab).is_empty()
}

test "editing empties the hand, and pauses a running day" {
  tab = plan_for_the_queen()
  tab.click(each("Pip in the Attic", "Let the day run"))
  before = turns_played(tab)
  tab.click(edit_button(4, each("Earlier", "Later", "Remove")))
  wait(3s)
  expect turns_played(tab) == before and tab.count(css(".target.open")) == 0
}

test "in a full plan, a move stays in sight as the keys take it from end to end" {
  tab = open_tab("/")
  moves = List.filled_by(12, index => "\{\"shift\":[{index},{index + 1}]}").join(",")
  tab.store(:local, "bookmark", "\{\"plans\":\{\"10\":[{moves}]}}")
  tab.visit("/?nest=10")
  tab.resize(1366, 768)
  list = tab.bounding_box(css(".to-come"))
  for (label, start, end) in [("Later", 1, 11), ("Earlier", 12, 2)] {
    tab.focus(edit_button(start, label))
    for _ in 0..10 { tab.press("enter") }
    button = tab.bounding_box(edit_button(end, label))
    expect tab.is_focused(edit_button(end, label))
    expect list.y <= button.y and button.y + button.height <= list.y + list.height
  }
}

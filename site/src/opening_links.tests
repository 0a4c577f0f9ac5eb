// What a link with a plan does when it's opened.
import test_tabs { css, open_tab, wait }
import ./testing/games { apology, queen_link, welcome }
import ./testing/readings { blocked, prompt, score, stars_won, to_come, turns_played, verdict }
import ./testing/selectors { edit_button }
import ./testing/steps { go_to, move, pass, run_out_the_day }

with test_tabs

test "a link opens at dawn with its moves to come, and earns nothing until they're played" {
  tab = open_tab(queen_link)
  expect prompt(tab) == welcome and turns_played(tab) == 0 and score(tab) == "0 moves · par 4"
  expect to_come(tab).size == 4 and verdict(tab) == "All hatch together on turn 8!"
  expect tab.stored(:local, "records") is none
  run_out_the_day(tab)
  expect stars_won(tab) == "3 of 3 stars" and score(tab) == "4 moves · par 4"
}

test "a link without its last character, or for a nest that lacks its tunnel, isn't used" {
  tab = open_tab(queen_link[..queen_link.size - 1])
  expect prompt(tab) == apology and turns_played(tab) == 0 and to_come(tab).is_empty()
  expect verdict(tab) == "Hatching runs from turn 5 to turn 11."

  other = open_tab(queen_link.replace("nest=10", "nest=1"), browser: "other")
  expect prompt(other) == apology and turns_played(other) == 0 and to_come(other).is_empty()
  expect verdict(other) == "Hatching runs from turn 5 to turn 8."
}

test "a link that's cut anywhere in its plan says so" {
  set_time_limit(120s)
  tab = open_tab("/")
  for size in "/?nest=10&plan".size..queen_link.size {
    tab.visit(queen_link[..size])
    expect prompt(tab) == apology and to_come(tab).is_empty()
  }
}

test "a plan that's garbled, or names one thing more than the nest has, isn't used" {
  word = each("c6.2", "c0.9", "s15.14", "s11.15", "c0.72057594037927936", "%", "%ff", "%00", "<b>")
  tab = open_tab(queen_link.replace("w-end", "{word}-end"))
  expect prompt(tab) == apology and to_come(tab).is_empty()
}

test "a link's moves that the rules forbid are blocked, and pass as waits" {
  tab = open_tab("/?nest=10&plan=c0.7-c0.0-s0.14-s11.11-w-c0.8-w-w-w-w-w-c5.8-end")
  expect blocked(tab) == [
    "Turn 1",
    "A plug blocks the way to that chamber.",
    "Turn 2",
    "That chamber is taken.",
    "Turn 3",
    "There's no plug in that tunnel to pick up.",
    "Turn 4",
    "That tunnel is plugged already.",
    "Turn 6",
    "That one has hatched, and won't be carried.",
    "Turn 12",
    "The day is over.",
  ]
  run_out_the_day(tab)
  expect turns_played(tab) == 11 and score(tab) == "0 moves · par 4"
}

test "a bad link opens the saved game, even a finished one, and leaves it as it was" {
  tab = open_tab("/?nest=10")
  turns = each(2, 11)
  pass(tab, turns)
  saved = tab.stored(:local, "bookmark")
  tab.visit(each("/?nest=10&plan=c0.2", queen_link.replace("nest=10", "nest=queen")))
  expect tab.is_visible(apology)
    and turns_played(tab) == turns
    and tab.stored(:local, "bookmark") == saved
  expect tab.texts(css("h2")) == ["The Queen's Brood"]
}

test "looking at a link keeps the player's own game, whether it's played or only planned" {
  tab = open_tab("/?nest=10")
  move(tab, "Una in the Nursery", "Cellar")
  go_to(tab, each(1, 3))
  own = tab.screen()
  tab.visit(queen_link)
  tab.click("Hint")
  tab.reload()
  expect prompt(tab) == welcome and turns_played(tab) == 0 and to_come(tab).size == 4
  tab.click("Nest 10")
  expect tab.screen() == own
  tab.back()
  expect prompt(tab) == welcome and to_come(tab).size == 4
}

test "a nest that had no game keeps a link's plan" {
  tab = open_tab(queen_link)
  for nest in ["Nest 9", "Nest 10"] { tab.click(nest) }
  expect to_come(tab).size == 4 and prompt(tab) != welcome
}

test "once a link's game has changed, it's the saved one, and a reload keeps it" {
  tab = open_tab("/?nest=10")
  pass(tab, 5)
  tab.visit(queen_link)
  tab.click(
    each("Carry Pip to the West porch", "Go to turn 3", "Restart", edit_button(2, "Remove"))
  )
  shown = tab.screen()
  expect tab.address() == "/?nest=10" and prompt(tab) != welcome
  tab.reload()
  expect tab.screen() == shown
}

test "leaving a link's address behind doesn't interrupt the game, even if it can't be saved" {
  tab = open_tab(queen_link)
  tab.set_storage_full(true)
  tab.press_in(edit_button(4, "Later"), "enter")
  expect tab.is_focused(edit_button(5, "Later")) and tab.address() == "/?nest=10"

  tab.visit(queen_link)
  tab.click("Let the day run")
  wait(1s)
  expect turns_played(tab) == 2 and tab.is_visible("Pause")
}

test "a link that's opened in a second tab leaves the first one's game alone" {
  (one, other) = (open_tab("/?nest=10"), open_tab(queen_link))
  pass(one, 2)
  expect to_come(one).is_empty() and to_come(other).size == 4 and turns_played(other) == 0
  other.reload()
  one.reload()
  expect turns_played(one) == 2 and to_come(one).is_empty() and to_come(other).size == 4
}

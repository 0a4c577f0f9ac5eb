// The question that's asked before a link's plan replaces the player's own game.
import test_tabs { BrowserTab, css, open_tab, wait }
import ./commands
import ./testing/games { queen_link, welcome }
import ./testing/readings {
  coming_turn, premise, prompt, score, stars_won, to_come, turns_played, verdict,
}
import ./testing/selectors { edit_button }
import ./testing/steps { Way, confirm, go_to, move, pass, run_out_the_day, try_out }

with test_tabs

const question = "Replace your own game in this nest?"

fn link_over_own_game() -> BrowserTab {
  tab = open_tab("/?nest=10")
  move(tab, "Una in the Nursery", "Cellar")
  tab.visit(queen_link)
  tab
}

test "Escape goes back to the link's plan, and Keep my game opens the player's own" {
  tab = link_over_own_game()
  saved = tab.stored(:local, "bookmark")
  go_to(tab, 1)
  expect not tab.is_visible(question) and tab.stored(:local, "bookmark") == saved
  go_to(tab, 8)
  expect tab.is_visible(question) and tab.is_focused("Keep my game")
  tab.press("escape")
  expect not tab.is_visible(question) and turns_played(tab) == 0 and to_come(tab).size == 4
  expect tab.address() == queen_link and tab.stored(:local, "bookmark") == saved

  for button in ["Restart", "Keep my game"] { tab.click(button) }
  for _ in 0..2 {
    expect tab.address() == "/?nest=10"
      and turns_played(tab) == 1
      and score(tab) == "1 move · par 4"
    expect verdict(tab) == "Hatching runs from turn 5 to past dusk."
    tab.reload()
  }
}

test "Replace it goes to the chosen turn, and the same plan isn't asked about again" {
  tab = link_over_own_game()
  go_to(tab, 8)
  tab.click("Replace it")
  for _ in 0..2 {
    expect turns_played(tab) == 7 and score(tab) == "4 moves · par 4"
    expect verdict(tab) == "All hatch together on turn 8!"
    tab.reload()
  }

  go_to(tab, 3)
  expect not tab.is_visible(question) and turns_played(tab) == 2
  tab.visit(queen_link)
  run_out_the_day(tab)
  expect stars_won(tab) == "3 of 3 stars"
}

test "a game of only waits is replaced without a question" {
  tab = open_tab("/?nest=10")
  pass(tab, 2)
  tab.visit(queen_link)
  tab.press("n")
  expect not tab.is_visible(question) and tab.is_visible("Pip in the West porch")
}

test "a link of only waits is asked about too, and has nothing to undo" {
  tab = open_tab("/?nest=10")
  move(tab, "Una in the Nursery", "Cellar")
  link = "/?nest=10&plan=w-w-w-w-w-w-w-w-w-w-w-w-end"
  tab.visit(link)
  expect prompt(tab) == welcome and premise(tab) == "If you leave the nest alone"
  for button in ["Undo", "Restart", "Copy link"] { expect tab.is_disabled(button) }
  (shown, saved) = (tab.screen(), tab.stored(:local, "bookmark"))
  tab.press("u")
  expect tab.screen() == shown and tab.stored(:local, "bookmark") == saved and tab.address() == link

  tab.press("n")
  expect tab.is_visible(question)
  tab.click("Replace it")
  for _ in 0..2 {
    expect coming_turn(tab) == 2 and score(tab) == "0 moves · par 4"
    expect verdict(tab) == "Hatching runs from turn 5 to turn 11."
    tab.reload()
  }
}

// Takes the same steps in two browsers. One has nothing to lose, and shows what they're meant to
// do. The other has a game of its own, which mustn't change until the player agrees.
fn expect_to_ask_if_needed(steps: fn(BrowserTab)) {
  (tab, free) = (link_over_own_game(), open_tab(queen_link, browser: "free"))
  (own, linked) = (tab.stored(:local, "bookmark"), free.stored(:local, "bookmark"))
  for one in [tab, free] {
    one.set_frame_rate(4)
    steps(one)
  }

  expect tab.stored(:local, "bookmark") == own and not free.is_visible(question)
  expect tab.is_visible(question) == (free.stored(:local, "bookmark") != linked)
  if not tab.is_visible(question) { return }

  wait(7s)
  expect tab.is_focused("Keep my game") and tab.stored(:local, "bookmark") == own
  tab.click("Replace it")
  wait(7s)
  expect tab.stored(:local, "bookmark") == free.stored(:local, "bookmark")
  expect tab.screen() == free.screen() and tab.address() == free.address()
}

test "no control that Tab reaches replaces the player's game unasked" {
  set_time_limit(120s)
  stop = each(1..=24)
  expect_to_ask_if_needed(tab => {
    tab.focus("Dig a wild nest")
    for _ in 0..stop { tab.press("tab") }
    expect tab.is_focused("Copy link") == (stop == 24)
    tab.press("enter")
  })
}

test "no shortcut replaces the player's game unasked, with or without a hint" {
  set_time_limit(120s)
  (command, has_hint) = (commands.all[each(0..commands.all.size)], each(false, true))
  expect_to_ask_if_needed(tab => {
    if has_hint { tab.click("Hint") }
    tab.press(command.keys)
  })
}

test "no way of making a move replaces the player's game unasked" {
  set_time_limit(120s)
  way = Way.all[each(0..Way.all.size)]
  (from, to) = each(("Bea in the Hall", "Cellar"), ("Pip in the Attic", "West porch"))
  expect_to_ask_if_needed(tab => {
    try_out(tab, way, from, to)
    confirm(tab, way, to)
  })
}

test "the question is about what's saved now, whichever tab or version of the page saved it" {
  set_time_limit(120s)
  queen = `{"carry":[0,2]},{"carry":[2,0]},{"carry":[1,3]},{"shift":[11,14]}`
  cases: List<(Text, Bool)> = [
    (`{"nest":"10","moves":[{"carry":[5,8]}]}`, true),
    (`{"nest":"1","set_aside":{"10":["wait",{"carry":[5,8]}]}}`, true),
    (`{"plans":{"10":["wait",{"shift":[0,1]}]}}`, true),
    (`{"plans":{"10":[` + queen + `,{"carry":[5,8]}]}}`, true),
    (`{"plans":{"10":[{"carry":[0,2]}]}}`, true),
    (`{"nest":"10","moves":[` + queen + "]}", false),
    (`{"nest":"10","moves":["wait"],"plans":{"9":[{"carry":[5,6]}]}}`, false),
    (`{"nest":"10","moves":[{"carry":[55,8]}]}`, false),
  ]
  (saved, has_moves_to_lose) = cases[each(0..8)]
  tab = open_tab(queen_link)
  tab.store(:local, "bookmark", saved, is_heard: each(true, false))
  tab.press("n")
  expect tab.is_visible(question) == has_moves_to_lose
  expect (tab.stored(:local, "bookmark") == saved) == has_moves_to_lose
}

test "the chosen move's forecast stays behind the question, and Escape puts it back" {
  tab = link_over_own_game()
  move(tab, "Bea in the Hall", "Cellar")
  tab.hover("Replace it")
  expect premise(tab) == "If you carry Bea to the Cellar, then follow the plan"
  tab.press("escape")
  expect premise(tab) == "If you follow the plan" and tab.count(css(".target.open")) == 0
}

test "a move that N makes in the middle of a drag is still made after the drag has ended" {
  tab = link_over_own_game()
  try_out(tab, :drag, "Bea in the Hall", "Cellar")
  tab.press("n")
  tab.pointer_up()
  tab.click("Replace it")
  expect tab.is_visible("Bea in the Cellar") and to_come(tab).size == 3
}

test "the focus stays with an edited move, whatever the answer" {
  tab = link_over_own_game()
  tab.press_in(edit_button(2, "Earlier"), "enter")
  tab.press("escape")
  expect tab.is_focused(edit_button(2, "Earlier"))
  tab.press("enter")
  tab.press_in("Replace it", "enter")
  expect tab.is_focused(css("#row-1")) and to_come(tab)[0] == "Turn 1 Carry Bea to the Attic"
}

test "pressing Enter over and over on Restart keeps the player's game, and Back finds the link" {
  tab = link_over_own_game()
  tab.focus("Restart")
  for _ in 0..4 { tab.press("enter") }
  expect tab.address() == "/?nest=10" and tab.is_visible("Una in the Cellar")
  tab.back()
  expect tab.address() == queen_link and to_come(tab).size == 4
}

test "the question goes if the player leaves the link" {
  tab = link_over_own_game()
  tab.click("Nest 9")
  tab.back()
  tab.press("n")
  expect tab.is_visible(question)
  tab.forward()
  expect not tab.is_visible(question) and tab.texts(css("h2")) == ["The Citadel"]
}

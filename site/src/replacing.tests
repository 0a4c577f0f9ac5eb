// The question that's asked before a link's plan replaces the player's own game.
import test_tabs { BrowserTab, css, open_tab }
import ./playing { go_to, move, pass, run_out_the_day, score, stars_won, to_come, turn, verdict }

with test_tabs

const queen_link = "/?nest=10&plan=c0.2-c2.0-c1.3-s11.14-w-w-w-w-w-w-w-w-end"
const question = "Replace your own game in this nest?"

fn link_over_own_game() -> BrowserTab {
  tab = open_tab("/?nest=10")
  move(tab, "Una in the Nursery", "Cellar")
  tab.visit(queen_link)
  tab
}

test "Escape goes back to the link's plan, and Keep my game opens the player's own" {
  tab = link_over_own_game()
  saved = tab.stored(:local, "bookmark")
  go_to(tab, 1)
  expect not tab.is_visible(question) and tab.stored(:local, "bookmark") == saved
  go_to(tab, 8)
  expect tab.is_visible(question) and tab.is_focused("Keep my game")
  tab.press("escape")
  expect not tab.is_visible(question) and turn(tab) == 0 and to_come(tab).size == 4
  expect tab.address() == queen_link and tab.stored(:local, "bookmark") == saved

  for button in ["Restart", "Keep my game"] { tab.click(button) }
  for _ in 0..2 {
    expect tab.address() == "/?nest=10" and turn(tab) == 1 and score(tab) == "1 move · par 4"
    expect verdict(tab) == "Hatching runs from turn 5 to past dusk."
    tab.reload()
  }
}

test "Replace it goes to the chosen turn, and the same plan isn't asked about again" {
  tab = link_over_own_game()
  go_to(tab, 8)
  tab.click("Replace it")
  for _ in 0..2 {
    expect turn(tab) == 7 and score(tab) == "4 moves · par 4"
    expect verdict(tab) == "All hatch together on turn 8!"
    tab.reload()
  }

  go_to(tab, 3)
  expect not tab.is_visible(question) and turn(tab) == 2
  tab.visit(queen_link)
  run_out_the_day(tab)
  expect stars_won(tab) == "3 of 3 stars"
}

test "a game of only waits is replaced without a question" {
  tab = open_tab("/?nest=10")
  pass(tab, 2)
  tab.visit(queen_link)
  tab.press("n")
  expect not tab.is_visible(question) and tab.is_visible("Pip in the West porch")
}

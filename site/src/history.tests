// What Back and Forward show.
import test_tabs { BrowserTab, css, open_tab }
import ./playing { move, pass, score, turn, verdict }

with test_tabs

// Only Chromium keeps a page that has been left, and measuring something moves a test there.
fn open_in_chromium(address: Str) -> BrowserTab {
  tab = open_tab(address)
  _ = tab.bounding_box(css("h1"))
  tab
}

test "Back and Forward show the moves that were made since the page was left" {
  tab = open_in_chromium("/?nest=10")
  move(tab, "Pip in the Attic", "West porch")
  tab.visit("/")
  move(tab, "Bea in the Hall", "Attic")
  move(tab, "Moss in the East porch", "Hall")
  tab.back()
  expect turn(tab) == 3 and score(tab) == "3 moves · par 4"
  expect verdict(tab) == "Hatching runs from turn 8 to turn 9."
  pass(tab, 1)
  tab.forward()
  expect turn(tab) == 4 and score(tab) == "3 moves · par 4"
}

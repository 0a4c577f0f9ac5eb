import test_tabs { css, open_tab }
import ../testing/readings { turns_played }

with test_tabs

test "a larva or a plug can be dragged" {
  tab = open_tab("/?nest=3")
  tab.drag("Pip in the Attic", "Cellar")
  tab.drag("Plug in the west door", "The top door")
  expect tab.is_visible("Pip in the Cellar") and tab.is_visible("Plug in the top door")
  expect turns_played(tab) == 2 and tab.count(css(".target.open")) == 0
}

test "a drag that ends in the wrong place costs no turn" {
  tab = open_tab("/")
  tab.drag("Pip in the West porch", each(css(".spring"), css("h1"), "Moss in the Hall"))
  expect turns_played(tab) == 0 and tab.count(css(".target.open")) == 0
}

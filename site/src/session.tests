import test_tabs { css, open_tab, wait }
import ./testing/devices { open_touch_screen }
import ./testing/games { queen_link }
import ./testing/readings {
  coming_turn, prompt, residents, score, thermometers, to_come, turns_played, verdict,
}
import ./testing/steps { move, pass }

with test_tabs

test "pointing at a chamber forecasts the carry, and a click makes it" {
  tab = open_tab("/")
  tab.click("Pip in the West porch")
  expect tab.count(css(".target.open")) == 3
  tab.hover("Cellar")
  expect residents(tab)[0] == "Pip 13 +0"
  tab.hover("East porch")
  expect residents(tab)[0] == "Pip 13 +3" and turns_played(tab) == 0
  tab.click("East porch")
  expect residents(tab) == ["Pip 16 +3", "Moss 19 +1", "Bea 20 +1"] and turns_played(tab) == 1
  expect tab.is_visible("Pip in the East porch") and tab.count(css(".target.open")) == 0
}

test "pointing away goes back to the forecast for waiting" {
  tab = open_tab("/")
  tab.click("Pip in the West porch")
  tab.hover("East porch")
  tab.hover(css("h1"))
  expect residents(tab)[0] == "Pip 13 +1"
  pass(tab, 1)
  expect residents(tab)[0] == "Pip 14 +1" and tab.count(css(".target.open")) == 0
}

test "a finger's first tap only shows the forecast" {
  tab = open_touch_screen("/")
  tab.tap("Pip in the West porch")
  tab.tap("Cellar")
  tab.tap("Attic")
  expect residents(tab)[0] == "Pip 13 +2" and turns_played(tab) == 0
  tab.tap(each("Attic", "Carry Pip to the Attic"))
  expect tab.is_visible("Pip in the Attic") and turns_played(tab) == 1
}

test "a carry can be made with the keyboard" {
  tab = open_tab("/")
  tab.press_in("Bea in the Pantry", "enter")
  tab.press("tab")
  expect tab.is_focused("Cellar") and residents(tab)[2] == "Bea 19 +0"
  tab.press("space")
  expect tab.is_visible("Bea in the Cellar")
}

test "a larva can be put back, or swapped for another, without a turn passing" {
  tab = open_tab("/")
  tab.click("Pip in the West porch")
  tab.click("Moss in the Hall")
  expect prompt(tab).starts_with("Where should Moss go?")
  tab.click("Moss in the Hall")
  expect prompt(tab) == "Pick up a larva, or let a turn pass." and turns_played(tab) == 0
}

test "a click that does nothing says why" {
  tab = open_tab("/")
  tab.click("Attic")
  expect prompt(tab) == "That chamber is empty. Pick up a larva first."
  move(tab, "Pip in the West porch", "The top door")
  expect prompt(tab) == "Larvae go in chambers, and plugs go in tunnels." and turns_played(tab) == 0
  pass(tab, 5)
  tab.click("Moss in the Hall")
  expect prompt(tab) == "That one has hatched, and won't be carried."
}

test "a plug stays in hand after a click that's refused" {
  tab = open_tab("/?nest=3")
  expect prompt(tab) == "Pick up a larva or a plug, or let a turn pass."
  tab.click("The top door")
  expect prompt(tab) == "There's no plug in that tunnel to pick up."
  tab.click("Plug in the west door")
  expect prompt(tab) == "Where should the plug go? Try a marked tunnel, and watch the forecast."
  tab.click("Cellar")
  expect prompt(tab) == "Larvae go in chambers, and plugs go in tunnels."
  tab.click("The top door")
  expect score(tab) == "1 move · par 1" and verdict(tab) == "Hatching runs from turn 7 to turn 9."
}

test "Undo takes back a turn and empties the hand, and Restart goes back to dawn" {
  tab = open_tab("/")
  at_dawn = (residents(tab), thermometers(tab))
  move(tab, "Pip in the West porch", "Attic")
  pass(tab, 2)
  tab.click("Moss in the Hall")
  tab.click("Undo")
  expect turns_played(tab) == 2 and tab.count(css(".target.open")) == 0
  tab.click("Restart")
  expect (residents(tab), thermometers(tab)) == at_dawn and tab.is_disabled("Undo")
}

test "shifting a plug changes the temperatures just as was forecast" {
  tab = open_tab("/?nest=3")
  expect thermometers(tab) == ["22°20°", "22°25°", "19°", "18°", "16°", "12°"]
  tab.click("Plug in the west door")
  tab.hover("The east door")
  expect thermometers(tab) == ["22°20°", "22°21°", "19°18°", "18°", "16°", "12°"]
  expect tab.texts(css(".heat-flow")) == ["2", "1", "1", "1", "1"]
  tab.click("The east door")
  expect thermometers(tab).map(it => it[..2].to_int() else 0) == [20, 21, 18, 18, 16, 12]
  expect tab.is_visible("Plug in the east door") and tab.is_visible("The west door")
}

test "a larva can't be carried past a plug" {
  tab = open_tab("/?nest=8")
  move(tab, "Bea in the Pantry", "Attic")
  expect prompt(tab) == "A plug blocks the way to that chamber." and turns_played(tab) == 0
}

test "a larva with nowhere to go says so" {
  (nest, larva) = each((8, "Bea in the Pantry"), (6, "Bea in the West porch"))
  tab = open_tab("/?nest={nest}")
  tab.click(larva)
  expect prompt(tab) == "Bea has no open way to an empty chamber. Try shifting a plug."
}

test "Escape stops a running day, and so does a hint" {
  tab = open_tab(queen_link)
  tab.click("Let the day run")
  tab.press("escape")
  wait(2s)
  expect coming_turn(tab) == 2 and to_come(tab).size == 3

  tab.click("Let the day run")
  tab.press("h")
  wait(2s)
  expect coming_turn(tab) == 3
  expect prompt(tab)
    == "Carry Moss to the Hall. You'll need 1 more move after that. This will replace your plan."
}

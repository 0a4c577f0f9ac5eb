import test_tabs { BrowserTab, css, open_tab, wait }
import ../testing/readings { prompt, turns_played }
import ../testing/steps { move, pass }

with test_tabs

fn lane(tab: BrowserTab, row: Int) -> Text {
  steps = tab.texts(css("li.lane:nth-child({row}) .step")).join("")
  hatch = css("li.lane:nth-child({row}) .hatch")
  if tab.count(hatch) == 0 { steps } else { "{steps} {tab.name_of(hatch)}" }
}

test "the forecast follows the move that's being tried" {
  tab = open_tab("/")
  expect tab.is_visible("If you leave the nest alone")
  expect tab.is_visible("Hatching runs from turn 5 to turn 8.")
  expect lane(tab, 1) == "1111122 hatches on turn 8" and lane(tab, 2) == "1111 hatches on turn 5"

  tab.click("Pip in the West porch")
  tab.hover("Cellar")
  expect tab.is_visible("Hatching runs from turn 5 to past dusk.")
  expect lane(tab, 1) == "000000000000"

  tab.hover("Attic")
  expect tab.is_visible("If you carry Pip to the Attic, then wait")
  expect tab.is_visible("All hatch together on turn 5!")
  expect lane(tab, 1) == "2223 hatches on turn 5"
  expect tab.texts(css(".step.climate-warm")) == ["2", "2", "2"]
  expect tab.texts(css(".step.climate-hot")) == ["3"]
}

test "turns are filled in as they pass" {
  tab = open_tab("/")
  move(tab, "Pip in the West porch", "Attic")
  pass(tab, 1)
  expect tab.texts(css(".step.done")) == ["2", "2", "1", "1", "1", "1"]
  expect tab.texts(css("li .who")) == ["Pip 17/24", "Moss 20/24", "Bea 21/24"]
  expect tab.texts(css(".coming")) == ["3"] and prompt(tab).starts_with("They're lined up.")
}

test "the day runs by itself until the player steps in" {
  tab = open_tab("/")
  tab.click("Let the day run")
  wait(600ms)
  expect turns_played(tab) == 2
  (control, expected) = each(("Pause", 2), ("Moss in the Hall", 2), ("Undo", 1), ("Wait a turn", 3))
  tab.click(control)
  wait(5s)
  expect turns_played(tab) == expected
}

test "an early hatching is pointed out" {
  tab = open_tab("/")
  pass(tab, 5)
  expect prompt(tab).starts_with("Hatching began too soon.")
}

test "each door's sunshine lies over just its own turns, even those after the day's end" {
  tab = open_tab("/?nest={each("1", "10", "wild-9")}")
  turns = tab.bounding_boxes(css(".ruler button"))
  for (door, first, last) in [("east", 1, 5), ("top", 4, 9), ("west", 8, 12)] {
    bar = css(".sunlit", text: "{door} door")
    expect tab.name_of(bar) == "the {door} door on turns {first}–{last}"
    box = tab.bounding_box(bar)
    for index, column in turns {
      expect (box.x < column.x + column.width / 2.0 < box.x + box.width)
        == (first <= index + 1 <= last)
    }
  }
}

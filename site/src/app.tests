import test_tabs { BrowserTab, css, open_tab, wait }
import ./testing/games { queen_link }
import ./testing/readings { turns_played, verdict }
import ./testing/steps { run_out_the_day }

with test_tabs

test "the first game in README.md goes as it says" {
  tab = open_tab("/?nest=1")
  tab.click("Pip in the West porch")
  tab.hover("Attic")
  expect verdict(tab) == "All hatch together on turn 5!"
  tab.click("Attic")
  run_out_the_day(tab)
  expect tab.is_visible("All 3 hatched together on turn 5!")
}

test "the picture shows each temperature, flow and larva, with its forecast" {
  tab = open_tab("/")
  expect tab.texts(css(".chamber .thermometer"))
    == ["22°20°", "22°25°", "19°18°", "18°", "16°", "12°"]
  expect tab.texts(css(".door")) == ["14°40°", "14°", "14°"]
  expect tab.texts(css(".heat-flow")) == ["2", "4", "1", "1", "1", "1"]
  expect tab.texts(css(".heat-flow.backward")) == ["2", "1", "1"]
  expect tab.texts(css(".resident")) == ["Pip 13 +1", "Moss 18 +1", "Bea 19 +1"]
}

test "the sun moves on with each turn, and lights the doors in order" {
  tab = open_tab("/")
  expect tab.count(css(".sunbeam")) == 0
  tab.click("Wait a turn")
  expect tab.texts(css(".sun")) == ["1"] and tab.attribute(css(".sunbeam"), "data-door") == "east"
  for _ in 2..=4 { tab.click("Wait a turn") }
  expect tab.count(css(".sunbeam")) == 2 and tab.texts(css(".door")) == ["40°", "40°", "14°"]
}

test "the shortcuts work, apart from while the help is open" {
  tab = open_tab("/")
  tab.press("h")
  tab.press("escape")
  tab.press("n")
  expect turns_played(tab) == 1 and tab.is_visible("Pip in the West porch")
  for key in ["u", "u", "h", "n"] { tab.press(key) }
  expect turns_played(tab) == 1 and tab.is_visible("Pip in the Attic")

  tab.click("Help")
  expect tab.has_text(css("dialog"), "the top door on turns 4–9")
  expect tab.has_text(css("dialog"), "Earlier and Later swap")
  expect tab.has_text(css("dialog"), "Copy link copies")
  tab.press("n")
  tab.click("Back to the nest")
  expect turns_played(tab) == 1

  // Keys that are pressed after the day has ended do nothing.
  for _ in 0..6 { tab.press("n") }
  tab.press("h")
  expect tab.is_visible("All 3 hatched together on turn 5!")
}

test "sound is off until it's asked for, and then stays on" {
  tab = open_tab("/")
  tab.click("Unmute")
  tab.reload()
  for key in ["h", "n", "n", "n", "n", "n"] { tab.press(key) }
  expect tab.is_visible("Mute") and tab.is_visible("All 3 hatched together on turn 5!")
}

test "a phone shows the largest nest, its forecast and the move's button at once" {
  tab = open_tab("/?nest=10")
  tab.resize(390, 780)
  tab.press("h")
  button = tab.bounding_box(css(".controls .primary"))
  expect button.y + button.height <= 780.0 and not tab.overflows_horizontally(css("html"))
}

test "a phone shows the nest's title and par, and every chamber's name, on its first screen" {
  tab = open_tab("/?nest=10")
  tab.resize(375, 600)
  expect bottom(tab, "h2") <= 600.0 and bottom(tab, ".score") <= 600.0
  names = tab.bounding_boxes(css(".chamber .name"))
  expect tab.texts(css(".chamber .name")).size == 9 and names.all(box => box.height >= 8.0)
}

test "a laptop shows the forecast, four of the wordiest moves and the buttons, without scrolling" {
  tab = open_tab("/")
  nest = each("9", "10", "wild-9")
  moves = List.filled(4, Text(`{"shift":[10,7]}`)).join(",")
  tab.store(:local, "bookmark", "\{\"plans\":\{\"{nest}\":[{moves}]}}")
  tab.visit("/?nest={nest}")
  tab.resize(1366, 768)
  tab.press("h")
  expect tab.count(css(".blocked")) == 4
  expect bottom(tab, ".to-come li:last-child") <= bottom(tab, ".to-come")
  buttons = bottom(tab, ".controls")
  expect buttons <= 768.0

  // The buttons don't move when the list empties.
  tab.click("Restart")
  expect bottom(tab, ".controls") == buttons
}

test "Copy link shares one row with its neighbors, and its news moves and hides none of the panel" {
  set_time_limit(120s)
  tab = open_tab(queen_link)
  (width, height) = each((320, 600), (360, 780), (400, 780), (800, 700), (1366, 768))
  tab.resize(width, height)
  for row in [".minor", ".next-steps"] {
    buttons = tab.bounding_boxes(css("{row} > *"))
    expect buttons.size == 4 and buttons.all(box => box.y == buttons[0].y and box.height < 43.0)
    expect not tab.overflows_horizontally(css(row)) and not tab.overflows_horizontally(css("html"))
    for _ in 0..8 { tab.press("n") }
  }

  stories = tab.bounding_box(css(".stories"))
  tab.click("Copy link")
  wait(1s)
  (toast, panel) = (tab.bounding_box(css(".toast")), tab.bounding_box(css(".panel")))
  expect toast.x >= 0.0 and toast.y >= 0.0 and toast.y + toast.height <= F64(height)
  expect toast.x + toast.width <= panel.x or toast.y + toast.height <= panel.y
  expect tab.bounding_box(css(".stories")) == stories
  if width == 1366 { expect stories.y + stories.height <= 768.0 }
}

fn bottom(tab: BrowserTab, selector: Str) -> F64 {
  box = tab.bounding_box(css(selector))
  box.y + box.height
}

test "random clicking breaks nothing" {
  set_time_limit(120s)
  open_tab("/?nest={each(1, 6, 9)}").run_random_steps(60)
}

import test_tabs { BrowserTab, css, open_tab }
import ../testing/games { plan_for_the_queen }
import ../testing/readings { stars_won, turns_played }
import ../testing/steps { move, pass, run_out_the_day }

with test_tabs

// Where a larva's line is on each turn of the chart, without any corners between the turns.
fn line(tab: BrowserTab, name: Str) -> Text {
  turns = tab.texts(css("text.turn")).map(it => tab.attribute(css("text.turn", text: it), "x"))
  points = tab.attribute(css("[data-larva={name}] polyline"), "points") else panic("it has no line")
  points.words().list().filter(point => turns.any(x => x == point.cut(',').0)).join(" ")
}

test "a win is charted, with every line ending at maturity" {
  tab = open_tab("/")
  move(tab, "Pip in the West porch", "Attic")
  pass(tab, 4)
  expect tab.is_visible("All 3 hatched together on turn 5!")
  expect stars_won(tab) == "3 of 3 stars"

  // Pip grew 13, 15, 17, 19, 22 and 25, and the axis has 15 pixels to a unit.
  expect tab.texts(css("text.level")) == ["12", "16", "20", "24"]
  expect line(tab, "Pip") == "34,191 108,161 182,131 256,101 330,56 404,26"
  expect line(tab, "Bea") == "34,101 108,86 182,71 256,56 330,41 404,26"
  expect tab.count(css("[data-larva=Pip] .climate-hot")) == 2
  expect tab.texts(css(".move")) == ["carry"]
  expect tab.attribute(css(".move"), "transform") == "translate(34 0)"

  tab.click("Next nest")
  expect tab.texts(css("h2")) == ["The Early Bird"] and turns_played(tab) == 0
}

test "a loss shows where each larva gained and lost ground" {
  tab = open_tab("/")
  move(tab, "Pip in the West porch", "East porch")
  move(tab, "Pip in the East porch", "Cellar")
  pass(tab, 10)
  expect tab.is_visible("2 of 3 hatched on turn 5, without the rest.")
  expect tab.count(css(".outcome .stars")) == 0 and not tab.is_visible("Next nest")
  expect tab.texts(css(".stories li")) == [
    "Pip gained ground in the East porch on turn 1, and lost ground in the Cellar on turns 2–5.",
    "Moss lost ground in the Hall on turn 1, and gained ground in the Hall on turns 2–5.",
    "Bea lost ground in the Pantry on turn 1, and gained ground in the Pantry on turns 2–4.",
  ]

  // Bea's line stops where she hatched, while Pip's runs on until dusk.
  expect line(tab, "Bea") == "34,101 65,86 96,71 127,56 157,41 188,26"
  expect tab.count(css("[data-larva=Pip] .dot")) == 12

  // In thirds, Pip trailed by 11, 7, 9, 11, 13 and 16, and the axis has 5 pixels to a third.
  tab.click("Ahead or behind")
  expect tab.texts(css("text.level")) == ["-6", "-3", "0", "3", "6"]
  expect line(tab, "Pip") == "34,171 108,151 182,161 256,171 330,181 404,196"

  tab.click("Undo")
  expect turns_played(tab) == 11 and tab.is_visible("Wait a turn")
}

test "the diary lists each turn, and goes back to any of them" {
  tab = open_tab("/")
  move(tab, "Pip in the West porch", "East porch")
  move(tab, "Pip in the East porch", "Attic")
  pass(tab, 3)
  tab.click("Turn by turn")
  expect tab.texts(css("td.wrap"))[..3]
    == ["Carry Pip to the East porch", "Carry Pip to the Attic", "Wait a turn"]
  expect tab.texts(css("td:nth-child(3)")) == ["+3", "+2", "+2", "+3", "+3"]
  expect tab.texts(css(".hatching")) == ["+3", "+2", "+1"]
  tab.click("Play turn 2 again")
  expect turns_played(tab) == 1 and tab.is_visible("Pip in the East porch")
}

test "the name beside the last line to finish is that of the last larva to hatch" {
  tab = open_tab("/?nest=10")
  pass(tab, 11)
  expect line(tab, "Bea").ends_with(" 404,26")
  expect tab.texts(css(".line text[y='26']")) == ["Bea"]
}

test "a line can be picked out by the keyboard, as it can by the mouse" {
  tab = open_tab("/")
  pass(tab, 8)
  tab.focus(css("[data-larva=Pip]"))
  expect tab.is_focused(css("[data-larva=Pip]"))
}

test "Odo's line runs beside Moss's, where they grow alike" {
  tab = plan_for_the_queen()
  run_out_the_day(tab)
  tab.click(each("Growth", "Ahead or behind"))
  from_turn_2 = ["Moss", "Odo"].map(name => Text(line(tab, name).cut_text(" 127,").1 else ""))
  drawn = ["Moss", "Odo"].map(name => {
    points = tab.attribute(css("[data-larva={name}] polyline"), "points") else ""
    Text(points.cut_text(" 127,").1 else "")
  })

  expect from_turn_2[0] == from_turn_2[1] and drawn[0] != drawn[1]
}

// What a link with a plan does when it's opened.
import test_tabs { BrowserTab, css, open_blank_tab, open_tab, wait }
import ./testing/devices { open_window }
import ./testing/games { apology, queen_link, welcome }
import ./testing/readings { blocked, prompt, score, stars_won, to_come, turns_played, verdict }
import ./testing/selectors { edit_button }
import ./testing/steps { go_to, move, pass, run_out_the_day }

with test_tabs

test "a link opens at dawn with its moves to come, and earns nothing until they're played" {
  tab = open_tab(queen_link)
  expect prompt(tab) == welcome and turns_played(tab) == 0 and score(tab) == "0 moves · par 4"
  expect to_come(tab).size == 4 and verdict(tab) == "All hatch together on turn 8!"
  expect tab.stored(:local, "records") is none
  run_out_the_day(tab)
  expect stars_won(tab) == "3 of 3 stars" and score(tab) == "4 moves · par 4"
}

test "a link without its last character, or for a nest that lacks its tunnel, isn't used" {
  tab = open_tab(queen_link[..queen_link.size - 1])
  expect prompt(tab) == apology and turns_played(tab) == 0 and to_come(tab).is_empty()
  expect verdict(tab) == "Hatching runs from turn 5 to turn 11."

  other = open_tab(queen_link.replace("nest=10", "nest=1"), browser: "other")
  expect prompt(other) == apology and turns_played(other) == 0 and to_come(other).is_empty()
  expect verdict(other) == "Hatching runs from turn 5 to turn 8."
}

test "a link that's cut anywhere in its plan says so" {
  set_time_limit(120s)
  tab = open_tab("/")
  for size in "/?nest=10&plan".size..queen_link.size {
    tab.visit(queen_link[..size])
    expect prompt(tab) == apology and to_come(tab).is_empty()
  }
}

test "a plan that's garbled, or names one thing more than the nest has, isn't used" {
  word = each("c6.2", "c0.9", "s15.14", "s11.15", "c0.72057594037927936", "%", "%ff", "%00", "<b>")
  tab = open_tab(queen_link.replace("w-end", "{word}-end"))
  expect prompt(tab) == apology and to_come(tab).is_empty()
}

test "a link's moves that the rules forbid are blocked, and pass as waits" {
  tab = open_tab("/?nest=10&plan=c0.7-c0.0-s0.14-s11.11-w-c0.8-w-w-w-w-w-c5.8-end")
  expect blocked(tab) == [
    "Turn 1",
    "A plug blocks the way to that chamber.",
    "Turn 2",
    "That chamber is taken.",
    "Turn 3",
    "There's no plug in that tunnel to pick up.",
    "Turn 4",
    "That tunnel is plugged already.",
    "Turn 6",
    "That one has hatched, and won't be carried.",
    "Turn 12",
    "The day is over.",
  ]
  run_out_the_day(tab)
  expect turns_played(tab) == 11 and score(tab) == "0 moves · par 4"
}

test "a bad link opens the saved game, even a finished one, and leaves it as it was" {
  tab = open_tab("/?nest=10")
  turns = each(2, 11)
  pass(tab, turns)
  saved = tab.stored(:local, "bookmark")
  tab.visit(each("/?nest=10&plan=c0.2", queen_link.replace("nest=10", "nest=queen")))
  expect tab.is_visible(apology)
    and turns_played(tab) == turns
    and tab.stored(:local, "bookmark") == saved
  expect tab.texts(css("h2")) == ["The Queen's Brood"]
}

test "looking at a link keeps the player's own game, whether it's played or only planned" {
  tab = open_tab("/?nest=10")
  move(tab, "Una in the Nursery", "Cellar")
  go_to(tab, each(1, 3))
  own = tab.screen()
  tab.visit(queen_link)
  tab.click("Hint")
  tab.reload()
  expect prompt(tab) == welcome and turns_played(tab) == 0 and to_come(tab).size == 4
  tab.click("Nest 10")
  expect tab.screen() == own
  tab.back()
  expect prompt(tab) == welcome and to_come(tab).size == 4
}

test "a nest that had no game keeps a link's plan" {
  tab = open_tab(queen_link)
  for nest in ["Nest 9", "Nest 10"] { tab.click(nest) }
  expect to_come(tab).size == 4 and prompt(tab) != welcome
}

test "once a link's game has changed, it's the saved one, and a reload keeps it" {
  tab = open_tab("/?nest=10")
  pass(tab, 5)
  tab.visit(queen_link)
  tab.click(
    each("Carry Pip to the West porch", "Go to turn 3", "Restart", edit_button(2, "Remove"))
  )
  shown = tab.screen()
  expect tab.address() == "/?nest=10" and prompt(tab) != welcome
  tab.reload()
  expect tab.screen() == shown
}

test "leaving a link's address behind doesn't interrupt the game, even if it can't be saved" {
  tab = open_tab(queen_link)
  tab.set_storage_full(true)
  tab.press_in(edit_button(4, "Later"), "enter")
  expect tab.is_focused(edit_button(5, "Later")) and tab.address() == "/?nest=10"

  tab.visit(queen_link)
  tab.click("Let the day run")
  wait(1s)
  expect turns_played(tab) == 2 and tab.is_visible("Pause")
}

test "a link that's opened in a second tab leaves the first one's game alone" {
  (one, other) = (open_tab("/?nest=10"), open_tab(queen_link))
  pass(one, 2)
  expect to_come(one).is_empty() and to_come(other).size == 4 and turns_played(other) == 0
  other.reload()
  one.reload()
  expect turns_played(one) == 2 and to_come(one).is_empty() and to_come(other).size == 4
}

// Whether the message is wholly in a window of this size, in the prompt or in a toast.
fn is_in_view(tab: BrowserTab, message: Str, width: Int, height: Int) -> Bool {
  boxes = [".controls p", ".toast"]
    .filter(place => tab.count(css(place), showing: message) == 1)
    .map(place => tab.bounding_box(css(place)))
  boxes.any(box => {
    0.0 <= box.x <= F64(width) - box.width and 0.0 <= box.y <= F64(height) - box.height
  })
}

test "a small phone shows a link's message without scrolling" {
  set_time_limit(120s)
  (width, height) = each((375, 667), (390, 664), (844, 390))
  (link, message) = each(("/?nest=10&plan=c0.2", apology), (queen_link, welcome))
  tab = open_window(link, width, height)
  wait(1s)
  expect is_in_view(tab, message, width, height)
}

test "whatever the window's size, a link's message is in view and moves nothing" {
  set_time_limit(300s)
  width = each(320, 667, 760, 1024, 1700)
  tab = open_blank_tab()
  for height in [320, 500, 639, 640, 740, 901, 1100] {
    tab.resize(width, height)
    tab.visit("/?nest=10")
    plain = tab.bounding_boxes(css(".scene, .panel > header, .forecast"))
    for (link, message) in [("/?nest=10&plan=c0.2", apology), (queen_link, welcome)] {
      tab.visit(link)
      wait(500ms)
      expect is_in_view(tab, message, width, height)
      expect tab.bounding_boxes(css(".scene, .panel > header, .forecast")) == plain
    }
  }
}

test "a small phone shows a bad link's message over a finished game" {
  set_time_limit(120s)
  (width, height) = each((375, 667), (844, 390))
  tab = open_tab("/?nest=1")
  pass(tab, 8)
  tab.resize(width, height)
  tab.visit("/?nest=1&plan=c0.2")
  wait(1s)
  expect is_in_view(tab, apology, width, height)
}

test "a link's toast goes after a while, or as soon as it's out of date" {
  set_time_limit(120s)
  tab = open_window(queen_link, 375, 667)
  expect tab.has_text(css(".toast"), welcome)
  step = each("Nest 9", "Pip in the Attic", "Let the day run", "")
  if step.is_empty() { wait(10s) } else { tab.click(step) }
  wait(1s)
  expect tab.count(css(".toast")) == 0
}

test "only a small window gets a toast, and OK leaves the prompt its message" {
  laptop = open_window(queen_link, 1366, 768)
  expect prompt(laptop) == welcome and laptop.count(css(".toast")) == 0

  phone = open_window(queen_link, 375, 667)
  expect phone.has_text(css(".toast"), welcome)
  phone.click("OK")
  wait(1s)
  expect prompt(phone) == welcome and phone.count(css(".toast")) == 0
}

test "over a finished game, a bad link's toast has no OK, and only time takes it away" {
  tab = open_window("/?nest=1", 1366, 768)
  tab.set_frame_rate(4)
  pass(tab, 8)
  tab.visit("/?nest=1&plan=c0.2")
  expect tab.has_text(css(".toast"), apology) and not tab.is_visible("OK")

  // N changes nothing once the day is over, so the address keeps its plan.
  tab.press("n")
  expect tab.address() == "/?nest=1&plan=c0.2"
  tab.click("Undo")
  wait(1s)
  expect tab.has_text(css(".toast"), apology) and tab.address() == "/?nest=1"
  wait(10s)
  expect tab.count(css(".toast")) == 0
}

// How a link's message is kept in sight.
import test_tabs { BrowserTab, css, open_blank_tab, open_tab, wait }
import ./testing/devices { open_window }
import ./testing/games { apology, queen_link, welcome }
import ./testing/readings { prompt }
import ./testing/steps { pass }

with test_tabs

// Whether the message is wholly in a window of this size, in the prompt or in a toast.
fn is_in_view(tab: BrowserTab, message: Str, width: Int, height: Int) -> Bool {
  boxes = [".controls p", ".toast"]
    .filter(place => tab.count(css(place), showing: message) == 1)
    .map(place => tab.bounding_box(css(place)))
  boxes.any(box => {
    0.0 <= box.x <= F64(width) - box.width and 0.0 <= box.y <= F64(height) - box.height
  })
}

test "a small phone shows a link's message without scrolling" {
  set_time_limit(120s)
  (width, height) = each((375, 667), (390, 664), (844, 390))
  (link, message) = each(("/?nest=10&plan=c0.2", apology), (queen_link, welcome))
  tab = open_window(link, width, height)
  wait(1s)
  expect is_in_view(tab, message, width, height)
}

test "whatever the window's size, a link's message is in view and moves nothing" {
  set_time_limit(300s)
  width = each(320, 667, 760, 1024, 1700)
  tab = open_blank_tab()
  for height in [320, 500, 639, 640, 740, 901, 1100] {
    tab.resize(width, height)
    tab.visit("/?nest=10")
    plain = tab.bounding_boxes(css(".scene, .panel > header, .forecast"))
    for (link, message) in [("/?nest=10&plan=c0.2", apology), (queen_link, welcome)] {
      tab.visit(link)
      wait(500ms)
      expect is_in_view(tab, message, width, height)
      expect tab.bounding_boxes(css(".scene, .panel > header, .forecast")) == plain
    }
  }
}

test "a small phone shows a bad link's message over a finished game" {
  set_time_limit(120s)
  (width, height) = each((375, 667), (844, 390))
  tab = open_tab("/?nest=1")
  pass(tab, 8)
  tab.resize(width, height)
  tab.visit("/?nest=1&plan=c0.2")
  wait(1s)
  expect is_in_view(tab, apology, width, height)
}

test "a link's toast goes after a while, or as soon as it's out of date" {
  set_time_limit(120s)
  tab = open_window(queen_link, 375, 667)
  expect tab.has_text(css(".toast"), welcome)
  step = each("Nest 9", "Pip in the Attic", "Let the day run", "")
  if step.is_empty() { wait(10s) } else { tab.click(step) }
  wait(1s)
  expect tab.count(css(".toast")) == 0
}

test "only a small window gets a toast, and OK leaves the prompt its message" {
  laptop = open_window(queen_link, 1366, 768)
  expect prompt(laptop) == welcome and laptop.count(css(".toast")) == 0

  phone = open_window(queen_link, 375, 667)
  expect phone.has_text(css(".toast"), welcome)
  phone.click("OK")
  wait(1s)
  expect prompt(phone) == welcome and phone.count(css(".toast")) == 0
}

test "over a finished game, a bad link's toast has no OK, and only time takes it away" {
  tab = open_window("/?nest=1", 1366, 768)
  tab.set_frame_rate(4)
  pass(tab, 8)
  tab.visit("/?nest=1&plan=c0.2")
  expect tab.has_text(css(".toast"), apology) and not tab.is_visible("OK")

  // N changes nothing once the day is over, so the address keeps its plan.
  tab.press("n")
  expect tab.address() == "/?nest=1&plan=c0.2"
  tab.click("Undo")
  wait(1s)
  expect tab.has_text(css(".toast"), apology) and tab.address() == "/?nest=1"
  wait(10s)
  expect tab.count(css(".toast")) == 0
}

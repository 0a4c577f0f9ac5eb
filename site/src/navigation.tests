// Which nest an address opens, and what Back and Forward show.
import random
import test_tabs { BrowserTab, css, open_tab, wait }
import ./testing/games { queen_link }
import ./testing/readings { coming_turn, prompt, residents, score, to_come, turns_played, verdict }
import ./testing/steps { follow_hints, move, pass, play_a_hint }

with test_tabs

test "a nest's number opens it at dawn with an empty hand, and Back returns" {
  tab = open_tab("/")
  pass(tab, 1)
  tab.click("Pip in the West porch")
  tab.click("Nest 4")
  expect tab.texts(css("h2")) == ["Cold Feet"] and turns_played(tab) == 0
  expect tab.count(css(".target.open")) == 0 and score(tab) == "0 moves · par 2"
  tab.back()
  expect tab.texts(css("h2")) == ["The Laggard"]
}

test "an address that names no nest opens the first" {
  tab = open_tab("/?nest={each("0", "11", "-1", "queen", "wild-", "wild-99999999999", "")}")
  expect tab.texts(css("h2")) == ["The Laggard"]
}

test "a wild nest's address opens the same nest for someone else" {
  tab = open_tab("/")
  tab.click("Dig a wild nest")
  expect tab.has_text(css("h2"), "Wild Nest")
  first = residents(tab)
  expect residents(open_tab(tab.address(), browser: "friend")) == first
  tab.click("Dig a wild nest")
  expect residents(tab) != first
}

test "Next nest leads from the last numbered nest to the wild ones, and round them" {
  set_time_limit(120s)
  (from, to) = each(("10", 1), ("wild-9", 10), ("wild-4294967295", 1))
  tab = open_tab("/?nest={from}")
  follow_hints(tab)
  tab.click("Next nest")
  expect tab.address() == "/?nest=wild-{to}" and tab.texts(css("h2")) == ["Wild Nest {to}"]
  if to == 1 { expect score(tab) == "0 moves · par 3" }
}

test "an address with no nest opens the one that was last saved, and not last looked at" {
  tab = open_tab("/?nest=wild-9")
  pass(tab, 1)
  tab.visit("/?nest=3")
  for nameless in ["/", "/?nest=wild-4294967296"] {
    tab.visit(nameless)
    expect tab.address() == "/?nest=wild-9" and coming_turn(tab) == 2
    expect prompt(tab) == "Pick up a larva or a plug, or let a turn pass."
    expect tab.count(css(".toast")) == 0
  }

  tab.visit(queen_link)
  tab.visit("/")
  expect tab.address() == "/?nest=10" and coming_turn(tab) == 1 and to_come(tab).size == 4
}

// Only Chromium keeps a page that has been left, and measuring something moves a test there.
fn open_in_chromium(address: Str) -> BrowserTab {
  tab = open_tab(address)
  _ = tab.bounding_box(css("h1"))
  tab
}

test "Back and Forward show the moves that were made since the page was left" {
  tab = open_in_chromium("/?nest=10")
  move(tab, "Pip in the Attic", "West porch")
  tab.visit("/")
  move(tab, "Bea in the Hall", "Attic")
  move(tab, "Moss in the East porch", "Hall")
  tab.back()
  expect turns_played(tab) == 3 and score(tab) == "3 moves · par 4"
  expect verdict(tab) == "Hatching runs from turn 8 to turn 9."
  pass(tab, 1)
  tab.forward()
  expect turns_played(tab) == 4 and score(tab) == "3 moves · par 4"
}

type Pastime = nothing | hold_a_larva | hint | run_the_day | make_a_move | win

// Leaves the page in the middle of something. It may be waiting for an answer about a link.
fn pass_the_time(tab: BrowserTab, pastime: Pastime) {
  if tab.is_visible(css(".outcome")) { tab.click("Restart") }
  match pastime {
    :nothing => {}
    :hold_a_larva => tab.click(css(".target[aria-label^=Pip]"))
    :hint => tab.press("h")
    :run_the_day => tab.click("Let the day run")
    :make_a_move => play_a_hint(tab)
    :win => for _ in 0..8 { play_a_hint(tab) }
  }
}

test "whatever was going on, Back and Forward show what a reload would, and save nothing" {
  set_time_limit(300s)
  seed = each(0..3)
  var dice = random.new(seed), pastimes = Pastime.all.map(it => it)
  dice.shuffle(edit pastimes)

  // The history has four entries. Two belong to one page, and the others were typed in.
  tab = open_in_chromium("/?nest=10")
  move(tab, "Pip in the Attic", "West porch")
  var addresses: List<Text> = ["/", queen_link, "/?nest=10&plan=c0.2"]
  tab.visit(addresses.remove(seed))
  tab.click("Nest 1")
  tab.visit(addresses[dice.below(2)])
  for step, pastime in pastimes {
    pass_the_time(tab, pastime)
    if step < 3 { tab.back() } else { tab.forward() }
    saved = tab.stored(:local, "bookmark")
    wait(2s)
    expect tab.stored(:local, "bookmark") == saved

    reloaded = open_tab(tab.address())
    expect tab.texts(css(".panel, dialog")) == reloaded.texts(css(".panel, dialog"))
    expect tab.count(css(".earned")) == reloaded.count(css(".earned"))
    reloaded.close()
  }
}

test "a page that was left with its day running, or a question open, replaces nothing on Back" {
  tab = open_in_chromium("/?nest=10")
  move(tab, "Una in the Nursery", "Cellar")
  tab.visit(each("/?nest=10", queen_link))
  tab.click("Let the day run")
  tab.visit("/")
  tab.click("Restart")
  move(tab, "Pip in the Attic", "West porch")
  saved = tab.stored(:local, "bookmark")
  tab.back()
  wait(2s)
  expect tab.stored(:local, "bookmark") == saved and tab.count(css("dialog")) == 0
}

test "Back keeps the moves that a full storage couldn't" {
  tab = open_in_chromium("/?nest=10")
  move(tab, "Pip in the Attic", "West porch")
  tab.set_storage_full(true)
  move(tab, "Bea in the Hall", "Attic")
  tab.visit("/?nest=3")
  tab.back()
  expect score(tab) == "2 moves · par 4"
}

// Copying a link, and what a friend finds at it.
import test_tabs { BrowserTab, css, open_tab, wait }
import ../testing/devices { open_touch_screen }
import ../testing/games { plan_for_the_queen, plug_the_spring, queen_link, welcome }
import ../testing/readings {
  blocked, play_button, prompt, score, stars_won, to_come, turns_played, verdict,
}
import ../testing/selectors { edit_button }
import ../testing/steps { go_to, move, pass, run_out_the_day }

with test_tabs

// The link without its site, which it has to have, but which differs between a test's browsers.
fn path_of(link: Str) -> Text {
  expect link.starts_with("http")
  (_, some(rest)) = link.cut_text("://") else panic("the link has no site")
  (site, some(path)) = rest.cut('/') else panic("the link has no path")
  expect not site.is_empty()
  "/{path}"
}

fn copied_link(tab: BrowserTab) -> Text {
  tab.click("Copy link")
  expect tab.is_visible("Link copied.")
  path_of(tab.copied() else panic("nothing was copied"))
}

fn send(tab: BrowserTab) -> BrowserTab {
  friend = open_tab(copied_link(tab), browser: "friend")
  expect prompt(friend) == welcome and turns_played(friend) == 0
  friend
}

test "a friend gets the moves that were played, and wins by them" {
  tab = plan_for_the_queen()
  planned = to_come(tab)
  go_to(tab, 5)
  saved = tab.stored(:local, "bookmark")
  friend = send(tab)
  expect turns_played(tab) == 4
    and tab.stored(:local, "bookmark") == saved
    and tab.address() == "/?nest=10"
  expect friend.address() == queen_link and score(friend) == "0 moves · par 4"
  expect to_come(friend) == planned and verdict(friend) == "All hatch together on turn 8!"
  run_out_the_day(friend)
  expect stars_won(friend) == "3 of 3 stars" and score(friend) == "4 moves · par 4"
}

test "a move that passed as a wait is in the link, and is still blocked" {
  tab = plan_for_the_queen()
  tab.click(edit_button(2, "Remove"))
  go_to(tab, 5)
  friend = send(tab)
  expect friend.texts(css(".to-come b")) == ["Turn 1", "Turn 3", "Turn 4"]
  expect blocked(friend) == ["Turn 3", "That chamber is taken."]
  expect verdict(friend) == "Hatching runs from turn 7 to turn 11."
}

test "a link from the results has the moves that the day ended before" {
  set_time_limit(120s)
  tab = open_tab("/?nest=wild-9")
  go_to(tab, 9)
  move(tab, "Una in the Cellar", "Hall")
  go_to(tab, 4)
  plug_the_spring(tab)
  run_out_the_day(tab)
  expect tab.is_visible(css(".outcome"))
  friend = send(tab)
  expect friend.texts(css("h2")) == ["Wild Nest 9"] and to_come(friend).size == 2
  expect blocked(friend) == ["Turn 9", "The day is over."]
  expect verdict(friend) == "All hatch together on turn 7!"
  expect copied_link(friend) == copied_link(tab)
  friend.click(edit_button(4, "Earlier"))
  expect verdict(friend) == "Hatching runs from turn 6 to turn 7."
}

test "a hint stays, and isn't in the link" {
  tab = open_tab("/?nest=wild-9")
  plug_the_spring(tab)
  go_to(tab, 1)
  planned = to_come(tab)
  tab.click("Hint")
  hinted = (prompt(tab), play_button(tab), verdict(tab))
  friend = send(tab)
  expect (prompt(tab), play_button(tab), verdict(tab)) == hinted
  expect to_come(friend) == planned and planned[0].starts_with("Turn 1 Shift")
  expect verdict(friend) == "Hatching runs from turn 4 to turn 7."
}

test "there's nothing to copy until the plan has a move" {
  tab = open_tab("/?nest=1")
  expect tab.is_disabled("Copy link")
  tab.click("Hint")
  expect tab.is_disabled("Copy link")
  tab.press("escape")
  pass(tab, 1)
  expect tab.is_disabled("Copy link")
  move(tab, "Pip in the West porch", "Attic")
  expect tab.is_enabled("Copy link")
  tab.click("Undo")
  expect tab.is_disabled("Copy link")
  pass(tab, 7)
  expect tab.is_visible(css(".outcome")) and tab.is_disabled("Copy link")
}

test "a finger or the keys can copy, and a move that's pointed at stays out of the link" {
  tab = open_touch_screen(queen_link)
  for spot in ["Una in the Nursery", "Cellar"] { tab.tap(spot) }
  key = each("", "enter", "space")
  if key == "" {
    tab.tap("Copy link")
  } else {
    tab.press_in("Hint", "tab")
    tab.press(key)
    expect tab.is_focused("Copy link")
  }

  expect tab.is_visible("Link copied.") and path_of(tab.copied() else "") == queen_link
  expect play_button(tab) == "Carry Una to the Cellar" and turns_played(tab) == 0
}

test "nothing else that was in a link's address is copied, or outlasts the first move" {
  tab = open_tab("/?from=chat&plan=c0.2-c2.0-c1.3-s11.14-w-w-w-w-w-w-w-w-end&nest=10")
  expect prompt(tab) == welcome and to_come(tab).size == 4 and copied_link(tab) == queen_link
  tab.press("n")
  expect tab.address() == "/?nest=10" and score(tab) == "1 move · par 4"
}

test "a running day runs on" {
  tab = plan_for_the_queen()
  tab.click("Let the day run")
  expect copied_link(tab) == queen_link and tab.is_visible("Pause")
  wait(7s)
  expect stars_won(tab) == "3 of 3 stars"
}

type RefusingCopier {}

RefusingCopier is Copier {
  fn put(self, _text: Str) -> Copier.put { :refused }
}

test "a browser that won't copy shows the link" with Copier = RefusingCopier {} {
  tab = plan_for_the_queen()
  go_to(tab, 5)
  tab.click("Hint")
  shown = tab.screen()
  tab.click("Copy link")
  expect not tab.is_visible("Link copied.") and tab.is_focused(css(".address"))
  expect tab.texts(css(".address")).map(link => path_of(link)) == [queen_link]
  tab.press("escape")
  expect tab.screen() == shown and tab.is_focused("Copy link")
}

test "a link that wasn't copied outlasts the day" with Copier = RefusingCopier {} {
  set_time_limit(120s)
  tab = plan_for_the_queen()
  tab.set_frame_rate(4)
  tab.click("Let the day run")
  tab.click("Copy link")
  wait(7s)
  expect tab.is_focused(css(".address"))
  tab.click("Back to the nest")
  expect stars_won(tab) == "3 of 3 stars"
}

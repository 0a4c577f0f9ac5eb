// What a player does on the page.
import test_tabs { BrowserTab, css, wait }

// Moves

pub fn move(tab: BrowserTab, from: Str, to: Str) {
  try_out(tab, :clicks, from, to)
  confirm(tab, :clicks, to)
}

pub type Way = clicks | drag | two_taps | tap_and_button | keys | shortcut

// Takes every step of a move but the last.
pub fn try_out(tab: BrowserTab, way: Way, from: Str, to: Str) {
  match way {
    :clicks | :shortcut => {
      tab.click(from)
      tab.hover(to)
    }
    :drag => {
      tab.hover(from)
      tab.pointer_down()
      tab.hover(to)
    }
    :two_taps | :tap_and_button => for spot in [from, to] { tab.tap(spot) }
    :keys => for spot in [from, to] { tab.press_in(spot, "enter") }
  }
}

pub fn confirm(tab: BrowserTab, way: Way, to: Str) {
  match way {
    :clicks => tab.click(to)
    :drag => tab.pointer_up()
    :two_taps => tab.tap(to)
    :tap_and_button => tab.tap(css(".controls .primary"))
    :keys => tab.press("space")
    :shortcut => tab.press("n")
  }
}

// Turns

pub fn pass(tab: BrowserTab, turns: Int) {
  for _ in 0..turns { tab.click("Wait a turn") }
}

pub fn go_to(tab: BrowserTab, turn: Int) { tab.click("Go to turn {turn}") }

pub fn run_out_the_day(tab: BrowserTab) {
  tab.click("Let the day run")
  wait(7s)
}

// Hints

pub fn play_a_hint(tab: BrowserTab) {
  for key in ["h", "n"] { tab.press(key) }
}

// Plays a hint on every turn that's left. It doesn't heed a hint to undo.
pub fn follow_hints(tab: BrowserTab, reloads: Bool = false) {
  while not tab.is_visible(css(".outcome")) {
    if reloads { tab.reload() }
    play_a_hint(tab)
  }
}

// Steps and questions that the page tests share.
import test_tabs { BrowserTab, css }

pub fn residents(tab: BrowserTab) -> List<Text> { tab.texts(css(".resident")) }

pub fn thermometers(tab: BrowserTab) -> List<Text> { tab.texts(css(".chamber .thermometer")) }

pub fn prompt(tab: BrowserTab) -> Text { tab.texts(css(".controls p")).join("") }

pub fn turn(tab: BrowserTab) -> Int { tab.count(css(".hour.past")) }

pub fn move(tab: BrowserTab, from: Str, to: Str) {
  tab.click(from)
  tab.hover(to)
  tab.click(to)
}

pub fn pass(tab: BrowserTab, turns: Int) {
  for _ in 0..turns { tab.click("Wait a turn") }
}

// What the page shows, read back as a player would read it.
import test_tabs { BrowserTab, css }

// The picture

pub fn turns_played(tab: BrowserTab) -> Int { tab.count(css(".hour.past")) }

pub fn residents(tab: BrowserTab) -> List<Text> { tab.texts(css(".resident")) }

pub fn thermometers(tab: BrowserTab) -> List<Text> { tab.texts(css(".chamber .thermometer")) }

// A thermometer reads "22°25°" when it's about to change, and "22°" when it isn't.
fn degrees(tab: BrowserTab) -> List<List<Int>> {
  thermometers(tab).map(text => text.split_text("°").list().filter_map(figure => figure.to_int()))
}

pub fn present_heat(tab: BrowserTab) -> List<Int> { degrees(tab).map(it => it[0]) }

pub fn forecast_heat(tab: BrowserTab) -> List<Int> { degrees(tab).map(it => it[it.size - 1]) }

pub fn in_hand(tab: BrowserTab) -> Text { tab.name_of(css(".target[aria-pressed=true]")) }

// The panel, from top to bottom

pub fn best_stars(tab: BrowserTab, nest: Int) -> Text {
  tab.name_of(css("nav a:nth-child({nest}) .stars"))
}

pub fn score(tab: BrowserTab) -> Text { tab.texts(css(".score")).join("") }

pub fn premise(tab: BrowserTab) -> Text { tab.texts(css(".forecast h3")).join("") }

pub fn verdict(tab: BrowserTab) -> Text { tab.texts(css(".verdict")).join("") }

pub fn coming_turn(tab: BrowserTab) -> Int? { tab.texts(css(".coming")).join("").to_int() }

// Each larva's whole row in the forecast, with both the past turns and the future ones.
pub fn lanes(tab: BrowserTab) -> List<Text> { tab.texts(css(".step, .hatch")) }

pub fn to_come(tab: BrowserTab) -> List<Text> { tab.texts(css(".to-come .wording")) }

pub fn blocked(tab: BrowserTab) -> List<Text> {
  tab.texts(css(".to-come li:has(.blocked) b, .blocked span"))
}

pub fn prompt(tab: BrowserTab) -> Text { tab.texts(css(".controls p")).join("") }

pub fn play_button(tab: BrowserTab) -> Text { tab.texts(css(".controls button"))[0] }

// The results

pub fn stars_won(tab: BrowserTab) -> Text { tab.name_of(css(".outcome .stars")) }

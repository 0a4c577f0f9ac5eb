// Steps and questions that the page tests share.
import test_tabs { BrowserTab, css, open_tab, wait }
import ./puzzles/catalog { PuzzleId }
import ./rules/nest { Move, Nest }
import ./spots { Spot, ends_of }

pub const sample_nests: List<PuzzleId> =
  List.filled_by(10, index => PuzzleId.level(index + 1)) + [:wild(1), :wild(77), :wild(99_999)]

pub const queen_link = "/?nest=10&plan=c0.2-c2.0-c1.3-s11.14-w-w-w-w-w-w-w-w-end"

pub fn residents(tab: BrowserTab) -> List<Text> { tab.texts(css(".resident")) }

pub fn thermometers(tab: BrowserTab) -> List<Text> { tab.texts(css(".chamber .thermometer")) }

// A thermometer reads "22°25°" when it's about to change, and "22°" when it isn't.
fn readings(tab: BrowserTab) -> List<List<Int>> {
  thermometers(tab).map(text => text.split_text("°").list().filter_map(figure => figure.to_int()))
}

pub fn present_heat(tab: BrowserTab) -> List<Int> { readings(tab).map(it => it[0]) }

pub fn forecast_heat(tab: BrowserTab) -> List<Int> { readings(tab).map(it => it[it.size - 1]) }

// Each larva's whole row in the forecast, with both the past turns and the future ones.
pub fn lanes(tab: BrowserTab) -> List<Text> { tab.texts(css(".step, .hatch")) }

pub fn prompt(tab: BrowserTab) -> Text { tab.texts(css(".controls p")).join("") }

pub fn turn(tab: BrowserTab) -> Int { tab.count(css(".hour.past")) }

pub fn move(tab: BrowserTab, from: Str, to: Str) {
  tab.click(from)
  tab.hover(to)
  tab.click(to)
}

pub type Way = clicks | drag | two_taps | tap_and_button | keys | shortcut

// Takes every step of a move but the last.
pub fn try_out(tab: BrowserTab, way: Way, from: Str, to: Str) {
  match way {
    :clicks | :shortcut => {
      tab.click(from)
      tab.hover(to)
    }
    :drag => {
      tab.hover(from)
      tab.pointer_down()
      tab.hover(to)
    }
    :two_taps | :tap_and_button => for spot in [from, to] { tab.tap(spot) }
    :keys => for spot in [from, to] { tab.press_in(spot, "enter") }
  }
}

pub fn confirm(tab: BrowserTab, way: Way, to: Str) {
  match way {
    :clicks => tab.click(to)
    :drag => tab.pointer_up()
    :two_taps => tab.tap(to)
    :tap_and_button => tab.tap(css(".controls .primary"))
    :keys => tab.press("space")
    :shortcut => tab.press("n")
  }
}

pub fn pass(tab: BrowserTab, turns: Int) {
  for _ in 0..turns { tab.click("Wait a turn") }
}

// Asks for a hint and plays it, on every turn that's left. It doesn't heed a hint to undo.
pub fn follow_hints(tab: BrowserTab, reloads: Bool = false) {
  while not tab.is_visible(css(".outcome")) {
    if reloads { tab.reload() }
    for key in ["h", "n"] { tab.press(key) }
  }
}

pub fn stars_won(tab: BrowserTab) -> Text { tab.name_of(css(".outcome .stars")) }

pub fn run_out_the_day(tab: BrowserTab) {
  tab.click("Let the day run")
  wait(7s)
}

// In the order that their targets end the picture.
pub fn all_spots(nest: Nest) -> List<Spot> {
  List.filled_by(nest.heat.size, index => Spot.chamber(index))
    + List.filled_by(nest.tunnels.size, index => Spot.tunnel(index))
}

pub fn target(nest: Nest, spot: Spot, state: Str = "") -> Text {
  from_end = all_spots(nest).reversed().find(spot) else panic("the nest has no such spot")
  css(".target{state}:nth-last-child({from_end + 1})")
}

pub fn targets(nest: Nest, wanted: Move) -> (Text, Text) {
  (from, to) = ends_of(nest, wanted) else panic("waiting has no targets")
  (target(nest, from), target(nest, to))
}

pub fn go_to(tab: BrowserTab, coming: Int) { tab.click("Go to turn {coming}") }

pub fn premise(tab: BrowserTab) -> Text { tab.texts(css(".forecast h3")).join("") }

pub fn verdict(tab: BrowserTab) -> Text { tab.texts(css(".verdict")).join("") }

pub fn score(tab: BrowserTab) -> Text { tab.texts(css(".score")).join("") }

pub fn play_button(tab: BrowserTab) -> Text { tab.texts(css(".controls button"))[0] }

// Nest 10 at dawn, with the four moves that win it to come.
pub fn plan_for_the_queen() -> BrowserTab {
  tab = open_tab("/?nest=10")
  move(tab, "Pip in the Attic", "West porch")
  move(tab, "Bea in the Hall", "Attic")
  move(tab, "Moss in the East porch", "Hall")
  move(tab, "Plug in the West porch–Granary tunnel", "The spring tunnel")
  go_to(tab, 1)
  tab
}

// The move that wins wild-9, if it's made on turn 4.
pub fn plug_the_spring(tab: BrowserTab) {
  move(tab, "Plug in the Attic–West porch tunnel", "The spring tunnel")
}

pub fn to_come(tab: BrowserTab) -> List<Text> { tab.texts(css(".to-come .wording")) }

pub fn blocked(tab: BrowserTab) -> List<Text> {
  tab.texts(css(".to-come li:has(.blocked) b, .blocked span"))
}

pub fn edit_button(planned_turn: Int, label: Str) -> Text {
  css("#planned-{planned_turn - 1} button", text: label)
}

// Where a larva's line is on each turn of the chart, without any corners between the turns.
pub fn line(tab: BrowserTab, name: Str) -> Text {
  turns = tab.texts(css("text.turn")).map(it => tab.attribute(css("text.turn", text: it), "x"))
  points = tab.attribute(css("[data-larva={name}] polyline"), "points") else panic("it has no line")
  points.words().list().filter(point => turns.any(x => x == point.cut(',').0)).join(" ")
}

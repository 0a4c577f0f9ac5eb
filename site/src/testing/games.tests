// The nests, links and games that several page tests start from.
import test_tabs { BrowserTab, open_tab }
import ../puzzles/catalog { PuzzleId }
import ./steps { go_to, move }

pub const sample_nests: List<PuzzleId> =
  List.filled_by(10, index => PuzzleId.level(index + 1)) + [:wild(1), :wild(77), :wild(99_999)]

// The four moves that win nest 10.
pub const queen_link = "/?nest=10&plan=c0.2-c2.0-c1.3-s11.14-w-w-w-w-w-w-w-w-end"

// What the page says of a link that it can use, and of one that it can't.
pub const welcome = "This plan came from a link."
pub const apology = "That link's plan couldn't be read."

// Nest 10 at dawn, with the moves of `queen_link` made by hand and now to come.
pub fn plan_for_the_queen() -> BrowserTab {
  tab = open_tab("/?nest=10")
  move(tab, "Pip in the Attic", "West porch")
  move(tab, "Bea in the Hall", "Attic")
  move(tab, "Moss in the East porch", "Hall")
  move(tab, "Plug in the West porch–Granary tunnel", "The spring tunnel")
  go_to(tab, 1)
  tab
}

// The move that wins wild-9, if it's made on turn 4.
pub fn plug_the_spring(tab: BrowserTab) {
  move(tab, "Plug in the Attic–West porch tunnel", "The spring tunnel")
}

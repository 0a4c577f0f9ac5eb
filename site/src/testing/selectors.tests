// Selectors for the controls that a label alone doesn't find.
import test_tabs { css }
import ../rules/nest { Move, Nest }
import ../spots { Spot, ends_of }

// In the order that their targets end the picture.
pub fn all_spots(nest: Nest) -> List<Spot> {
  List.filled_by(nest.heat.size, index => Spot.chamber(index))
    + List.filled_by(nest.tunnels.size, index => Spot.tunnel(index))
}

pub fn target(nest: Nest, spot: Spot, state: Str = "") -> Text {
  from_end = all_spots(nest).reversed().find(spot) else panic("the nest has no such spot")
  css(".target{state}:nth-last-child({from_end + 1})")
}

pub fn targets(nest: Nest, wanted: Move) -> (Text, Text) {
  (from, to) = ends_of(nest, wanted) else panic("waiting has no targets")
  (target(nest, from), target(nest, to))
}

pub fn edit_button(turn: Int, label: Str) -> Text { css("#row-{turn} button", text: label) }

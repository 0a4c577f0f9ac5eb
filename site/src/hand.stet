// What the player has picked up. A hint picks up the larva or the plug that it would move, and a
// hinted wait picks up nothing.
import ./rules/nest { Move, Nest }
import ./spots { Spot, ends_of }

pub type Hand = empty | holding(from: Spot) | hint(Move)

// Where the larva or the plug in hand came from.
pub fn Hand.held(self, nest: Nest) -> Spot? {
  match self {
    :empty => none
    :holding(from) => from
    :hint(move) => (try ends_of(nest, move)).0
  }
}

pub fn Hand.hinted_move(self) -> Move? {
  if self is :hint(move) { move } else { none }
}

// Where a hint would set it down.
pub fn Hand.hinted_spot(self, nest: Nest) -> Spot? { (try ends_of(nest, try @hinted_move())).1 }

// The same larva or plug stays in hand.
pub fn Hand.without_hint(self, nest: Nest) -> Hand {
  if @held(nest) is some(from) { :holding(from) } else { :empty }
}

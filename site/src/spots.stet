// A move is made by choosing two spots: one to lift something from, and one to set it down in.
import ./rules/nest { Move, Nest }

pub type Spot = chamber(Size) | tunnel(Size)

pub fn can_lift(nest: Nest, spot: Spot) -> Bool {
  if nest.is_over() { return false }
  match spot {
    :chamber(chamber) =>
      nest.occupant(chamber) is some(larva) and not nest.brood[larva].has_hatched()
    :tunnel(tunnel) => nest.tunnels[tunnel].is_plugged
  }
}

// The move that these spots ask for, whether or not it's allowed.
pub fn move_between(nest: Nest, from: Spot, to: Spot) -> Move? {
  match (from, to) {
    (:chamber(start), :chamber(end)) => :carry(try nest.occupant(start), end)
    (:tunnel(start), :tunnel(end)) => :shift(start, end)
    else => none
  }
}

pub fn allowed_move(nest: Nest, from: Spot?, to: Spot?) -> Move? {
  move = try move_between(nest, try from, try to)
  if nest.refusal(move) is none { move } else { none }
}

// The spots that a move goes from and to.
pub fn ends_of(nest: Nest, move: Move) -> (Spot, Spot)? {
  match move {
    :wait => none
    :carry(larva, to) => (:chamber(nest.brood[larva].chamber), :chamber(to))
    :shift(from, to) => (:tunnel(from), :tunnel(to))
  }
}

// Every move that's allowed can be made by choosing its two ends.
pub proof fn ends_ask_for_their_move(nest: Nest, move: Move) {
  require nest.refusal(move) is none and move != :wait
  claim ends_of(nest, move) is some((from, to))
    and can_lift(nest, from)
    and allowed_move(nest, from, to) == move
}

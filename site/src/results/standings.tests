import ../rules/heat { Tunnel }
import ../rules/larva { Larva }
import ../rules/nest { Move, Nest }

// The chambers have no tunnels out, and are too alike for heat to cross between them. So the first
// larva grows by 2, 1 or 2, according to its chamber, and the other always by 1.
fn day_of(moves: [Move]) -> Day {
  tunnels: List<Tunnel> = [Tunnel { from: :chamber(0), to: 1 }, Tunnel { from: :chamber(1), to: 2 }]
  brood: List<Larva> = [Larva { chamber: 0, growth: 0 }, Larva { chamber: 3, growth: 18 }]
  dawn = Nest.at_dawn([20, 19, 20, 15], tunnels, brood) else panic("the nest is sound")
  (Day(dawn).followed_by(moves) else panic("a move was refused")).left_alone()
}

test "the greatest stretch is told, and the earlier of two that tie" {
  tie = day_of([:wait, :carry(0, 2), :carry(0, 1)])
  expect greatest_stretch(tie, 0, :gaining)
    == Stretch { chamber: 0, trend: :gaining, first_turn: 1, last_turn: 1 }
  expect greatest_stretch(tie, 1, :losing)
    == Stretch { chamber: 3, trend: :losing, first_turn: 1, last_turn: 2 }

  later = day_of([:wait, :carry(0, 1), :carry(0, 0), :wait, :carry(0, 1)])
  expect greatest_stretch(later, 0, :gaining)
    == Stretch { chamber: 0, trend: :gaining, first_turn: 3, last_turn: 4 }
}

test "no ground is gained on an ant that has hatched" {
  day = day_of([:carry(0, 1)])
  expect race_length(day) == 6 and day.turn() == 12
  expect greatest_stretch(day, each(0, 1), each(Trend.gaining, :losing)) is none
}

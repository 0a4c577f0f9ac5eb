import random
import ./day { Day }
import ./heat { Tunnel }
import ./larva { Growth, Larva }
import ./nest { Nest }

// The east door, chambers at 22°, 20° and 15°, and the spring, all in a row. The spring's tunnel
// is plugged, and there's a larva in the first chamber and one in the last.
pub fn burrow(upper: Growth, lower: Growth) -> Nest {
  tunnels: List<Tunnel> = [
    Tunnel { from: :door(:east), to: 0 },
    Tunnel { from: :chamber(0), to: 1 },
    Tunnel { from: :chamber(1), to: 2 },
    Tunnel { from: :spring, to: 2, is_plugged: true },
  ]
  brood: List<Larva> = [Larva { chamber: 0, growth: upper }, Larva { chamber: 2, growth: lower }]
  Nest.at_dawn([22, 20, 15], tunnels, brood) else panic("the burrow is sound")
}

pub fn played_at_random(take day: Day, seed: Int) -> Day {
  var dice = random.new(seed)
  while dice.choice(day.now().allowed_moves()) is some(move) {
    _ = day.play(if dice.chance(0.5) { move } else { :wait })
  }

  day
}

// Tries every way of making at most this many moves.
pub fn can_win(nest: Nest, moves: Int) -> Bool {
  if nest.is_over() or nest.any_hatched() { return nest.all_hatched() }
  if moves == 0 { return can_win(nest.after(:wait), 0) }
  nest.allowed_moves()
    .any(move => can_win(nest.after(move), if move == :wait { moves } else { moves - 1 }))
}

import ./samples { burrow }

test "a larva grows by its chamber's temperature after the heat has seeped" {
  nest = burrow(10, 10).after(:wait)
  expect nest.turn == 1 and nest.heat == [26, 19, 16]
  expect nest.brood.map(larva => larva.growth) == [13, 11]
}

test "a carried larva grows in its new chamber, and only there" {
  nest = burrow(10, 10).after(:carry(0, 1))
  expect nest.brood == [Larva { chamber: 1, growth: 11 }, Larva { chamber: 2, growth: 11 }]
}

test "a shifted plug opens one tunnel and closes another on the same turn" {
  nest = burrow(10, 10).after(:shift(3, 0))
  expect nest.heat == [22, 19, 14]
  expect nest.brood.map(larva => larva.growth) == [12, 10]
}

test "an ant that has hatched stops growing, and stays put" {
  nest = burrow(23, 10).after(:wait)
  expect nest.brood[0].growth == 26 and nest.after(:wait).brood[0].growth == 26
  expect nest.refusal(:carry(0, 1)) == :hatched
}

test "each impossible move is refused for its own reason" {
  nest = burrow(10, 10)
  expect nest.refusal(:carry(0, each(0, 2))) == :occupied
  expect nest.after(:shift(3, 1)).refusal(:carry(0, 1)) == :cut_off
  expect nest.refusal(:shift(0, 1)) == :no_plug
  expect nest.refusal(:shift(3, 3)) == :plugged
  expect nest.refusal(each(Move.carry(2, 1), :carry(0, 3), :shift(4, 0), :shift(3, 4))) == :unknown
}

test "the day ends when all have hatched, or at dusk" {
  expect burrow(23, 23).after(:wait).refusal(:wait) == :day_over

  var nest = burrow(0, 0).after(:shift(3, 0))
  for _ in 2..=12 { nest = nest.after(:wait) }
  expect not nest.any_hatched() and nest.refusal(:wait) == :day_over
}

test "a nest whose parts don't fit can't be made" {
  larva = Larva { chamber: 0, growth: 0 }
  shaft = Tunnel { from: :spring, to: 0 }
  expect Nest.at_dawn([20], List.filled(4, shaft), [larva]) is not none
  expect Nest.at_dawn([20], List.filled(5, shaft), [larva]) is none
  expect Nest.at_dawn([20], [], [larva, larva]) is none
  expect Nest.at_dawn([20], [Tunnel { from: :chamber(1), to: 0 }], []) is none
}

fn between(start: Size, end: Size) -> Tunnel { Tunnel { from: :chamber(start), to: end } }

test "one unit crosses for each full four degrees, from warm to cool" {
  expect seep([23, 20], [between(0, 1)], 1) == [23, 20]
  expect seep([24, 20], [between(0, 1)], 1) == [23, 21]
  expect seep([31, 20], [between(0, 1)], 1) == [29, 22]
  expect seep([20, 31], [between(0, 1)], 1) == [22, 29]
}

test "a plug stops heat" {
  expect seep([40, 6], [Tunnel { ..between(0, 1), is_plugged: true }], 1) == [40, 6]
  expect seep([20], [Tunnel { from: :door(:east), to: 0, is_plugged: true }], 1) == [20]
}

test "heat goes only one tunnel in a turn, whichever is listed first" {
  expect seep([40, 8, 8], [between(0, 1), between(1, 2)], 1) == [32, 16, 8]
  expect seep([40, 8, 8], [between(1, 2), between(0, 1)], 1) == [32, 16, 8]
}

test "a door warms its chamber in the sun, and cools it in the shade" {
  shaft = Tunnel { from: :door(:top), to: 0 }
  expect seep([22], [shaft], 3) == [20]
  expect seep([22], [shaft], 4) == [26]
  expect seep([22], [shaft], 9) == [26]
  expect seep([22], [shaft], 10) == [20]
}

test "the spring draws heat away all day" (turn: Turn) {
  expect seep([22], [Tunnel { from: :spring, to: 0 }], turn) == [18]
}

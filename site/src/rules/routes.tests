// Five chambers in a ring, where tunnel n leaves chamber n.
fn ring(plugged: [Int]) -> List<Tunnel> {
  List.filled_by(5, n => Tunnel { from: :chamber(n), to: (n + 1) % 5, is_plugged: plugged.has(n) })
}

test "a nurse takes the shorter way round, in either direction" {
  expect route(ring([]), 0, 2) == some([0, 1, 2])
  expect route(ring([]), 0, 3) == some([0, 4, 3])
}

test "she goes the long way to avoid a plug" { expect route(ring([1]), 0, 2) == some([0, 4, 3, 2]) }

test "there's a route unless both ways round are plugged" {
  plugged = [each(0..5), each(0..5)]
  goal = each(1..5)
  is_cut_off = plugged.any(it => it < goal) and plugged.any(it => it >= goal)
  expect (route(ring(plugged), 0, goal) is none) == is_cut_off
}

test "she never goes outside" {
  shafts = [Tunnel { from: :door(:top), to: 0 }, Tunnel { from: :door(:top), to: 1 }]
  expect route(shafts, 0, 1) is none
}

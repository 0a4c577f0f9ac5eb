// The ways that a nurse can walk between chambers. She squeezes past larvae, but not past plugs.
import ./heat { Tunnel }

part proofs/routes

pub fn are_joined(tunnels: [Tunnel], one: Size, other: Size) -> Bool {
  claim result == (any tunnel in tunnels {
    not tunnel.is_plugged
      and ((tunnel.from == :chamber(one) and tunnel.to == other)
        or (tunnel.from == :chamber(other) and tunnel.to == one))
  })

  tunnels.any(tunnel => far_end(tunnel, one) == other)
}

fn far_end(tunnel: Tunnel, chamber: Size) -> Size? {
  :chamber(start) = tunnel.from else return none
  if tunnel.is_plugged { return none }
  if start == chamber { tunnel.to } else if tunnel.to == chamber { start } else { none }
}

spec fn is_open_walk(tunnels: [Tunnel], walk: [Size]) -> Bool {
  every step in 1..walk.size { are_joined(tunnels, walk[step - 1], walk[step]) }
}

spec fn is_way(tunnels: [Tunnel], walk: [Size], start: Size, goal: Size) -> Bool {
  walk.first() == start and walk.last() == goal and is_open_walk(tunnels, walk)
}

// Whether open tunnels lead from `start` to `goal`, however far round they go.
pub spec fn can_walk(tunnels: [Tunnel], start: Size, goal: Size) -> Bool {
  any walk: List<Size> { is_way(tunnels, walk, start, goal) }
}

// The chambers along a shortest way from `start` to `goal`, including both.
pub fn route(tunnels: [Tunnel], start: Size, goal: Size) -> List<Size>? {
  claim if result is some(walk) { is_way(tunnels, walk, start, goal) }
  claim (result is not none) == can_walk(tunnels, start, goal)

  // `walks[n]` leads to `reached[n]`.
  var walks: List<List<Size>> = [[start]], reached: List<Size> = [start]

  // Each tunnel leads to at most one new chamber, which limits how many walks there can be.
  for tried in 0..tunnels.size + 1 {
    invariant lead_to(tunnels, walks, start, reached)
    invariant reached.size + count_unexplored(tunnels, reached) <= tunnels.size + 1

    // Once every chamber that was reached has been tried, they're walled in, without the goal.
    invariant tried <= reached.size and reached.has(start) and not reached[..tried].has(goal)
    invariant every at in 0..tried { has_neighbors(reached, tunnels, reached[at]) }

    if tried >= walks.size { break }
    (walk, here) = (copy walks[tried], reached[tried])
    if here == goal { return walk }
    for done, tunnel in tunnels {
      invariant has_neighbors(reached, tunnels[..done], here)

      next = far_end(tunnel, here) else continue
      if reached.has(next) { continue }
      proof explores_a_tunnel(tunnels, done, reached, next)
      walks.push(walk + [next])
      reached.push(next)
    }
  }

  proof plugs_stop_every_walk(tunnels, reached, start, goal)
  none
}

pub proof fn plugs_stop_every_walk(tunnels: [Tunnel], walled_in: [Size], start: Size, goal: Size) {
  require every tunnel in tunnels {
    if tunnel.from is :chamber(from) and walled_in.has(from) != walled_in.has(tunnel.to) {
      tunnel.is_plugged
    }
  }

  claim if walled_in.has(start) and can_walk(tunnels, start, goal) { walled_in.has(goal) }
}

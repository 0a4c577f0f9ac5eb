// The ways that a nurse can walk between chambers. She squeezes past larvae, but not past plugs.
import ./heat { Tunnel }

pub fn are_joined(tunnels: [Tunnel], one: Size, other: Size) -> Bool {
  claim result == (any tunnel in tunnels {
    not tunnel.is_plugged
      and ((tunnel.from == :chamber(one) and tunnel.to == other)
        or (tunnel.from == :chamber(other) and tunnel.to == one))
  })

  tunnels.any(tunnel => far_end(tunnel, one) == other)
}

fn far_end(tunnel: Tunnel, chamber: Size) -> Size? {
  :chamber(start) = tunnel.from else return none
  if tunnel.is_plugged { return none }
  if start == chamber { tunnel.to } else if tunnel.to == chamber { start } else { none }
}

spec fn is_open_walk(tunnels: [Tunnel], walk: [Size]) -> Bool {
  every step in 1..walk.size { are_joined(tunnels, walk[step - 1], walk[step]) }
}

// The chambers along a shortest way from `start` to `goal`, including both.
pub fn route(tunnels: [Tunnel], start: Size, goal: Size) -> List<Size>? {
  claim if result is some(walk) {
    walk.first() == start and walk.last() == goal and is_open_walk(tunnels, walk)
  }

  var walks: List<List<Size>> = [[start]]

  // Each tunnel leads to at most one new chamber, which limits how many walks there can be.
  for tried in 0..=tunnels.size {
    invariant every walk in walks { walk.first() == start and is_open_walk(tunnels, walk) }

    if tried >= walks.size { break }
    walk = copy walks[tried]
    here = walk[walk.size - 1]
    if here == goal { return walk }
    for tunnel in tunnels {
      next = far_end(tunnel, here) else continue
      if not walks.any(other => other.last() == next) { walks.push(walk + [next]) }
    }
  }

  none
}

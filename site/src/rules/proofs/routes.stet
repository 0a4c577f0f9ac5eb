// Why `route` finds a way whenever there is one.
part of routes

spec fn lead_to(tunnels: [Tunnel], walks: [List<Size>], start: Size, goals: [Size]) -> Bool {
  walks.size == goals.size
    and (every at in 0..goals.size { is_way(tunnels, walks[at], start, goals[at]) })
}

// Whether `reached` has every chamber that's one open tunnel away from this one.
spec fn has_neighbors(reached: [Size], tunnels: [Tunnel], chamber: Size) -> Bool {
  every tunnel in tunnels {
    if far_end(tunnel, chamber) is some(next) { reached.has(next) }
  }
}

spec fn is_explored(tunnel: Tunnel, reached: [Size]) -> Bool {
  tunnel.from is :chamber(from) and reached.has(from) and reached.has(tunnel.to)
}

spec fn count_unexplored(tunnels: [Tunnel], reached: [Size]) -> Int {
  tunnels.count(tunnel => not is_explored(tunnel, reached))
}

proof fn explores_a_tunnel(tunnels: [Tunnel], used: Int, reached: [Size], next: Size) {
  claim count_unexplored(tunnels, reached + [next]) <= count_unexplored(tunnels, reached)
  claim if 0 <= used < tunnels.size
      and not is_explored(tunnels[used], reached)
      and is_explored(tunnels[used], reached + [next]) {
    count_unexplored(tunnels, reached + [next]) < count_unexplored(tunnels, reached)
  }

  if tunnels.size > 0 {
    explores_a_tunnel(tunnels[..tunnels.size - 1], used, reached, next)
  }
}

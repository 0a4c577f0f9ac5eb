// How heat seeps through the tunnels. One unit of heat is one degree, and chambers are known by
// their positions in a list of temperatures.
import ./sun { Door, Turn, spring_heat, sunlit_heat }

// Among other things, this proves that `seep` never takes a temperature outside `Heat`.
must not panic

// One unit crosses a tunnel for each full gap of this size between its ends.
pub const gap_per_unit = 4

// With more tunnels than this, a chamber could give away more than its lead over its neighbors.
pub const max_tunnels = 4

// Nothing gets colder than the spring, or hotter than the sun.
pub type Heat = Int where spring_heat <= it <= sunlit_heat

pub type End = chamber(Size) | door(Door) | spring

// `to` is always a chamber.
pub data Tunnel { from: End, to: Size, is_plugged: Bool = false }

pub fn Tunnel.touches(self, chamber: Int) -> Bool { @to == chamber or @starts_at(chamber) }

pub fn Tunnel.starts_at(self, chamber: Int) -> Bool {
  @from is :chamber(start) and start == chamber
}

pub fn Tunnel.fits(self, chamber_count: Int) -> Bool {
  if @from is :chamber(start) and start >= chamber_count { return false }
  @to < chamber_count
}

pub fn can_dig(tunnels: [Tunnel], chamber_count: Int) -> Bool {
  claim result
    == ((every tunnel in tunnels { tunnel.fits(chamber_count) })
      and (every chamber in 0..chamber_count {
        tunnels.count(it => it.touches(chamber)) <= max_tunnels
      }))

  for chamber in 0..chamber_count {
    if tunnels.count(it => it.touches(chamber)) > max_tunnels { return false }
  }

  tunnels.all(tunnel => tunnel.fits(chamber_count))
}

// How much warmer a tunnel is at `from` than at `to`.
spec fn drop_along(tunnel: Tunnel, heat: [Heat], turn: Turn) -> Int {
  match tunnel.from {
    :chamber(start) => heat[start] - heat[tunnel.to]
    :door(door) => door.heat(turn) - heat[tunnel.to]
    :spring => 6 - heat[tunnel.to]
  }
}

// The units that cross toward `to` on this turn. It's negative if they go the other way.
pub fn Tunnel.flow(self, heat: [Heat], turn: Turn) -> Int {
  require @fits(heat.size)
  claim if @is_plugged { result == 0 }

  // One unit crosses an open tunnel for every full 4° between its ends.
  spec gap = drop_along(self, heat, turn)
  claim if not @is_plugged { 4 * result.abs() <= gap.abs() < 4 * (result.abs() + 1) }

  // Heat never goes to the warmer end.
  claim if gap > 0 { result >= 0 } else { result <= 0 }

  if @is_plugged { return 0 }
  source = match @from {
    :chamber(start) => heat[start]
    :door(door) => door.heat(turn)
    :spring => spring_heat
  }

  (source - heat[@to]) / gap_per_unit
}

// How much warmer it is at the other end of a tunnel, if that's one of this chamber's open ones.
spec fn pull(tunnel: Tunnel, chamber: Int, heat: [Heat], turn: Turn) -> Int {
  if tunnel.is_plugged or not tunnel.touches(chamber) { return 0 }
  if tunnel.to == chamber {
    drop_along(tunnel, heat, turn)
  } else {
    -drop_along(tunnel, heat, turn)
  }
}

// What one chamber gains by one tunnel.
pub spec fn gain(tunnel: Tunnel, chamber: Int, heat: [Heat], turn: Turn) -> Int {
  if tunnel.is_plugged or not tunnel.fits(heat.size) { return 0 }
  (if tunnel.to == chamber { tunnel.flow(heat, turn) } else { 0 })
    - (if tunnel.starts_at(chamber) { tunnel.flow(heat, turn) } else { 0 })
}

// What the whole nest gains by one tunnel.
spec fn gain_from_outside(tunnel: Tunnel, heat: [Heat], turn: Turn) -> Int {
  if tunnel.is_plugged or tunnel.from is :chamber(_) or not tunnel.fits(heat.size) { return 0 }
  tunnel.flow(heat, turn)
}

// The temperatures after one turn. Every flow is worked out from those before it, so the order of
// the tunnels doesn't matter.
pub fn seep(heat: [Heat], tunnels: [Tunnel], turn: Turn) -> List<Heat> {
  proved require can_dig(tunnels, heat.size)
  claim result.size == heat.size

  // A chamber changes by just what crosses its own open tunnels.
  claim every chamber in 0..heat.size {
    result[chamber] == heat[chamber] + tunnels.sum(tunnel => gain(tunnel, chamber, heat, turn))
  }

  // No heat is made or lost inside the nest.
  claim result.sum() == heat.sum() + tunnels.sum(tunnel => gain_from_outside(tunnel, heat, turn))

  // A sealed chamber never leaks.
  claim every chamber in 0..heat.size {
    if tunnels.all(tunnel => tunnel.is_plugged or not tunnel.touches(chamber)) {
      result[chamber] == heat[chamber]
    }
  }

  // A chamber doesn't warm up unless an open tunnel leads somewhere warmer, or cool down unless
  // one leads somewhere cooler.
  claim every chamber in 0..heat.size {
    (if tunnels.all(it => pull(it, chamber, heat, turn) <= 0) { result[chamber] <= heat[chamber] })
      and (if tunnels.all(it => pull(it, chamber, heat, turn) >= 0) {
        result[chamber] >= heat[chamber]
      })
  }

  var next: List<Int> = heat.map(it => Int(it))
  for done, tunnel in tunnels {
    invariant next.size == heat.size

    invariant every chamber in 0..heat.size {
      next[chamber] == heat[chamber] + tunnels[..done].sum(it => gain(it, chamber, heat, turn))
    }

    invariant next.sum()
      == heat.sum() + tunnels[..done].sum(it => gain_from_outside(it, heat, turn))

    // Each tunnel takes a chamber at most a quarter of the way to either limit.
    invariant every chamber in 0..heat.size {
      tunnels[..done].count(it => it.touches(chamber)) * (spring_heat - heat[chamber])
        <= (next[chamber] - heat[chamber]) * gap_per_unit
        <= tunnels[..done].count(it => it.touches(chamber)) * (sunlit_heat - heat[chamber])
    }

    units = tunnel.flow(heat, turn)
    next[tunnel.to] += units
    if tunnel.from is :chamber(start) { next[start] -= units }
  }

  prove every chamber in 0..heat.size { spring_heat <= next[chamber] <= sunlit_heat }
  next.map(it => Heat(it))
}

// The nest at one moment, and the turn that takes it to the next.
import json { Json }
import ./heat { Heat, Tunnel, can_dig, seep }
import ./larva { Climate, Larva, climate }
import ./routes { can_walk, route }
import ./sun { Turn, last_turn }

// Larvae, chambers and tunnels are known by their positions in the nest's lists.
pub type Move = wait | carry(larva: Size, to: Size) | shift(from: Size, to: Size)
pub Move is Json

pub type Refusal = day_over | unknown | hatched | occupied | cut_off | no_plug | plugged

pub type Nest {
  pub readonly turn: Turn,
  pub readonly heat: List<Heat>,
  pub readonly tunnels: List<Tunnel>,
  pub readonly brood: List<Larva>,
}
  claim can_dig(@tunnels, @heat.size)
  claim is_housed(@brood, @heat.size)

// Whether each larva has a chamber to itself.
fn is_housed(brood: [Larva], chamber_count: Int) -> Bool {
  claim result == (every one in 0..brood.size {
    brood[one].chamber < chamber_count
      and (every other in 0..one { brood[other].chamber != brood[one].chamber })
  })

  for index, larva in brood {
    if larva.chamber >= chamber_count { return false }
    if brood[..index].any(other => other.chamber == larva.chamber) { return false }
  }

  true
}

// The nest at dawn, or none if its parts don't fit together.
pub fn Nest.at_dawn(
  take heat: List<Heat>,
  take tunnels: List<Tunnel>,
  take brood: List<Larva>,
) -> Nest? {
  if not can_dig(tunnels, heat.size) or not is_housed(brood, heat.size) { return none }
  Nest { turn: 0, heat, tunnels, brood }
}

pub fn Nest.occupant(self, chamber: Size) -> Size? {
  claim every index, larva in @brood { (result == index) == (larva.chamber == chamber) }

  @brood.find_where(larva => larva.chamber == chamber)
}

pub fn Nest.climate_of(self, larva: Size) -> Climate { climate(@heat[@brood[larva].chamber]) }

pub fn Nest.any_hatched(self) -> Bool { @brood.any(larva => larva.has_hatched()) }

pub fn Nest.all_hatched(self) -> Bool { @brood.all(larva => larva.has_hatched()) }

pub fn Nest.is_over(self) -> Bool {
  claim result == (@turn == 12 or @brood.all(larva => larva.growth >= 24))

  @turn == last_turn or @all_hatched()
}

// Whether the nest has the larva, the chamber or the tunnels that this move names.
pub fn Nest.knows(self, move: Move) -> Bool {
  match move {
    :wait => true
    :carry(larva, to) => larva < @brood.size and to < @heat.size
    :shift(from, to) => from < @tunnels.size and to < @tunnels.size
  }
}

spec fn Nest.allows(self, move: Move) -> Bool {
  if @is_over() { return false }
  match move {
    :wait => true
    :carry(larva, to) => larva < @brood.size
      and to < @heat.size
      and @brood[larva].growth < 24
      and @brood.all(other => other.chamber != to)
      and can_walk(@tunnels, @brood[larva].chamber, to)
    :shift(from, to) => from < @tunnels.size
      and to < @tunnels.size
      and @tunnels[from].is_plugged
      and not @tunnels[to].is_plugged
  }
}

pub fn Nest.refusal(self, move: Move) -> Refusal? {
  claim terminates
  claim never panics
  claim (result is none) == @allows(move)
  claim (result == :day_over) == @is_over()

  if @is_over() { return :day_over }
  match move {
    :wait => none
    :carry(larva, to) => @carry_refusal(larva, to)
    :shift(from, to) => @shift_refusal(from, to)
  }
}

// If every tunnel between some chambers and the rest is plugged, no larva is carried out of them.
pub proof fn no_carry_passes_a_plug(nest: Nest, walled_in: [Size], larva: Size, to: Size) {
  require every tunnel in nest.tunnels {
    if tunnel.from is :chamber(from) and walled_in.has(from) != walled_in.has(tunnel.to) {
      tunnel.is_plugged
    }
  }

  require nest.refusal(:carry(larva, to)) is none and walled_in.has(nest.brood[larva].chamber)
  claim walled_in.has(to)
}

fn Nest.carry_refusal(self, larva: Size, to: Size) -> Refusal? {
  if larva >= @brood.size or to >= @heat.size { return :unknown }
  if @brood[larva].has_hatched() { return :hatched }
  if @occupant(to) is not none { return :occupied }
  if route(@tunnels, @brood[larva].chamber, to) is none { return :cut_off }
  none
}

fn Nest.shift_refusal(self, from: Size, to: Size) -> Refusal? {
  if from >= @tunnels.size or to >= @tunnels.size { return :unknown }
  if not @tunnels[from].is_plugged { return :no_plug }
  if @tunnels[to].is_plugged { return :plugged }
  none
}

// Plays one turn: the move is made, the sun advances, heat seeps, and then the larvae grow.
pub fn Nest.after(self, move: Move) -> Nest {
  require @refusal(move) is none
  claim result.turn == @turn + 1
  claim result.brood.size == @brood.size and result.heat.size == @heat.size
  claim result.tunnels.size == @tunnels.size

  // Only the larva that's carried changes chambers, and only the plug that's shifted moves.
  claim every index in 0..@brood.size {
    result.brood[index].chamber
      == (if move is :carry(larva, to) and larva == index { to } else { @brood[index].chamber })
  }

  claim every index in 0..@tunnels.size {
    result.tunnels[index]
      == (if move is :shift(from, to) and (index == from or index == to) {
        Tunnel { ..@tunnels[index], is_plugged: index == to }
      } else {
        @tunnels[index]
      })
  }

  // Heat goes by the tunnels as the move left them, and a chamber that it sealed doesn't leak.
  claim result.heat == seep(@heat, result.tunnels, result.turn)
  claim every chamber in 0..@heat.size {
    if result.tunnels.all(tunnel => tunnel.is_plugged or not tunnel.touches(chamber)) {
      result.heat[chamber] == @heat[chamber]
    }
  }

  // Each larva grows once, by the new temperature of the chamber that it ends up in.
  claim every index in 0..@brood.size {
    result.brood[index].growth
      == @brood[index].grown(result.heat[result.brood[index].chamber]).growth
  }

  moved = (copy self).rearranged(move)
  heat = seep(@heat, moved.tunnels, @turn + 1)
  brood = moved.brood.map(larva => larva.grown(heat[larva.chamber]))
  Nest { turn: @turn + 1, heat, tunnels: moved.tunnels, brood }
}

fn Nest.rearranged(take self, move: Move) -> Nest {
  proved require @refusal(move) is none

  match move {
    :wait => {}
    :carry(larva, to) => @brood[larva].chamber = to
    :shift(from, to) => {
      @tunnels[from].is_plugged = false
      @tunnels[to].is_plugged = true
    }
  }

  self
}

// Every move that can be made now, starting with waiting.
pub fn Nest.allowed_moves(self) -> List<Move> {
  claim every move: Move { result.has(move) == (@refusal(move) is none) }

  var moves: List<Move> = [:wait]
  for larva in 0..@brood.size {
    for chamber in 0..@heat.size { moves.push(:carry(larva, chamber)) }
  }

  for from, tunnel in @tunnels {
    invariant @lists(moves, @brood.size, from)

    if not tunnel.is_plugged { continue }
    for to in 0..@tunnels.size {
      invariant every move: Move {
        if move is :shift(start, end) and start == from and end < to { moves.has(move) }
      }

      moves.push(:shift(from, to))
    }
  }

  moves.filter(move => @refusal(move) is none)
}

// Whether `moves` has every way to move the first few larvae, and the plugs in the first few
// tunnels.
spec fn Nest.lists(self, moves: [Move], larvae: Size, tunnels: Size) -> Bool {
  every move: Move {
    moves.has(move) or match move {
      :wait => false
      :carry(larva, to) => larva >= larvae or to >= @heat.size
      :shift(from, to) =>
        from >= min(tunnels, @tunnels.size) or to >= @tunnels.size or not @tunnels[from].is_plugged
    }
  }
}

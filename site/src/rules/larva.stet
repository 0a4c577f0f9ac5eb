// How a larva grows.
import ./heat { Heat }

// A larva hatches on the turn that its growth reaches this.
pub const maturity = 24

// The last turn's growth can carry a larva a little past maturity.
pub type Growth = Int where 0 <= it <= maturity + 2

pub table Climate | pace: Growth | range: Str {
  cold            | 0            | "under 15°"
  cool            | 1            | "15–19°"
  warm            | 2            | "20–24°"
  hot             | 3            | "25° and up"
}

pub table climate(heat: Heat) -> Climate {
  6..=14  => :cold
  15..=19 => :cool
  20..=24 => :warm
  else    => :hot
}

pub data Larva { chamber: Size, growth: Growth }

pub fn Larva.has_hatched(self) -> Bool { @growth >= maturity }

// The larva after one turn at this temperature.
pub fn Larva.grown(self, heat: Heat) -> Larva {
  claim result.chamber == @chamber

  // It gains one for each of these temperatures that's reached, until it's mature.
  claim result.growth
    == @growth + (if @growth < 24 { [15, 20, 25].count(step => heat >= step) } else { 0 })

  if @has_hatched() { return self }
  Larva { ..self, growth: @growth + climate(heat).pace }
}

pub proof fn warmth_never_slows(larva: Larva, cooler: Heat, warmer: Heat) {
  require cooler <= warmer
  claim larva.growth <= larva.grown(cooler).growth <= larva.grown(warmer).growth
}

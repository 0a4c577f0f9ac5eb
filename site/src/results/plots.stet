// The figures that the charts draw, and where they go in the picture.
import ../rules/day { Day }
import ../rules/larva { maturity }
import ./standings { lead, race_length, ripeness }

pub const left = 34.0
pub const right = 404.0
const top = 26.0
pub const bottom = 206.0
const label_height = 14.0

// This is a little more than a line's width.
const strand_gap = 3.0

// This is about a dot's width.
const dot_gap = 8.0

// `lines` has a value for each larva on each turn, with `per_unit` to a unit of the axis. That runs
// from `low` to `high`, with a rule at every `step` and a stronger one at `baseline`.
pub data Plot {
  title: Text,
  lines: List<List<Int>>,
  per_unit: Int,
  low: Int,
  high: Int,
  step: Int,
  baseline: Int,
}

spec fn Plot.fits_its_axis(self) -> Bool {
  every line in @lines {
    every value in line { @low * @per_unit <= value <= @high * @per_unit }
  }
}

pub fn growth_plot(day: Day) -> Plot {
  claim result.lines.size == day.now().brood.size and result.per_unit == 1
  claim every larva, line in result.lines {
    line.size == (day.hatch_turn(larva) else day.turn()) + 1
      and (every turn, value in line { value == min(day.nests[turn].brood[larva].growth, 24) })
  }

  claim result.fits_its_axis()

  lines = List.filled_by(
    day.now().brood.size,
    larva => List.filled_by(
      (day.hatch_turn(larva) else day.turn()) + 1,
      turn => ripeness(day, larva, turn),
    ),
  )
  youngest = day.nests[0].brood.map(larva => larva.growth).min() else 0
  Plot {
    title: "Growth",
    lines,
    per_unit: 1,
    low: youngest / 4 * 4,
    high: maturity,
    step: 4,
    baseline: maturity,
  }
}

pub fn lead_plot(day: Day) -> Plot {
  claim result.lines.size == day.now().brood.size and result.per_unit == day.now().brood.size
  claim every larva, line in result.lines {
    line.size == race_length(day) + 1
      and (every turn, value in line { value == lead(day, larva, turn) })
  }

  claim result.fits_its_axis()

  count = day.now().brood.size
  lines = List.filled_by(
    count,
    larva => List.filled_by(race_length(day) + 1, turn => lead(day, larva, turn)),
  )
  step = max(1, widest(lines).ceil_div(2 * count))
  Plot {
    title: "Lead over the brood's average",
    lines,
    per_unit: count,
    low: -2 * step,
    high: 2 * step,
    step,
    baseline: 0,
  }
}

fn widest(lines: [List<Int>]) -> Int {
  claim result >= 0 and every line in lines {
    every value in line { -result <= value <= result }
  }

  var most = 0
  for line in lines {
    for value in line { most = max(most, value.abs()) }
  }

  most
}

pub fn Plot.turns(self) -> Int { @lines.map(line => line.size - 1).max() else 0 }

pub fn Plot.x(self, turn: Int) -> F64 {
  (left + (right - left) * F64(turn) / F64(@turns())).round()
}

pub fn Plot.y(self, value: Int) -> F64 {
  (
    bottom - (bottom - top) * F64(value - @low * @per_unit) / F64((@high - @low) * @per_unit)
  ).round()
}

// The corners of a larva's line. It's at its true value on every turn, and between two turns it
// runs beside any others that would otherwise hide it.
pub fn Plot.course(self, larva: Size) -> List<(F64, F64)> {
  // Any wider, and six lines within one unit of the axis could be pushed onto each other.
  widest_gap = (bottom - top) / F64(@high - @low) / 3.0
  values = @lines[larva]
  var corners: List<(F64, F64)> = [(@x(0), @y(values[0]))]
  for turn in 1..values.size {
    (x, y) = (@x(turn), @y(values[turn]))
    shared = @lines.map(
      line => turn < line.size and line[turn - 1..turn + 1] == values[turn - 1..turn + 1]
    )
    (before, after) = (shared[..larva].count(it => it), shared[larva + 1..].count(it => it))
    if before != after {
      (run, rise) = (x - @x(turn - 1), y - @y(values[turn - 1]))
      gap = min(strand_gap * run.hypot(rise) / run, widest_gap)
      aside = F64(before - after) / 2.0 * gap
      for back in [0.85, 0.15] { corners.push((x - back * run, y - back * rise + aside)) }
    }

    corners.push((x, y))
  }

  corners
}

// Where a larva's dot goes, given the height of its name. Dots that would hide each other are
// fanned out sideways. On the last turn, where a whole brood may meet, they go beside their names.
pub fn Plot.dot(self, larva: Size, turn: Size, label_y: F64) -> (F64, F64) {
  value = @lines[larva][turn]
  shared = @lines.map(line => line.get(turn) == value)
  (before, others) = (shared[..larva].count(it => it), shared.count(it => it) - 1)
  if others == 0 { return (@x(turn), @y(value)) }
  if turn == @turns() { return (right + dot_gap, label_y) }
  width = min(F64(others) * dot_gap, 0.7 * (@x(turn) - @x(turn - 1)))
  (@x(turn) + width * (F64(before) / F64(others) - 0.5), @y(value))
}

// Where each name goes at the right edge, from the top down. A line that gets there has its name
// beside its end, or just under the name above if they'd overlap.
pub fn Plot.labels(self) -> List<(Size, F64)> {
  var labels = List<(Size, F64)>(), stopped_short = List<Size>()
  for larva, line in @lines {
    if line.get(@turns()) is some(end) {
      labels.push((larva, @y(end)))
    } else {
      stopped_short.push(larva)
    }
  }

  labels.sort_with((one, other) => one.1 < other.1)
  for index in 1..labels.size {
    labels[index].1 = max(labels[index].1, labels[index - 1].1 + label_height)
  }

  // The other names take the highest gaps, so that none seems to belong to a longer line.
  for larva in stopped_short {
    var y = top
    while labels.any(label => (label.1 - y).abs() < label_height) { y += 1.0 }
    labels.insert(labels.count(label => label.1 < y), (larva, y))
  }

  labels
}

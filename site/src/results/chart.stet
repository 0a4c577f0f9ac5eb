// A line for each larva across the turns of a finished day.
import ../brood
import ../rules/day { Day }
import ../rules/larva { maturity }
import ./standings { lead, race_length, ripeness }

const left = 34.0
const right = 404.0
const top = 26.0
const bottom = 206.0
const label_height = 14.0

// `lines` has a value for each larva on each turn until it hatches. The axis runs from `low` to
// `high`, with a rule at every `step` and a stronger one at `baseline`.
pub data Plot { title: Text, lines: List<List<F64>>, low: Int, high: Int, step: Int, baseline: Int }

pub fn growth_plot(day: Day) -> Plot {
  lines = List.filled_by(
    day.now().brood.size,
    larva => List.filled_by(
      (day.hatch_turn(larva) else day.turn()) + 1,
      turn => F64(ripeness(day, larva, turn)),
    ),
  )
  youngest = day.nests[0].brood.map(larva => larva.growth).min() else 0
  Plot {
    title: "Growth",
    lines,
    low: youngest / 4 * 4,
    high: maturity,
    step: 4,
    baseline: maturity,
  }
}

pub fn lead_plot(day: Day) -> Plot {
  lines = List.filled_by(
    day.now().brood.size,
    larva => List.filled_by(
      race_length(day) + 1,
      turn => F64(lead(day, larva, turn)) / F64(day.now().brood.size),
    ),
  )
  widest = lines.flat_map(line => line.map(value => value.abs())).max() else 0.0
  step = (widest / 2.0).ceil().to_int_clamped(1, maturity)
  Plot {
    title: "Lead over the brood's average",
    lines,
    low: -2 * step,
    high: 2 * step,
    step,
    baseline: 0,
  }
}

fn Plot.turns(self) -> Int { @lines.map(line => line.size - 1).max() else 0 }

fn Plot.x(self, turn: Int) -> F64 { (left + (right - left) * F64(turn) / F64(@turns())).round() }

fn Plot.y(self, value: F64) -> F64 {
  (bottom - (bottom - top) * (value - F64(@low)) / F64(@high - @low)).round()
}

// Each name goes beside the end of its line, or just under the name above if they'd overlap.
fn Plot.labels(self) -> List<(Size, F64)> {
  var labels =
    List.filled_by(@lines.size, larva => (Size(larva), @y(@lines[larva][@lines[larva].size - 1])))
  labels.sort_with((one, other) => one.1 < other.1)
  for index in 1..labels.size {
    labels[index].1 = max(labels[index].1, labels[index - 1].1 + label_height)
  }

  labels
}

pub view Chart(day: Day, plot: Plot) {
  <figure>
    <svg viewBox="0 0 456 232" role="img" aria-label="{plot.title}, by turn">
      <Axes plot={plot}/>
      for turn in 1..=plot.turns() if day.moves[turn - 1] != :wait {
        <g class="move" transform="translate({plot.x(turn - 1)} 0)">
          span = plot.x(turn) - plot.x(turn - 1)
          <rect x="1" y="4" width={span - 2.0} height={bottom - 4.0} rx="4"/>
          <text x={span / 2.0} y="13">
            if day.moves[turn - 1] is :carry(_, _) { "carry" } else { "plug" }
          </text>
        </g>
      }
      for (larva, label_y) in plot.labels() key larva {
        <Line day={day} plot={plot} larva={larva} label_y={label_y}/>
      }
    </svg>
    <figcaption>
      "{plot.title}, by turn. Dots show each chamber's warmth, and a big one is a hatching."
    </figcaption>
  </figure>
}

view Axes(plot: Plot) {
  for rung in 0..=(plot.high - plot.low) / plot.step {
    level = plot.low + rung * plot.step
    y = plot.y(F64(level))
    <path class="rule" class.baseline={level == plot.baseline} d="M{left} {y} H{right}"/>
    <text class="level" x={left - 10.0} y={y}>{level}</text>
  }
  for turn in 0..=plot.turns() {
    <text class="turn" x={plot.x(turn)} y={bottom + 17.0}>
      if turn == 0 { "dawn" } else { {turn} }
    </text>
  }
}

view Line(day: Day, plot: Plot, larva: Size, label_y: F64) {
  values = plot.lines[larva]
  points = List.filled_by(values.size, turn => "{plot.x(turn)},{plot.y(values[turn])}")

  <g class="line" data-larva={brood.name(larva)} style.--larva={brood.color(larva)}>
    <polyline points={points.join(" ")}/>
    for turn in 1..values.size {
      <circle
        class="climate-{day.nests[turn].climate_of(larva).name}"
        cx={plot.x(turn)}
        cy={plot.y(values[turn])}
        r={if turn == day.hatch_turn(larva) { 7 } else { 4 }}
      />
    }
    <text x={right + 11.0} y={label_y}>{brood.name(larva)}</text>
  </g>
}

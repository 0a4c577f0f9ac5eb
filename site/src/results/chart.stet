// A line for each larva across the turns of a finished day.
import ../brood
import ../rules/day { Day }
import ../rules/larva { Climate }
import ./plots { Plot, bottom, left, right }

// Color says whose a dot is, so its shape has to tell the warmth.
table dot_outline(climate: Climate) -> Literal {
  :cold => "M-5 -3.5 H5 L0 5.5 Z"
  :cool => "M-3.5 -3.5 H3.5 V3.5 H-3.5 Z"
  :warm => "M-4 0 A4 4 0 0 0 4 0 A4 4 0 0 0 -4 0 Z"
  :hot  => "M-5 3.5 H5 L0 -5.5 Z"
}

pub view Chart(day: Day, plot: Plot) {
  <figure>
    <svg viewBox="0 0 456 232" role="group" aria-label="{plot.title}, by turn">
      <Axes plot={plot}/>
      for turn in 1..=plot.turns() if day.moves[turn - 1] != :wait {
        <g class="move" transform="translate({plot.x(turn - 1)} 0)">
          span = plot.x(turn) - plot.x(turn - 1)
          <rect x="1" y="4" width={span - 2.0} height={bottom - 4.0} rx="4"/>
          <text x={span / 2.0} y="13">
            if day.moves[turn - 1] is :carry(_, _) { "carry" } else { "plug" }
          </text>
        </g>
      }
      for (larva, label_y) in plot.labels() key larva {
        <Line day={day} plot={plot} larva={larva} label_y={label_y}/>
      }
    </svg>
    <figcaption>
      "{plot.title}, by turn. A dot's shape shows the warmth, and a big one is a hatching."
    </figcaption>
  </figure>
  <ul class="key" aria-label="The dots' shapes">
    for climate in Climate.all {
      <li>
        <svg viewBox="-6 -6 12 12" aria-hidden="true"><path d={dot_outline(climate)}/></svg>
        <b>"+{climate.pace}"</b>" {climate.range}"
      </li>
    }
  </ul>
}

view Axes(plot: Plot) {
  for rung in 0..=(plot.high - plot.low) / plot.step {
    level = plot.low + rung * plot.step
    y = plot.y(level * plot.per_unit)
    <path class="rule" class.baseline={level == plot.baseline} d="M{left} {y} H{right}"/>
    <text class="level" x={left - 10.0} y={y}>{level}</text>
  }
  for turn in 0..=plot.turns() {
    <text class="turn" x={plot.x(turn)} y={bottom + 17.0}>
      if turn == 0 { "dawn" } else { {turn} }
    </text>
  }
}

view Line(day: Day, plot: Plot, larva: Size, label_y: F64) {
  values = plot.lines[larva]
  points = plot.course(larva).map(((x, y)) => "{x},{y}")

  <g
    class="line"
    role="img"
    aria-label="{brood.name(larva)}'s line"
    tabindex="0"
    data-larva={brood.name(larva)}
    style.--larva={brood.color(larva)}
  >
    <polyline points={points.join(" ")}/>
    for turn in 1..values.size {
      climate = day.nests[turn].climate_of(larva)
      (x, y) = plot.dot(larva, turn, label_y)
      <g transform="translate({x} {y})">
        <path
          class="dot climate-{climate.name}"
          class.hatching={turn == day.hatch_turn(larva)}
          d={dot_outline(climate)}
        />
      </g>
    }
    <text x={right + 18.0} y={label_y}>{brood.name(larva)}</text>
  </g>
}

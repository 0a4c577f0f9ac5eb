import ../puzzles/campaign { levels }
import ../puzzles/wild { wild_nest }
import ../rules/samples { played_at_random }

test "the names beside the lines stay in the picture, and don't overlap" (
  seed: u32,
  is_wild: Bool,
) {
  puzzle = if is_wild { wild_nest(seed) } else { levels[seed % 10] }
  day = played_at_random(Day(puzzle.dawn), seed)
  for plot in [growth_plot(day), lead_plot(day)] {
    heights = plot.labels().map(label => label.1)
    expect heights.size == puzzle.dawn.brood.size and heights.all(y => 7.0 <= y <= 225.0)
    for index in 1..heights.size { expect heights[index] - heights[index - 1] >= 14.0 }
  }
}

test "no line ends beside the name of one that stopped earlier" (seed: u32, is_wild: Bool) {
  puzzle = if is_wild { wild_nest(seed) } else { levels[seed % 10] }
  plot = growth_plot(played_at_random(Day(puzzle.dawn), seed))
  ends = plot.lines.filter_map(line => line.get(plot.turns())).map(value => plot.y(value))
  for larva, line in plot.lines {
    [(_, y)] = plot.labels().filter(label => label.0 == larva) else panic("a line has one name")
    if line.size <= plot.turns() { expect ends.all(end => (end - y).abs() >= 14.0) }
  }
}

fn height_at(corners: [(F64, F64)], x: F64) -> F64? {
  next = try corners.find_where(corner => corner.0 > x)
  (from, to) = (corners[next - 1], corners[next])
  from.1 + (to.1 - from.1) * (x - from.0) / (to.0 - from.0)
}

test "lines that coincide or run parallel are drawn at least their own width apart" (seed: u32) {
  day = played_at_random(Day(levels[seed % 10].dawn), seed)
  for plot in [growth_plot(day), lead_plot(day)] {
    for one, line in plot.lines {
      for other, twin in plot.lines[..one] {
        for turn in 1..min(line.size, twin.size) {
          if line[turn] - line[turn - 1] != twin[turn] - twin[turn - 1] { continue }
          middle = (plot.x(turn - 1) + plot.x(turn)) / 2.0
          heights = [one, other].filter_map(larva => height_at(plot.course(larva), middle))
          expect (heights[0] - heights[1]).abs() > 2.0
        }
      }
    }
  }
}

test "a dot is at its value and nearest its own turn, or beside its name, and none hides another" (
  seed: u32,
  is_won: Bool,
) {
  puzzle = levels[seed % 10]
  day = if is_won {
    puzzle.solved() else panic("the solution wins")
  } else {
    played_at_random(Day(puzzle.dawn), seed)
  }

  for plot in [growth_plot(day), lead_plot(day)] {
    for turn in 1..=plot.turns() {
      var drawn = List<(Int, F64, F64)>()
      for (larva, label_y) in plot.labels() {
        value = plot.lines[larva].get(turn) else continue
        (x, y) = plot.dot(larva, turn, label_y)
        if x > right {
          expect turn == plot.turns() and y == label_y
        } else {
          expect y == plot.y(value)
            and (x - plot.x(turn)).abs() < (right - left) / F64(2 * plot.turns())
        }

        expect drawn.all(dot => dot.0 != value or (dot.1 - x).hypot(dot.2 - y) >= 4.0)
        drawn.push((value, x, y))
      }
    }
  }
}

// Reads the results back from the page, for broods of every size, with plugs and without. What they
// should say is worked out here, from nothing but each larva's growth and chamber on each turn.
import json
import test_tabs { BrowserTab, css, open_blank_tab, role }
import ../puzzles/catalog { PuzzleId }
import ../puzzles/mounds { Mound }
import ../rules/samples { played_at_random }
import ../testing/games { sample_nests }

with test_tabs

fn open_results(id: PuzzleId, day: Day) -> BrowserTab {
  tab = open_blank_tab()
  tab.store(:local, "bookmark", "\{\"nest\":\"{id.slug()}\",\"moves\":{json.encode(day.moves)}}")
  tab.visit("/")
  tab
}

fn sizes(day: Day, larva: Size) -> List<Int> {
  day.nests.map(nest => min(Int(nest.brood[larva].growth), 24))
}

// In sixtieths, which every size of brood divides.
fn leads(day: Day, larva: Size) -> List<Int> {
  var found = List<Int>()
  for nest in day.nests {
    all = nest.brood.map(it => 60 * min(Int(it.growth), 24))
    found.push(all[larva] - all.sum() / all.size)
    if all.has(60 * 24) { break }
  }

  found
}

// Tries every run of turns. `sign` is 1 for ground that was gained, and -1 for ground that was
// lost. The result has the run's first turn, and its words.
fn greatest_run(mound: Mound, day: Day, larva: Size, sign: Int) -> (Int, Text)? {
  ahead = leads(day, larva).map(it => it * sign)
  var most = 0, place: (Int, Text)? = none
  for first in 1..ahead.size {
    chamber = day.nests[first].brood[larva].chamber
    for last in first..ahead.size {
      if ahead[last] <= ahead[last - 1] or day.nests[last].brood[larva].chamber != chamber { break }
      if ahead[last] - ahead[first - 1] <= most { continue }
      most = ahead[last] - ahead[first - 1]
      turns = if first == last { "turn {first}" } else { "turns {first}–{last}" }
      place = (first, "in the {mound.chambers[chamber].name} on {turns}")
    }
  }

  place
}

fn story(mound: Mound, day: Day, larva: Size) -> Text {
  match (greatest_run(mound, day, larva, 1), greatest_run(mound, day, larva, -1)) {
    (some(gain), some(loss)) if loss.0 < gain.0 =>
      "lost ground {loss.1}, and gained ground {gain.1}"
    (some(gain), some(loss)) => "gained ground {gain.1}, and lost ground {loss.1}"
    (some(gain), none) => "gained ground {gain.1}"
    (none, some(loss)) => "lost ground {loss.1}"
    (none, none) => "kept pace with the brood"
  }
}

fn number(text: Str?) -> F64 { (text else "").to_float() else panic("that isn't a number") }

// Reads a line against the figures on the axes, as a person would, to the nearest pixel.
fn expect_line(tab: BrowserTab, larva: Size, values: [F64]) {
  levels = tab.texts(css("text.level"))
  (low, high) = (levels[0], levels[levels.size - 1])
  low_y = number(tab.attribute(css("text.level", text: low), "y"))
  high_y = number(tab.attribute(css("text.level", text: high), "y"))
  line = "[data-larva={brood.name(larva)}]"
  corners =
    (tab.attribute(css("{line} polyline"), "points") else "").words().list().map(it => Text(it))
  for turn in 0..values.size {
    x = tab.attribute(css("text.turn", text: if turn == 0 { "dawn" } else { "{turn}" }), "x")
    [corner] = corners.filter(it => x == it.cut(',').0) else panic("a turn has one corner")
    expect (corner == corners.last()) == (turn == values.size - 1)
    y = corner.cut(',').1
    height = (values[turn] - number(low)) / (number(high) - number(low))
    expect 0.0 <= height <= 1.0 and (low_y + (high_y - low_y) * height - number(y)).abs() < 0.501
  }

  expect 0.0 < number(tab.attribute(css("{line} text"), "y")) < 232.0
}

// Reads each dot's shape against the key.
fn expect_dots(tab: BrowserTab, day: Day, larva: Size, turns: Size) {
  line = "[data-larva={brood.name(larva)}]"
  expect tab.count(css("{line} .dot")) == turns
  for turn in 1..=turns {
    nest = day.nests[turn]
    entry = 1 + [15, 20, 25].count(step => nest.heat[nest.brood[larva].chamber] >= step)
    expect tab.attribute(css("{line} > g:nth-of-type({turn}) .dot"), "d")
      == tab.attribute(css(".key li:nth-child({entry}) path"), "d")
  }
}

test "a dot's shape tells its chamber's warmth, in either chart" {
  set_time_limit(120s)
  id = PuzzleId.level(each(4, 10))
  day = Day(id.puzzle().dawn).left_alone()
  tab = open_results(id, day)
  expect tab.texts(css(".key li")) == ["+0 under 15°", "+1 15–19°", "+2 20–24°", "+3 25° and up"]
  shapes =
    [1, 2, 3, 4].filter_map(entry => tab.attribute(css(".key li:nth-child({entry}) path"), "d"))
  expect Set.of(shapes).size == 4
  for larva in 0..day.now().brood.size {
    expect_dots(tab, day, larva, sizes(day, larva).find(24) else 12)
  }

  tab.click("Ahead or behind")
  for larva in 0..day.now().brood.size { expect_dots(tab, day, larva, leads(day, larva).size - 1) }
}

test "the charts, the sentences and the diary tell of the day that was played" {
  set_time_limit(120s)
  index = each(0..sample_nests.size)
  puzzle = sample_nests[index].puzzle()
  day = match each(0..4) {
    0 => puzzle.solved() else panic("the solution doesn't win")
    1 => Day(puzzle.dawn).left_alone()
    seed => played_at_random(Day(puzzle.dawn), 100 * seed + index)
  }

  tab = open_results(sample_nests[index], day)
  count = puzzle.dawn.brood.size
  expect tab.texts(css(".stories li"))
    == List.filled_by(count, larva => "{brood.name(larva)} {story(puzzle.mound, day, larva)}.")

  expect tab.texts(css(".move")) == day.moves
    .filter(move => move != :wait)
    .map(move => Text(if move is :shift(_, _) { "plug" } else { "carry" }))
  expect tab.count(css(".dot.hatching")) == day.now().brood.count(larva => larva.growth >= 24)
  for larva in 0..count {
    grown = sizes(day, larva)
    expect_line(tab, larva, grown[..(grown.find(24) else 12) + 1].map(it => F64(it)))
  }

  tab.click("Ahead or behind")
  for larva in 0..count {
    expect_line(tab, larva, leads(day, larva).map(it => F64(it) / 60.0))
  }

  tab.click("Turn by turn")
  for larva in 0..count {
    growth = day.nests.map(nest => nest.brood[larva].growth)
    expect tab.texts(css("td:nth-child({larva + 3}) b")) == List.filled_by(
      sizes(day, larva).find(24) else 12,
      turn => "+{growth[turn + 1] - growth[turn]}",
    )
  }
}

test "Tab goes through every line of either chart, in the order of their names" {
  set_time_limit(120s)
  id = PuzzleId.level(each(1, 3, 7, 10))
  tab = open_results(id, played_at_random(Day(id.puzzle().dawn), 1))
  for report in ["Growth", "Ahead or behind"] {
    tab.click(report)
    names = tab.texts(css(".line text"))
    expect names.size == id.puzzle().dawn.brood.size
    tab.focus(role(:tabpanel))
    for name in names {
      tab.press("tab")
      expect tab.is_focused(css("[data-larva={name}]"))
    }
  }
}

// Plays whole games on the page in every way that it offers. Each test keeps its own Day, made of
// the moves that the player meant, and the page has to agree with that and with its own forecasts.
import random
import test_tabs { BrowserTab, css, open_tab, wait }
import ./brood
import ./puzzles/catalog { PuzzleId }
import ./rules/day { Day }
import ./rules/nest { Move, Nest }
import ./spots { Spot, allowed_move }
import ./testing/games { sample_nests }
import ./testing/readings {
  forecast_heat, lanes, present_heat, prompt, stars_won, turns_played, verdict,
}
import ./testing/selectors { all_spots, target, targets }
import ./testing/steps { Way, confirm, move, run_out_the_day, try_out }

with test_tabs

fn expect_to_show(tab: BrowserTab, nest: Nest) {
  expect turns_played(tab) == nest.turn and present_heat(tab) == nest.heat.map(it => Int(it))
  expect tab.texts(css(".resident .size"))
    == nest.brood.filter(larva => larva.growth < 24).map(larva => "{larva.growth}")
  for index, larva in nest.brood {
    expect tab.name_of(target(nest, :chamber(larva.chamber))).starts_with(brood.name(index))
  }

  for index, tunnel in nest.tunnels {
    if tunnel.is_plugged {
      expect tab.name_of(target(nest, :tunnel(index))).starts_with("Plug")
    }
  }
}

// The verdict that would have foretold this outcome, going only by what the results say.
fn verdict_in_hindsight(tab: BrowserTab) -> Text {
  headline = tab.texts(css(".outcome h3")).join("")
  match headline.replace(",", "").words().list() {
    ["Night", "fell", ..] => "Nobody hatches by dusk."
    ["All", _, "hatched", "together", "on", "turn", last] => "All hatch together on turn {last}"
    [_, "of", _, "hatched", "on", "turn", first, ..] => {
      end = if tab.count(css(".resident .size")) > 0 {
        "past dusk"
      } else {
        "turn {turns_played(tab)}"
      }

      "Hatching runs from turn {first} to {end}."
    }
    else => panic("there's no outcome")
  }
}

// The forecast of `move` has to be showing, and `last_step` has to make it come true.
fn play(tab: BrowserTab, edit day: Day, move: Move, last_step: fn()) {
  expect turns_played(tab) == day.turn()
  (heat, rows, foretold) = (forecast_heat(tab), lanes(tab), verdict(tab))
  last_step()
  expect day.play(move)
  expect_to_show(tab, day.now())
  expect present_heat(tab) == heat and tab.count(css(".target.open")) == 0
  if day.now().is_over() {
    expect verdict_in_hindsight(tab) == foretold
  } else {
    expect lanes(tab) == rows and verdict(tab) == foretold
  }
}

fn spots_that_are(tab: BrowserTab, nest: Nest, state: Str) -> List<Spot> {
  all_spots(nest).filter(spot => tab.count(target(nest, spot, state: state)) == 1)
}

fn follow_a_hint(tab: BrowserTab, edit day: Day) {
  tab.click("Hint")
  if prompt(tab).cut_text("if you undo ").1 is some(rest) {
    turns = rest.cut(' ').0.to_int() else panic("the hint has no number")
    for _ in 0..turns { undo(tab, edit day) }
    tab.press("h")
  }

  move = allowed_move(
    day.now(),
    spots_that_are(tab, day.now(), "[aria-pressed=true]").first(),
    spots_that_are(tab, day.now(), ".aimed").first(),
  ) else :wait
  expect not prompt(tab).contains("undo")
  play(tab, edit day, move, () => tab.press("n"))
}

fn undo(tab: BrowserTab, edit day: Day) {
  tab.click("Undo")
  day.rewind(day.turn() - 1)
  expect_to_show(tab, day.now())
}

fn finish(tab: BrowserTab, edit day: Day) {
  if day.now().is_over() { return }
  foretold = verdict(tab)
  run_out_the_day(tab)
  day = day.left_alone()
  expect_to_show(tab, day.now())
  expect verdict_in_hindsight(tab) == foretold
}

type Step = move(Way) | think_better | hint | take_back | run_and_pause | reload

test "however a game is played, each move and the outcome are as they were forecast" {
  set_time_limit(300s)
  number = each(0..sample_nests.size)
  id = sample_nests[number]
  tab = open_tab("/?nest={id.slug()}")
  tab.set_frame_rate(4)
  var day = Day(id.puzzle().dawn), dice = random.new(number)
  var steps = Way.all.map(way => Step.move(way))
  steps += [:think_better, :hint, :take_back, :run_and_pause, :reload]
  dice.shuffle(edit steps)
  for step in steps {
    // Without a pause, a tap where a drag of the mouse has just ended is ignored as a double press.
    wait(1s)
    if day.now().is_over() { undo(tab, edit day) }
    move = dice.choice(day.now().allowed_moves()[1..]) else panic("there's nothing to move")
    (from, to) = targets(day.now(), move)
    match step {
      :move(way) => {
        try_out(tab, way, from, to)
        play(tab, edit day, move, () => confirm(tab, way, to))
      }
      :think_better => {
        try_out(tab, :drag, from, to)
        tab.press("escape")
        tab.pointer_up()
        play(tab, edit day, :wait, () => tab.click("Wait a turn"))
      }
      :hint => follow_a_hint(tab, edit day)
      :take_back => if day.turn() > 0 {
        try_out(tab, :two_taps, from, to)
        undo(tab, edit day)
        expect tab.is_visible("If you leave the nest alone")
      }
      :run_and_pause => {
        tab.click(from)
        play(tab, edit day, :wait, () => tab.click("Let the day run"))
        if not day.now().is_over() { tab.click("Pause") }
        wait(2s)
        expect_to_show(tab, day.now())
      }
      :reload => {
        tab.reload()
        expect_to_show(tab, day.now())
      }
    }
  }

  finish(tab, edit day)
}

test "through whole games of random moves, the page's forecast is what then happens" {
  set_time_limit(120s)
  number = each(1..=10)
  tab = open_tab("/?nest={number}")
  var day = Day(PuzzleId.level(number).puzzle().dawn), dice = random.new(number)

  // The moves are chosen from the spots that the page marks.
  while dice.choice(spots_that_are(tab, day.now(), ".useful")) is some(from) {
    tab.click(target(day.now(), from))
    to = dice.choice(spots_that_are(tab, day.now(), ".open"))
    goal = to.map(spot => target(day.now(), spot)) else "Wait a turn"
    tab.hover(goal)
    play(tab, edit day, allowed_move(day.now(), from, to) else :wait, () => tab.click(goal))
  }

  expect tab.is_visible(css(".outcome"))
}

test "each kind of verdict is followed by its outcome" {
  set_time_limit(120s)
  endings: List<(List<Move>, Text, Text)> = [
    (
      [:carry(1, 1), :wait, :shift(6, 1)],
      "All hatch together on turn 9!",
      "All 4 hatched together on turn 9!",
    ),
    (
      [:wait],
      "Hatching runs from turn 8 to past dusk.",
      "1 of 4 hatched on turn 8, without the rest.",
    ),
    (
      [:shift(6, 3)],
      "Hatching runs from turn 9 to turn 12.",
      "2 of 4 hatched on turn 9, without the rest.",
    ),
    (
      [:shift(6, 1), :carry(2, 6), :wait, :shift(2, 0), :wait, :shift(1, 2)],
      "Nobody hatches by dusk.",
      "Night fell, and nobody had hatched.",
    ),
  ]
  (moves, foretold, outcome) = endings[each(0..4)]
  tab = open_tab("/?nest=5")
  var day = Day(PuzzleId.level(5).puzzle().dawn)
  for move in moves {
    if move != :wait {
      (from, to) = targets(day.now(), move)
      try_out(tab, :keys, from, to)
    }

    play(tab, edit day, move, () => tab.press("n"))
  }

  expect verdict(tab) == foretold
  finish(tab, edit day)
  expect tab.is_visible(outcome)
}

test "hints from dawn win at par, and that's the result that's saved" {
  set_time_limit(300s)
  id = sample_nests[each(0..sample_nests.size)]
  tab = open_tab("/?nest={id.slug()}")
  tab.set_frame_rate(4)
  var day = Day(id.puzzle().dawn)
  while not day.left_alone().is_won() { follow_a_hint(tab, edit day) }
  finish(tab, edit day)
  expect stars_won(tab) == "3 of 3 stars"
  expect tab.stored(:local, "records")
    == "\{\"fewest_moves\":\{\"{id.slug()}\":{id.puzzle().par()}}}"
}

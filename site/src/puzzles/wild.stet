// Endless nests, each made from a seed. Larvae don't affect the heat, so a puzzle can be built
// backward: play some moves at random, and then give each larva the age that those moves suit.
import random { Rng }
import ../rules/day { Day, count_moves }
import ../rules/larva { Growth, maturity }
import ../rules/nest { Nest }
import ./mounds { Mound, chimney, citadel, hillock, ring }
import ./puzzle { Puzzle }
import ./solver { short_win, shortfall }

const sites: List<Mound> = [hillock, chimney, ring, citadel]

// A nest is dug around this many moves, though fewer may win it.
const dug_moves = 3

// None of the first 100,000 seeds needs more than 35 drafts. One that ran out would get the spare.
const max_drafts = 200
const spare_seed = 0

pub fn wild_nest(seed: Int, drafts: Size = max_drafts) -> Puzzle {
  claim terminates
  claim result.par() <= 3
  claim if result.solved() returns win { win is not none }

  // Nobody can beat par.
  claim every win: Day {
    if win.is_won() and win.nests[0] == result.dawn { count_moves(win.moves) >= result.par() }
  }

  title = "Wild Nest {seed}"
  dug = first_fit(seed, drafts, title)
    else first_fit(spare_seed, max_drafts, title)
    else panic("the spare seed digs no nest")
  shortest = short_win(Day(dug.dawn)) else return dug
  Puzzle {
    ..dug,
    lesson: lesson(count_moves(shortest.moves)),
    solution: shortest.moves,
    long_way: dug.solution,
  }
}

fn lesson(par: Size) -> Text {
  "This nest was dug by chance. It can be won in {par.with_noun("move", "moves")}. "
    + "Its address will bring a friend to the same one."
}

fn first_fit(seed: Int, drafts: Size, title: Str) -> Puzzle? {
  claim if result is some(puzzle) { puzzle.solved() is not none and puzzle.par() == 3 }

  var dice = random.new(seed)
  for _ in 0..drafts {
    puzzle = draft(edit dice, title)
    if puzzle.solved() is not none and puzzle.par() == dug_moves and is_hard(puzzle.dawn) {
      return puzzle
    }
  }

  none
}

// No single move at dawn is enough.
fn is_hard(dawn: Nest) -> Bool {
  dawn.allowed_moves().all(move => shortfall(dawn.after(move)) > 0)
}

// A draft's solution can fail, as when it leaves a larva in the cold for the last turn.
fn draft(edit dice: Rng, title: Str) -> Puzzle {
  mound = sites[dice.below(sites.size)]
  homes = pick(edit dice, max(4, mound.chambers.size - 3), mound.chambers.size)
  plugs = pick(edit dice, dice.below(2) + 1, mound.tunnels.size)
  trial = play_at_random(edit dice, mound.nest(homes.map(home => (home, Growth(0))), plugs))

  var larvae = List<(Size, Growth)>()
  for index, grown in trial.now().brood {
    larvae.push((homes[index], max(0, maturity - grown.growth)))
  }

  Puzzle {
    title,
    lesson: lesson(dug_moves),
    mound,
    dawn: mound.nest(larvae, plugs),
    solution: trial.moves,
  }
}

fn play_at_random(edit dice: Rng, dawn: Nest) -> Day {
  var day = Day(dawn)
  busy = pick(edit dice, dug_moves, 5)
  for index in 0..7 + dice.below(5) {
    // The first of the allowed moves is to wait.
    moves = day.now().allowed_moves()
    if moves.is_empty() { break }
    _ = day.play(if busy.has(index) { dice.choice(moves[1..]) else :wait } else { :wait })
  }

  day
}

// Some different numbers below `limit`, in order.
fn pick(edit dice: Rng, count: Size, limit: Size) -> List<Size> {
  dice.sample(List.filled_by(limit, number => Size(number)), count).sorted()
}

// What a hint says.
import ../rules/day { Day, count_moves, same_moves_same_nest }
import ../rules/nest { Move, Nest }
import ./puzzle { Puzzle }
import ./solver { solve }

pub type Advice = play(move: Move, moves_after: Size) | go_back(turn: Size)

// An adviser remembers the wins that it has found, so that one hint follows from another. The
// puzzle's own solution comes first, so that hints taken from dawn make par.
pub type Adviser { pub readonly dawn: Nest, wins: List<Day> }
  claim @wins.size > 0
  claim every win in @wins { win.is_won() and win.nests[0] == @dawn }

pub fn Adviser.new(puzzle: Puzzle) -> Adviser {
  Adviser {
    dawn: puzzle.dawn,
    wins: [puzzle.solved() else panic("the puzzle's solution doesn't win")],
  }
}

// Whether the advice is the next step from `day` toward `win`, and counts the moves that remain.
spec fn Advice.leads_to(self, day: Day, win: Day) -> Bool {
  match self {
    :play(move, more) => win.begins_like(day, day.turn())
      and win.turn() > day.turn()
      and move == win.moves[day.turn()]
      and more == count_moves(win.moves[day.turn() + 1..])
    :go_back(turn) => turn < day.turn() and win.begins_like(day, turn)
  }
}

// Whether the advice is a move, whose plan has at most this many, including that one.
pub spec fn Advice.counts_at_most(self, moves: Int) -> Bool {
  self is :play(move, more) and (if move == :wait { more } else { more + 1 }) <= moves
}

pub spec fn Adviser.knows_a_win_by(self, advice: Advice, day: Day) -> Bool {
  any win in @wins { win.is_won() and advice.leads_to(day, win) }
}

pub fn Adviser.advise(edit self, day: Day) -> Advice {
  require not day.now().is_over() and day.nests[0] == @dawn
  claim terminates
  claim @dawn == old @dawn
  claim @knows_a_win_by(result, day)
  claim if result is :play(move, _) { day.now().refusal(move) is none }

  // Nobody who would win by waiting is told that they need another move.
  claim if day.forecast(:wait).is_won() { result == :play(:wait, 0) }

  // Nobody who can win in two more moves is told to undo, or to make more than the fewest.
  claim every win: Day {
    if day.can_end_in(win) and count_moves(win.moves[day.turn()..]) <= 2 {
      result.counts_at_most(count_moves(win.moves[day.turn()..]))
    }
  }

  // An adviser forgets no win, so whoever follows one of its hints isn't sent back by its next.
  claim @wins[..(old @wins).size] == old @wins
  claim every win in old @wins {
    if win.begins_like(day, day.turn()) { result is :play(_, _) }
  }

  // Nobody is sent further back than the last turn that they shared with a known win.
  claim if result is :go_back(turn) {
    every win in @wins { not win.begins_like(day, turn + 1) }
  }

  // This comes before the known wins, since a wild nest's solution can end in moves it doesn't
  // need.
  left_alone = day.forecast(:wait)
  if left_alone.is_won() {
    if not @wins.has(left_alone) { @wins.push(left_alone) }
    return next_step(left_alone, day)
  }

  if @wins.first_where(win => turns_in_common(win, day) == day.turn()) is some(known) {
    return next_step(known, day)
  }

  found = solve(day) else return :go_back(@wins.map(win => turns_in_common(win, day)).max() else 0)
  @wins.push(found)
  next_step(found, day)
}

fn next_step(win: Day, day: Day) -> Advice {
  proved require win.is_won() and win.begins_like(day, day.turn()) and not day.now().is_over()
  claim result.leads_to(day, win)
  claim result is :play(move, _) and day.now().refusal(move) is none

  turn = day.turn()
  proof same_moves_same_nest(win, day, turn)
  :play(win.moves[turn], count_moves(win.moves[turn + 1..]))
}

fn turns_in_common(win: Day, day: Day) -> Size {
  claim result <= day.turn()
  claim if win.begins_like(day, day.turn()) { result == day.turn() }
  claim if win.nests[0] == day.nests[0] { win.begins_like(day, result) }
  claim not win.begins_like(day, result + 1)

  for turn, move in day.moves {
    if win.moves.get(turn) != move { return turn }
  }

  day.turn()
}

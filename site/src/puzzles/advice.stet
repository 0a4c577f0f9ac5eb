// What a hint says.
import ../rules/day { Day, count_moves }
import ../rules/nest { Move }
import ./puzzle { Puzzle }
import ./solver { solve }

pub type Advice = play(move: Move, moves_after: Size) | go_back(turn: Size)

// An adviser remembers the wins that it has found, so that one hint follows from another. The
// puzzle's own solution comes first, so that hints taken from dawn make par.
pub type Adviser { wins: List<Day> }

pub fn Adviser.new(puzzle: Puzzle) -> Adviser {
  Adviser { wins: [puzzle.solved() else panic("the puzzle's solution doesn't win")] }
}

pub fn Adviser.advise(edit self, day: Day) -> Advice {
  require not day.now().is_over()

  if @wins.first_where(win => turns_in_common(win, day) == day.turn()) is some(known) {
    return next_step(known, day.turn())
  }

  found = solve(day) else return :go_back(@wins.map(win => turns_in_common(win, day)).max() else 0)
  @wins.push(found)
  next_step(found, day.turn())
}

fn next_step(win: Day, turn: Size) -> Advice {
  :play(win.moves[turn], count_moves(win.moves[turn + 1..]))
}

fn turns_in_common(win: Day, day: Day) -> Size {
  for turn, move in day.moves {
    if win.moves.get(turn) != move { return turn }
  }

  day.turn()
}

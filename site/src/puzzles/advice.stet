// What a hint says.
import ../rules/day { Day, count_moves, same_moves_same_nest, wins_go_on_from_here }
import ../rules/nest { Move, Nest }
import ./puzzle { Puzzle }
import ./solver { short_win, solve }

pub type Advice = play(move: Move, moves_after: Size) | go_back(turns_kept: Size)

// An adviser remembers the wins that it has found, so that one hint follows from another. The
// puzzle's own solution comes first, so that hints taken from dawn make par.
pub type Adviser { pub readonly dawn: Nest, wins: List<Day> }
  claim @wins.size > 0
  claim every win in @wins { win.is_won() and win.nests[0] == @dawn }

pub fn Adviser.new(puzzle: Puzzle) -> Adviser {
  claim result.dawn == puzzle.dawn and count_moves(result.wins[0].moves) == puzzle.par()

  var wins: List<Day> = [puzzle.solved() else panic("the puzzle's solution doesn't win")]
  if puzzle.long_way is some(moves) {
    wins.push(Day(puzzle.dawn).won_by(moves) else panic("the puzzle's long way doesn't win"))
  }

  Adviser { dawn: puzzle.dawn, wins }
}

// Whether the advice is the next step from `day` toward `win`, and counts the moves that remain.
spec fn Advice.leads_to(self, day: Day, win: Day) -> Bool {
  match self {
    :play(move, more) => win.begins_like(day, day.turn())
      and win.turn() > day.turn()
      and move == win.moves[day.turn()]
      and more == count_moves(win.moves[day.turn() + 1..])
    :go_back(kept) => kept < day.turn() and win.begins_like(day, kept)
  }
}

// Whether the advice is a move, whose plan has at most this many, including that one.
pub spec fn Advice.counts_at_most(self, moves: Int) -> Bool {
  self is :play(move, more) and (if move == :wait { more } else { more + 1 }) <= moves
}

// Whether at most two more moves would win, after the first `kept` turns of this day.
spec fn can_win_in_two(day: Day, kept: Size) -> Bool {
  any win: Day {
    win.is_won() and win.begins_like(day, kept) and win.moves_after(kept) <= 2
  }
}

// Whether the advice keeps every turn of `day` that a win within two more moves would.
pub spec fn Advice.spares_short_wins(self, day: Day) -> Bool {
  if self is :go_back(kept) {
    every later in kept + 1..=day.turn() { not can_win_in_two(day, later) }
  } else {
    true
  }
}

pub spec fn Adviser.knows_a_win_by(self, advice: Advice, day: Day) -> Bool {
  any win in @wins { win.is_won() and advice.leads_to(day, win) }
}

// Whether the advice is a move, and counts no more, if any known win goes on from this day.
pub spec fn Adviser.has_no_shorter_way(self, advice: Advice, day: Day) -> Bool {
  every win in @wins {
    if win.begins_like(day, day.turn()) { advice.counts_at_most(win.moves_after(day.turn())) }
  }
}

pub spec fn Adviser.remembers(self, earlier: Adviser) -> Bool {
  @wins.size >= earlier.wins.size and @wins[..earlier.wins.size] == earlier.wins
}

pub fn Adviser.advise(edit self, day: Day) -> Advice {
  require not day.now().is_over() and day.nests[0] == @dawn
  claim terminates
  claim @dawn == old @dawn
  claim @knows_a_win_by(result, day)
  claim if result is :play(move, _) { day.now().refusal(move) is none }

  // Nobody who can win in two more moves is told to undo, or to make more than the fewest. So
  // whoever would win by waiting is told to wait.
  claim every win: Day {
    if day.can_end_in(win) and win.moves_after(day.turn()) <= 2 {
      result.counts_at_most(win.moves_after(day.turn()))
    }
  }

  // An adviser forgets no win, so whoever follows one of its hints isn't sent back by its next, or
  // given a longer way.
  claim @remembers(old self)
  claim (old self).has_no_shorter_way(result, day)

  // Nobody is sent further back than the last turn that they shared with a known win.
  claim if result is :go_back(kept) {
    every win in @wins { not win.begins_like(day, kept + 1) }
  }

  // Nor past any turn from which two more moves would win, whether that win was known or not.
  claim result.spares_short_wins(day)

  // Even on the way to a known win, there may be a shorter one.
  if solve(day) is some(found) and not @wins.has(found) { @wins.push(found) }
  if shortest_from(day, @wins) is some(win) { return next_step(win, day) }
  :go_back(@find_way_back(day))
}

// The most turns that can be kept, to be on a known win or to win with two more moves.
fn Adviser.find_way_back(edit self, day: Day) -> Size {
  proved require day.nests[0] == @dawn and not can_win_in_two(day, day.turn())
  proved require every win in @wins { not win.begins_like(day, day.turn()) }
  claim @dawn == old @dawn and @remembers(old self)
  claim @knows_a_win_by(:go_back(result), day)
  claim every win in @wins { not win.begins_like(day, result + 1) }
  claim every kept in result + 1..=day.turn() { not can_win_in_two(day, kept) }

  known = @wins.map(win => turns_in_common(win, day)).max() else 0
  prove every win in @wins { not win.begins_like(day, known + 1) }
  var earlier = copy day
  while earlier.turn() > known + 1 {
    decreases earlier.turn()
    invariant earlier.begins_like(day, earlier.turn())
    invariant every kept in earlier.turn()..=day.turn() { not can_win_in_two(day, kept) }

    earlier.rewind(earlier.turn() - 1)
    win = short_win(earlier) else continue
    prove if win.begins_like(day, earlier.turn() + 1) { win.moves_after(earlier.turn() + 1) <= 2 }
    @wins.push(win)
    return earlier.turn()
  }

  known
}

// Whoever plays a hint has either won, or gets a next hint that counts no more moves than the
// first said were left. So following hints wins, within the first one's count.
pub fn hints_keep_their_word(take adviser: Adviser, take day: Day) -> ProofOnly<Bool> {
  require not day.now().is_over() and day.nests[0] == adviser.dawn
  claim result

  :play(move, more) = adviser.advise(day) else return proof_only(true)
  _ = day.play(move)
  proof wins_go_on_from_here(day)
  if day.now().is_over() { return proof_only(day.is_won()) }
  next = adviser.advise(day)
  proof_only(next.counts_at_most(more))
}

// Whoever undoes as they're told is given a move next.
pub fn undoing_as_told_is_enough(take adviser: Adviser, take day: Day) -> ProofOnly<Bool> {
  require not day.now().is_over() and day.nests[0] == adviser.dawn
  claim result

  :go_back(kept) = adviser.advise(day) else return proof_only(true)
  day.rewind(kept)
  next = adviser.advise(day)
  proof_only(next is :play(_, _))
}

// With `hints_keep_their_word`, this means that hints followed from dawn win within par.
pub fn hints_from_dawn_make_par(puzzle: Puzzle) -> ProofOnly<Bool> {
  require not puzzle.dawn.is_over()
  claim result

  var adviser = Adviser(puzzle)
  first = adviser.advise(Day(puzzle.dawn))
  proof_only(first.counts_at_most(puzzle.par()))
}

// Of the wins that go on from this day, the first with the fewest moves left.
fn shortest_from(day: Day, wins: [Day]) -> Day? {
  proved require every win in wins { win.nests[0] == day.nests[0] }
  claim if result is some(shortest) { wins.has(shortest) and shortest.begins_like(day, day.turn()) }
  claim every win in wins {
    if win.begins_like(day, day.turn()) {
      result is some(shortest) and shortest.moves_after(day.turn()) <= win.moves_after(day.turn())
    }
  }

  in_reach = wins.filter(win => turns_in_common(win, day) == day.turn())
  in_reach.min_by(win => win.moves_after(day.turn()))
}

fn next_step(win: Day, day: Day) -> Advice {
  proved require win.is_won() and win.begins_like(day, day.turn()) and not day.now().is_over()
  claim result.leads_to(day, win) and result.counts_at_most(win.moves_after(day.turn()))
  claim result is :play(move, _) and day.now().refusal(move) is none

  played = day.turn()
  proof same_moves_same_nest(win, day, played)
  :play(win.moves[played], count_moves(win.moves[played + 1..]))
}

fn turns_in_common(win: Day, day: Day) -> Size {
  claim result <= day.turn()
  claim if win.begins_like(day, day.turn()) { result == day.turn() }
  claim if win.nests[0] == day.nests[0] { win.begins_like(day, result) }
  claim not win.begins_like(day, result + 1)

  for index, move in day.moves {
    if win.moves.get(index) != move { return index }
  }

  day.turn()
}

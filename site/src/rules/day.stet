// A day in the nest, from dawn until now. A forecast is a Day too, one that runs on to its end.
import ./nest { Move, Nest }
import ./sun { last_turn }

// Turns are numbered from 1, as on the page, and dawn counts as turn 0. `nests[n]` is the nest
// after turn n, and `moves[n]` leads from it to the next, so a move's `index` is one less than its
// turn.
pub type Day { pub readonly nests: List<Nest>, pub readonly moves: List<Move> }
  claim @nests.size == @moves.size + 1
  claim every turn in 0..@moves.size {
    @nests[turn].refusal(@moves[turn]) is none
      and @nests[turn + 1] == @nests[turn].after(@moves[turn])
  }
  // No larva is lost, or is ever smaller than it was at dawn.
  claim every nest in @nests {
    nest.brood.size == @nests[0].brood.size
      and (every index, larva in nest.brood { larva.growth >= @nests[0].brood[index].growth })
  }
  // No larva grows by more than 3 for each step of the sun.
  claim every turn in 0..@moves.size {
    @nests[turn + 1].turn == @nests[turn].turn + 1
      and (every index, larva in @nests[turn].brood {
        @nests[turn + 1].brood[index].growth <= larva.growth + 3
      })
  }
  // A day has no more turns than the sun does, and keeps its chambers and tunnels.
  claim every turn, nest in @nests {
    turn <= nest.turn
      and nest.heat.size == @nests[0].heat.size
      and nest.tunnels.size == @nests[0].tunnels.size
  }

pub fn Day.new(take dawn: Nest) -> Day { Day { nests: [dawn], moves: [] } }

// The last turn that was played, which is also how many have been.
pub fn Day.turn(self) -> Size { @moves.size }

pub fn Day.coming_turn(self) -> Size { @turn() + 1 }

pub fn Day.now(self) -> read Nest { @nests[@moves.size] }

// Returns false if the move isn't allowed.
pub fn Day.play(edit self, move: Move) -> Bool {
  claim result == (old @now().refusal(move) is none)
  claim if result {
    @moves == old @moves + [move] and @nests[..@moves.size] == old @nests
  } else {
    identical(self, old self)
  }

  if @now().refusal(move) is not none { return false }
  next = @now().after(move)
  @nests.push(next)
  @moves.push(move)
  true
}

// Whether two days have the same dawn, and the same moves for this many turns.
pub spec fn Day.begins_like(self, other: Day, turns: Int) -> Bool {
  @nests[0] == other.nests[0]
    and turns <= min(@turn(), other.turn())
    and (every index in 0..turns { @moves[index] == other.moves[index] })
}

// Whether `win` is a won day that goes on from this one.
pub spec fn Day.can_end_in(self, win: Day) -> Bool {
  win.is_won() and win.begins_like(self, @turn())
}

// The day after these moves, or none if one of them isn't allowed.
pub fn Day.followed_by(take self, moves: [Move]) -> Day? {
  claim if result is some(day) {
    day.nests[0] == old @nests[0] and day.moves == old @moves + moves
  }

  // Moves that were played once can always be played again.
  claim every whole: Day {
    if whole.nests[0] == old @nests[0] and whole.moves == old @moves + moves { result is not none }
  }

  for move in moves {
    prove every whole: Day {
      if whole.begins_like(self, @turn()) { whole.nests[@turn()] == @now() }
    } by {
      if whole.begins_like(self, @turn()) { same_moves_same_nest(whole, self, @turn()) }
    }

    if not @play(move) { return none }
  }

  self
}

// Takes back all but the first `kept` turns.
pub fn Day.rewind(edit self, kept: Size) {
  require kept <= @turn()
  claim @nests == (old @nests)[..kept + 1] and @moves == (old @moves)[..kept]

  @nests.truncate(kept + 1)
  @moves.truncate(kept)
}

// The whole day, if every turn that's left is spent waiting.
pub fn Day.left_alone(self) -> Day {
  claim terminates
  claim never panics
  claim result.now().is_over()
  claim if @now().is_over() { result == self } else { goes_on_with(self, :wait, result) }

  var future = self
  while not future.now().is_over() {
    decreases last_turn - future.now().turn

    _ = future.play(:wait)
  }

  future
}

// The finished day, if making these moves and then waiting wins it.
pub fn Day.won_by(self, moves: [Move]) -> Day? {
  claim if result is some(win) { win.is_won() and win.begins_like(self, @turn()) }
  claim if result is some(win) { win.moves_after(@turn()) == count_moves(moves) }

  // Moves that won once win again.
  claim every whole: Day {
    if whole.is_won() and whole.nests[0] == @nests[0] and whole.moves == @moves + moves {
      result is not none
    }
  }

  played = try @followed_by(moves)
  proof wins_go_on_from_here(played)
  finished = played.left_alone()
  prove finished.moves[@turn()..] == moves + finished.moves[played.turn()..]
  prove finished.moves_after(played.turn()) == 0
  if finished.is_won() { finished } else { none }
}

// Whether `later` is what comes of making this move in `day`, and then only waiting.
pub spec fn goes_on_with(day: Day, move: Move, later: Day) -> Bool {
  later.nests[0] == day.nests[0]
    and later.turn() > day.turn()
    and (every index in 0..later.turn() {
      later.moves[index]
        == (if index < day.turn() {
          day.moves[index]
        } else if index == day.turn() {
          move
        } else {
          :wait
        })
    })
}

pub proof fn same_moves_same_nest(one: Day, other: Day, turn: Size) {
  require turn <= one.turn() and turn <= other.turn() and one.nests[0] == other.nests[0]
  require every earlier in 0..turn { one.moves[earlier] == other.moves[earlier] }
  claim one.nests[turn] == other.nests[turn]

  if turn > 0 { same_moves_same_nest(one, other, turn - 1) }
}

pub proof fn same_moves_same_day(one: Day, other: Day) {
  require one.nests[0] == other.nests[0] and one.moves == other.moves
  claim one == other

  prove every turn in 0..=one.turn() { one.nests[turn] == other.nests[turn] }
}

// A day that can end in a win is won already, or else allows that win's next move.
pub proof fn wins_go_on_from_here(day: Day) {
  claim every win: Day {
    if day.can_end_in(win) {
      if day.now().is_over() or day.now().any_hatched() {
        day.is_won()
      } else {
        day.turn() < win.turn() and day.now().refusal(win.moves[day.turn()]) is none
      }
    }
  } by {
    if day.can_end_in(win) {
      prove every turn in 0..=day.turn() { win.nests[turn] == day.nests[turn] } by {
        same_moves_same_nest(win, day, turn)
      }
    }
  }
}

pub fn Day.hatch_turn(self, larva: Size) -> Size? {
  claim if result is some(turn) { @nests[turn].brood[larva].growth >= 24 }
  claim every turn in 0..(result else @nests.size) { @nests[turn].brood[larva].growth < 24 }

  @nests.find_where(nest => nest.brood[larva].has_hatched())
}

pub fn Day.first_hatch_turn(self) -> Size? { @nests.find_where(nest => nest.any_hatched()) }

pub fn Day.is_won(self) -> Bool {
  // Every larva is mature now, and none was on any turn before.
  claim result
    == (@now().brood.all(larva => larva.growth >= 24)
      and (every turn in 0..@turn() { @nests[turn].brood.all(larva => larva.growth < 24) }))

  @now().all_hatched() and not @nests[..@turn()].any(nest => nest.any_hatched())
}

// How much a larva grew on a turn.
pub fn Day.gain(self, larva: Size, turn: Size) -> Int {
  require 1 <= turn <= @turn()

  @nests[turn].brood[larva].growth - @nests[turn - 1].brood[larva].growth
}

// Waiting is free, so only carrying and shifting count.
pub fn count_moves(moves: [Move]) -> Size { moves.count(move => move != :wait) }

pub fn Day.moves_after(self, turn: Size) -> Size {
  require turn <= @turn()

  count_moves(@moves[turn..])
}

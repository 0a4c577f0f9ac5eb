// Where each larva gained or lost ground on the rest of its brood.
import ../rules/day { Day }
import ../rules/larva { maturity }

// Growth past maturity counts for nothing, so larvae that hatch together finish level.
pub fn ripeness(day: Day, larva: Size, turn: Size) -> Int {
  claim result == min(day.nests[turn].brood[larva].growth, 24)

  min(day.nests[turn].brood[larva].growth, maturity)
}

// The first hatching settles the race. After it, the others would seem to gain on an ant that has
// simply stopped growing.
pub fn race_length(day: Day) -> Size {
  claim result <= day.turn()
  claim every turn in 0..result { day.nests[turn].brood.all(larva => larva.growth < 24) }
  claim result == day.turn() or day.nests[result].brood.any(larva => larva.growth >= 24)

  day.first_hatch_turn() else day.turn()
}

// How far a larva is ahead of the brood's average, times the brood's size so that it's exact.
pub fn lead(day: Day, larva: Size, turn: Size) -> Int {
  spec all = day.nests[turn].brood
  claim result == all.size * ripeness(day, larva, turn) - all.sum(it => min(it.growth, 24))

  own = ripeness(day, larva, turn)
  var total = 0
  for other in day.nests[turn].brood { total += own - min(other.growth, maturity) }
  total
}

pub type Trend = gaining | level | losing

pub fn trend(day: Day, larva: Size, turn: Size) -> Trend {
  claim (result == :gaining) == (lead(day, larva, turn) > lead(day, larva, turn - 1))
  claim (result == :losing) == (lead(day, larva, turn) < lead(day, larva, turn - 1))

  change = lead(day, larva, turn) - lead(day, larva, turn - 1)
  if change > 0 { :gaining } else if change < 0 { :losing } else { :level }
}

// A run of turns on which a larva kept to one chamber and one trend.
pub data Stretch { chamber: Size, trend: Trend, first_turn: Size, last_turn: Size }

fn Stretch.suits(self, day: Day, larva: Size, turn: Size) -> Bool {
  day.nests[turn].brood[larva].chamber == @chamber and trend(day, larva, turn) == @trend
}

// Whether that's what happened on each of its turns, and on neither of the turns beside them.
spec fn Stretch.is_true_of(self, day: Day, larva: Size) -> Bool {
  larva < day.now().brood.size
    and 1 <= @first_turn <= @last_turn <= race_length(day)
    and (every turn in @first_turn..=@last_turn { @describes(day, larva, turn) })
    and (@first_turn == 1 or not @describes(day, larva, @first_turn - 1))
    and (@last_turn == race_length(day) or not @describes(day, larva, @last_turn + 1))
}

// The claims don't call `suits`, since a slip there would then change them too.
spec fn Stretch.describes(self, day: Day, larva: Size, turn: Size) -> Bool {
  day.nests[turn].brood[larva].chamber == @chamber and trend(day, larva, turn) == @trend
}

// How much ground changed hands.
fn Stretch.ground(self, day: Day, larva: Size) -> Int {
  spec start = lead(day, larva, @first_turn - 1)
  spec end = lead(day, larva, @last_turn)
  claim result == max(start, end) - min(start, end)

  (lead(day, larva, @last_turn) - lead(day, larva, @first_turn - 1)).abs()
}

// The stretch on which a larva gained the most ground, or lost the most. A tie goes to the
// earliest.
pub fn greatest_stretch(day: Day, larva: Size, wanted: Trend) -> Stretch? {
  claim (result is none)
    == (every turn in 1..=race_length(day) { trend(day, larva, turn) != wanted })
  claim if result is some(found) { found.trend == wanted and found.is_true_of(day, larva) }
  claim every other: Stretch {
    if other.trend == wanted and other.is_true_of(day, larva) {
      result is some(found) and other.ground(day, larva) <= found.ground(day, larva)
    }
  }

  var greatest: Stretch? = none, most = 0
  for turn in 1..race_length(day) + 1 {
    invariant (greatest is none)
      == (every earlier in 1..turn { trend(day, larva, earlier) != wanted })
    invariant if greatest is some(found) {
      found.trend == wanted and found.is_true_of(day, larva) and most == found.ground(day, larva)
    }

    invariant every other: Stretch {
      if other.trend == wanted and other.is_true_of(day, larva) and other.first_turn < turn {
        greatest is not none and other.ground(day, larva) <= most
      }
    }

    if trend(day, larva, turn) != wanted { continue }
    stretch = stretch_around(day, larva, turn)
    ground = stretch.ground(day, larva)
    if greatest is none or ground > most { (greatest, most) = (stretch, ground) }
  }

  greatest
}

fn stretch_around(day: Day, larva: Size, turn: Size) -> Stretch {
  proved require 1 <= turn <= race_length(day)
  claim result.is_true_of(day, larva) and result.first_turn <= turn <= result.last_turn
  claim every other: Stretch {
    if other.is_true_of(day, larva) and other.first_turn == turn { other == result }
  }

  chamber = day.nests[turn].brood[larva].chamber
  seed = Stretch { chamber, trend: trend(day, larva, turn), first_turn: turn, last_turn: turn }
  var first_turn = turn, last_turn = turn
  while first_turn > 1 and seed.suits(day, larva, first_turn - 1) {
    invariant 1 <= first_turn <= turn
      and every it in first_turn..=turn { seed.suits(day, larva, it) }

    first_turn -= 1
  }

  while last_turn < race_length(day) and seed.suits(day, larva, last_turn + 1) { last_turn += 1 }

  Stretch { ..seed, first_turn, last_turn }
}

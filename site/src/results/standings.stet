// Where each larva gained or lost ground on the rest of its brood.
import ../rules/day { Day }
import ../rules/larva { maturity }

// Growth past maturity counts for nothing, so larvae that hatch together finish level.
pub fn ripeness(day: Day, larva: Size, turn: Size) -> Int {
  min(day.nests[turn].brood[larva].growth, maturity)
}

// The first hatching settles the race. After it, the others would seem to gain on an ant that has
// simply stopped growing.
pub fn race_length(day: Day) -> Size { day.first_hatch_turn() else day.turn() }

// How far a larva is ahead of the brood's average.
pub fn lead(day: Day, larva: Size, turn: Size) -> F64 {
  count = day.now().brood.size
  var total = 0
  for other in 0..count {
    total += ripeness(day, larva, turn) - ripeness(day, other, turn)
  }

  F64(total) / F64(count)
}

// A run of turns in one chamber, on all of which a larva gained ground, or on all of which it lost.
pub data Stretch { chamber: Size, first_turn: Size, last_turn: Size, ground: F64 }

pub fn stretches(day: Day, larva: Size) -> List<Stretch> {
  var found = List<Stretch>()
  for turn in 1..=race_length(day) {
    ground = lead(day, larva, turn) - lead(day, larva, turn - 1)
    if ground == 0.0 { continue }
    chamber = day.nests[turn].brood[larva].chamber
    step = Stretch { chamber, first_turn: turn, last_turn: turn, ground }
    if found.last() is some(last) and last.leads_into(step) {
      found[found.size - 1] = Stretch { ..last, last_turn: turn, ground: last.ground + ground }
    } else {
      found.push(step)
    }
  }

  found
}

fn Stretch.leads_into(self, next: Stretch) -> Bool {
  @chamber == next.chamber
    and @last_turn + 1 == next.first_turn
    and (@ground > 0.0) == (next.ground > 0.0)
}

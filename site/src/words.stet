// What the page says about moves, and about the spots that they're made between.
import ./brood
import ./puzzles/advice { Advice }
import ./puzzles/mounds { Mound }
import ./rules/day { Day, count_moves }
import ./rules/nest { Move, Nest, Refusal }
import ./rules/plan { Plan }
import ./spots { Spot, move_between }

pub fn tunnel_name(mound: Mound, index: Size) -> Text {
  tunnel = mound.tunnels[index]
  match tunnel.from {
    :door(door) => "{door.name} door"
    :spring => "spring tunnel"
    :chamber(start) => "{mound.chambers[start].name}–{mound.chambers[tunnel.to].name} tunnel"
  }
}

pub fn move_name(mound: Mound, move: Move) -> Text {
  match move {
    :wait => "Wait a turn"
    :carry(larva, to) => "Carry {brood.name(larva)} to the {mound.chambers[to].name}"
    :shift(_, to) => "Plug the {tunnel_name(mound, to)}"
  }
}

// A planned shift names both of its tunnels, since no plug is in hand to show the first.
pub fn full_move_name(mound: Mound, move: Move) -> Text {
  :shift(from, to) = move else return move_name(mound, move)
  "Shift the plug from the {tunnel_name(mound, from)} to the {tunnel_name(mound, to)}"
}

pub fn spot_name(mound: Mound, nest: Nest, spot: Spot) -> Text {
  match spot {
    :chamber(index) => {
      name = mound.chambers[index].name
      if nest.occupant(index) is some(larva) { "{brood.name(larva)} in the {name}" } else { name }
    }
    :tunnel(index) if nest.tunnels[index].is_plugged => "Plug in the {tunnel_name(mound, index)}"
    :tunnel(index) => "The {tunnel_name(mound, index)}"
  }
}

// What the player can do next.
pub fn prompt(nest: Nest, held: Spot?, forecast: Day) -> Text {
  if held is some(:chamber(chamber)) and nest.occupant(chamber) is some(larva) {
    if not nest.allowed_moves().any(move => move is :carry(carried, _) and carried == larva) {
      return "{brood.name(larva)} has no open way to an empty chamber. Try shifting a plug."
    }

    "Where should {brood.name(larva)} go? Try a marked chamber, and watch the forecast."
  } else if held is not none {
    "Where should the plug go? Try a marked tunnel, and watch the forecast."
  } else if forecast.is_won() {
    "They're lined up. Let the day run, and watch them hatch."
  } else if nest.any_hatched() {
    "Hatching began too soon. Undo, or let the day run to see the growth chart."
  } else if nest.tunnels.any(tunnel => tunnel.is_plugged) {
    "Pick up a larva or a plug, or let a turn pass."
  } else {
    "Pick up a larva, or let a turn pass."
  }
}

// Why nothing came of choosing this spot.
pub fn objection(nest: Nest, held: Spot?, spot: Spot) -> Text {
  if nest.is_over() { return explain(:day_over) }
  from = held else return match spot {
    :chamber(chamber) if nest.occupant(chamber) is not none => explain(:hatched)
    :chamber(_) => "That chamber is empty. Pick up a larva first."
    :tunnel(_) => explain(:no_plug)
  }

  move =
    move_between(nest, from, spot) else return "Larvae go in chambers, and plugs go in tunnels."
  explain(nest.refusal(move) else :unknown)
}

pub table explain(refusal: Refusal) -> Str {
  :day_over => "The day is over."
  :unknown  => "That can't be done."
  :hatched  => "That one has hatched, and won't be carried."
  :occupied => "That chamber is taken."
  :cut_off  => "A plug blocks the way to that chamber."
  :no_plug  => "There's no plug in that tunnel to pick up."
  :plugged  => "That tunnel is plugged already."
}

// What a forecast of this plan takes for granted, from the coming turn on.
pub fn premise(mound: Mound, plan: Plan, coming_turn: Size, is_pointing: Bool) -> Text {
  has_later_moves = plan.has_moves_after(coming_turn)
  rest = if has_later_moves { "follow the plan" } else { "wait" }
  match plan.move_on(coming_turn) {
    :carry(larva, to) if is_pointing =>
      "If you carry {brood.name(larva)} to the {mound.chambers[to].name}, then {rest}"
    :shift(_, to) if is_pointing => "If you plug the {tunnel_name(mound, to)}, then {rest}"
    :wait if not has_later_moves => "If you leave the nest alone"
    else => "If you follow the plan"
  }
}

// How a forecast day ends.
pub fn verdict(day: Day) -> Text {
  if day.is_won() { return "All hatch together on turn {day.turn()}!" }
  first = day.first_hatch_turn() else return "Nobody hatches by dusk."
  if not day.now().all_hatched() { return "Hatching runs from turn {first} to past dusk." }
  "Hatching runs from turn {first} to turn {day.turn()}."
}

pub fn hint(mound: Mound, turns_played: Size, advice: Advice) -> Text {
  match advice {
    :play(:wait, 0) => "There's nothing left to do but let the day run."
    :play(move, 0) => "{move_name(mound, move)}, and then let the day run."
    :play(move, more) => {
      // Every win in two moves has been tried, so a plan of three can't be beaten.
      is_shortest = count_moves([move]) + more <= 3
      promise = if is_shortest { "You'll need" } else { "The nurses know a way with" }
      "{move_name(mound, move)}. {promise} {more.with_noun("more move", "more moves")} after that."
    }
    :go_back(kept) => "The nurses can't see a way from here. "
      + "They know one if you undo {(turns_played - kept).with_noun("turn", "turns")}."
  }
}

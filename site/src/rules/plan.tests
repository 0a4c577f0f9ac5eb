import ./day { count_moves }
import ./samples { burrow }

test "a plan is followed for as many turns as are asked for, or until the day is over" {
  plan = Plan([:wait, :carry(0, 1), :shift(3, 0)])
  expect plan.played(burrow(5, 5), turns: 2).moves == [:wait, :carry(0, 1)]
  expect plan.played(burrow(5, 5)).moves == plan.moves and plan.moves.size == 12
  expect plan.has_moves_after(2) and not plan.has_moves_after(3)
  expect plan.listed_after(0) == [(2, :carry(0, 1)), (3, :shift(3, 0))]
  expect plan.listed_after(2) == [(3, :shift(3, 0))] and plan.listed_after(12).is_empty()
  expect Plan([]).played(burrow(18, 22)).turn() == 2
}

test "a blocked move passes as a wait, and works again once its way is clear" {
  plan = Plan([:wait, :carry(1, 0)])
  day = plan.played(burrow(5, 5))
  expect plan.blocked_in(day, 2) == :occupied and count_moves(day.moves) == 0

  cleared = plan.with_move(1, :carry(0, 1))
  better = cleared.played(burrow(5, 5))
  expect cleared.blocked_in(better, 2) is none and better.moves[1] == :carry(1, 0)
}

test "a move that comes after the day's end is blocked, but a wait never is" {
  plan = Plan([:wait, :wait, :shift(3, 0)]).with_move(12, :carry(0, 1))
  day = plan.played(burrow(18, 22))
  expect day.is_won() and plan.blocked_in(day, each(3, 12)) == :day_over
  expect plan.blocked_in(day, 4) is none
}

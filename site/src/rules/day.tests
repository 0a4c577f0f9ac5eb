import ./samples { burrow }

test "a day is won only if the whole brood hatches on one turn" {
  together = Day(burrow(18, 22)).left_alone()
  expect together.hatch_turn(0) == 2 and together.hatch_turn(1) == 2 and together.is_won()

  apart = Day(burrow(21, 22)).left_alone()
  expect apart.hatch_turn(0) == 1 and apart.hatch_turn(1) == 2 and not apart.is_won()
  expect apart.first_hatch_turn() == 1
}

test "a day that ends with nobody hatched is lost" {
  var morning = Day(burrow(0, 0))
  expect morning.play(:shift(3, 0))
  day = morning.left_alone()
  expect day.turn() == 12 and day.first_hatch_turn() is none and not day.is_won()
}

test "rewinding goes back to just how things were" {
  var day = Day(burrow(5, 5))
  expect day.play(:carry(0, 1))
  before = copy day
  expect day.play(:shift(3, 0)) and day.play(:wait)
  expect count_moves(day.moves) == 2
  day.rewind(1)
  expect day == before
}

test "a list of moves is refused if any one of them is" {
  expect Day(burrow(5, 5)).followed_by([:carry(0, 1), :carry(1, 0)]) is not none
  expect Day(burrow(5, 5)).followed_by([:carry(0, 1), :carry(1, 1)]) is none
}

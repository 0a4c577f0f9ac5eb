import ./puzzles/mounds { hillock }

test "a hint says that moves are needed only if its whole plan has three or fewer" {
  firsts: List<(Move, Text, Int)> = [
    (:wait, "Wait a turn", 0),
    (:carry(0, 0), "Carry Pip to the Attic", 1),
    (:shift(0, 1), "Plug the east door", 1),
  ]
  (first, name, counts_as) = firsts[each(0..3)]
  more = each(1..=11)
  rest = if more == 1 { "1 more move" } else { "{more} more moves" }
  promise = if counts_as + more >= 4 { "The nurses know a way with" } else { "You'll need" }
  expect hint(hillock, 0, :play(first, more)) == "{name}. {promise} {rest} after that."
}

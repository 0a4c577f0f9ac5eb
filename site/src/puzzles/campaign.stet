// The numbered nests, from the gentlest to the hardest.
import ./mounds { chimney, citadel, hillock, ring }
import ./puzzle { Puzzle }

pub const levels: List<Puzzle> = [
  Puzzle {
    title: "The Laggard",
    lesson: "Pip is far behind the others. Warmer chambers make larvae grow faster, so find Pip a better room.",
    mound: hillock,
    dawn: hillock.nest([(2, 13), (3, 18), (4, 19)]),
    solution: [:carry(0, 0)],
  },
  Puzzle {
    title: "The Early Bird",
    lesson: "Moss is running ahead. A door in the shade cools its porch, until the sun comes round.",
    mound: chimney,
    dawn: chimney.nest([(0, 8), (3, 16), (4, 9)]),
    solution: [:carry(1, 2)],
  },
  Puzzle {
    title: "A Plug of Soil",
    lesson: "Neither heat nor a nurse can pass a plug. Shift it, and one tunnel opens as another closes.",
    mound: hillock,
    dawn: hillock.nest([(0, 7), (2, 16), (3, 15), (4, 17)], plugs: [2]),
    solution: [:shift(2, 7)],
  },
  Puzzle {
    title: "Cold Feet",
    lesson: "Nothing grows beside the spring. Waiting is free, and a move can work better a turn or two later.",
    mound: ring,
    dawn: ring.nest([(4, 10), (5, 14), (6, 16), (7, 15)]),
    solution: [:carry(1, 2), :wait, :carry(3, 3)],
  },
  Puzzle {
    title: "Close Neighbors",
    lesson: "Heat that's let in for one larva seeps on to the next. Watch every row of the forecast.",
    mound: chimney,
    dawn: chimney.nest([(0, 3), (2, 5), (3, 10), (4, 8)], plugs: [2, 6]),
    solution: [:carry(1, 1), :wait, :shift(6, 1)],
  },
  Puzzle {
    title: "Full House",
    lesson: "Every chamber is taken, so nobody can be carried. You'll have to move the warmth instead.",
    mound: hillock,
    dawn: hillock.nest([(0, 8), (1, 4), (2, 16), (3, 15), (4, 17), (5, 19)], plugs: [0, 9]),
    solution: [:shift(0, 4), :wait, :wait, :wait, :wait, :shift(4, 1)],
  },
  Puzzle {
    title: "Musical Chambers",
    lesson: "The room that one larva needs may be the room that another has to leave.",
    mound: ring,
    dawn: ring.nest([(0, 1), (2, 8), (3, 4), (4, 14), (6, 6)], plugs: [3, 11]),
    solution: [:carry(3, 5), :carry(4, 4), :shift(11, 8)],
  },
  Puzzle {
    title: "The Sealed Pantry",
    lesson: "A sealed chamber keeps its heat, and its larva. Bea can't leave until that plug does.",
    mound: chimney,
    dawn: chimney.nest([(1, 0), (3, 13), (4, 5), (5, 15), (6, 19)], plugs: [6]),
    solution: [:carry(1, 2), :shift(6, 4), :wait, :wait, :carry(4, 3)],
  },
  Puzzle {
    title: "The Citadel",
    lesson: "Una is about to hatch, hours before anyone else. Deal with her early.",
    mound: citadel,
    dawn: citadel.nest([(0, 3), (1, 2), (2, 15), (3, 9), (5, 12), (7, 16)], plugs: [7, 9]),
    solution: [:carry(5, 6), :shift(9, 4), :wait, :carry(4, 4)],
  },
  Puzzle {
    title: "The Queen's Brood",
    lesson: "Six larvae, one plug, and a queen who expects them all at once.",
    mound: citadel,
    dawn: citadel.nest([(0, 13), (1, 6), (3, 3), (4, 9), (5, 14), (6, 16)], plugs: [11]),
    solution: [:carry(0, 2), :carry(2, 0), :carry(1, 3), :shift(11, 14)],
  },
]

// Links that have been sent have to go on working, so this spelling can't change.
const sample = "c0.2-w-s11.14-w-w-w-w-w-w-w-w-c5.8-end"

test "a plan is spelled with each move on its turn" {
  plan = Plan([:carry(0, 2), :wait, :shift(11, 14)]).with_move(12, :carry(5, 8))
  expect encode(plan) == sample and decode(sample) == plan
}

test "any plan reads back, and no shorter piece of it does" (moves: List<Move>) {
  code = encode(Plan(moves))
  expect decode(code) == Plan(moves)
  for size in 0..code.size { expect decode(code[..size]) is none }
}

test "one bad word spoils the whole plan" {
  word = each(
    "",
    "x",
    "W",
    "w-w",
    "end",
    "c0",
    "c0.",
    "c.2",
    "c0.2.1",
    "c00.2",
    "c+0.2",
    "c-1.2",
    "c0.99999999999999999999",
    "c0. 2",
    "é",
    "s١.٢",
  )
  expect decode(sample.replace("c0.2", word)) is none
}

test "a plan with too few turns, or anything after its end, isn't read" {
  expect decode(each("end", sample.replace("c0.2-", ""), sample + "-", sample + "-w")) is none
}

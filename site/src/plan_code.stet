// A plan as a link spells it: a word for each turn, and then a last word that shows it's all there.
// Carrying larva 0 to chamber 2, waiting and shifting a plug begin "c0.2-w-s11.14-".
import ./rules/nest { Move }
import ./rules/plan { Plan }

pub fn encode(plan: Plan) -> Text {
  claim result == spelled(plan.moves) + "end"

  var code = ""
  for move in plan.moves { code.add("{encode_move(move)}-") }

  code + "end"
}

fn encode_move(move: Move) -> Text {
  match move {
    :wait => "w"
    :carry(larva, to) => "c{larva}.{to}"
    :shift(from, to) => "s{from}.{to}"
  }
}

pub fn decode(code: Str) -> Plan? {
  claim terminates
  claim never panics

  // Nothing is guessed at, or read in part.
  claim if result is some(plan) { encode(plan) == code }

  // A bad word gives a plan that's spelled differently, and so does a wrong number of words.
  plan = Plan(code.split('-').list().map(word => decode_move(word) else :wait))
  if encode(plan) == code { plan } else { none }
}

fn decode_move(word: Str) -> Move? {
  if word.strip_prefix("c") is some(rest) {
    (larva, to) = try decode_pair(rest)
    return :carry(larva, to)
  }

  (from, to) = try decode_pair(try word.strip_prefix("s"))
  :shift(from, to)
}

fn decode_pair(text: Str) -> (Size, Size)? {
  (first, some(second)) = text.cut('.') else return none
  (try Size.of(try first.to_int()), try Size.of(try second.to_int()))
}

pub proof fn every_plan_reads_back(plan: Plan) {
  claim decode(encode(plan)) == plan

  words_stay_apart(plan.moves, "end")
  prove every move in plan.moves { (decode_move(encode_move(move)) else :wait) == move } by {
    move_reads_back(move)
  }
}

pub proof fn no_cut_plan_is_read(plan: Plan, cut: Str) {
  require encode(plan).starts_with(cut) and cut != encode(plan)
  claim decode(cut) is none

  words_stay_apart(plan.moves, "end")
}

spec fn spelled(moves: [Move]) -> [u8] { moves.flat_map(move => encode_move(move).bytes + ['-']) }

proof fn move_reads_back(move: Move) {
  claim (decode_move(encode_move(move)) else :wait) == move
  claim not encode_move(move).has('-') and not encode_move(move).has('d')
}

proof fn words_stay_apart(moves: [Move], tail: [u8]) {
  claim (spelled(moves) + tail).parts('-')
    == moves.map(move => encode_move(move).bytes) + tail.parts('-')
  claim not spelled(moves).has('d')

  if moves.size > 0 {
    move_reads_back(moves[0])
    words_stay_apart(moves[1..], tail)
    parts_join(encode_move(moves[0]), '-', spelled(moves[1..]) + tail)
  }
}

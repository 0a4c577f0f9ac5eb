// Each puzzle has an id, which is what addresses and saved progress know it by.
import ./campaign { levels }
import ./puzzle { Puzzle }
import ./wild { wild_nest }

pub type PuzzleId = level(number: Int) | wild(seed: u32)

pub const first: PuzzleId = :level(1)

pub fn PuzzleId.slug(self) -> Text {
  match self {
    :level(number) => "{number}"
    :wild(seed) => "wild-{seed}"
  }
}

pub fn parse(slug: Str) -> PuzzleId? {
  if slug.strip_prefix("wild-") is some(seed) { return :wild(try u32.of(try seed.to_int())) }
  number = try slug.to_int()
  if 1 <= number <= levels.size { :level(number) } else { none }
}

pub proof fn slug_reads_back(id: PuzzleId) {
  claim parse(id.slug())
    == (if id is :level(number) and not 1 <= number <= 10 { none } else { some(id) })
}

pub fn PuzzleId.puzzle(self) -> Puzzle {
  match self {
    :level(number) => levels[number - 1]
    :wild(seed) => wild_nest(seed)
  }
}

pub fn PuzzleId.following(self) -> PuzzleId {
  match self {
    :level(number) => if number < levels.size { :level(number + 1) } else { :wild(1) }
    :wild(seed) => :wild(seed.checked_add(1) else 1)
  }
}

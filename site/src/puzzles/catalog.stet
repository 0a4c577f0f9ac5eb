// Each puzzle has an id, which is what addresses and saved progress know it by.
import ./campaign { levels }
import ./puzzle { Puzzle }

pub type PuzzleId = level(number: Int)

pub const first: PuzzleId = :level(1)

pub fn PuzzleId.slug(self) -> Text {
  match self {
    :level(number) => "{number}"
  }
}

pub fn parse(slug: Str) -> PuzzleId? {
  number = try slug.to_int()
  if 1 <= number <= levels.size { :level(number) } else { none }
}

pub fn PuzzleId.puzzle(self) -> Puzzle {
  match self {
    :level(number) => levels[number - 1]
  }
}

pub fn PuzzleId.following(self) -> PuzzleId? {
  match self {
    :level(number) => if number < levels.size { :level(number + 1) } else { none }
  }
}

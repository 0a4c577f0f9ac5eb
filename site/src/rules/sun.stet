// The world outside the nest, which is where all heat comes from and where it all ends up.

pub const last_turn = 12

// Turn 0 is dawn, before the first move.
pub type Turn = Int where 0 <= it <= last_turn

pub const sunlit_heat = 40
pub const shaded_heat = 14
pub const spring_heat = 6

// The sun shines on each door for a run of turns.
pub table Door | first_sunny: Turn | last_sunny: Turn {
  east         | 1                 | 5
  top          | 4                 | 9
  west         | 8                 | 12
}

pub fn Door.is_sunlit(self, turn: Turn) -> Bool {
  claim result == match self {
    :east => 1 <= turn <= 5
    :top => 4 <= turn <= 9
    :west => 8 <= turn <= 12
  }

  @first_sunny <= turn <= @last_sunny
}

pub fn Door.heat(self, turn: Turn) -> Int {
  claim result == (if @is_sunlit(turn) { 40 } else { 14 })

  if @is_sunlit(turn) { sunlit_heat } else { shaded_heat }
}

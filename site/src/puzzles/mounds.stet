// The floor plans that puzzles are set in.
import ../point { Point }
import ../rules/heat { Heat, Tunnel }
import ../rules/larva { Growth, Larva }
import ../rules/nest { Nest }

pub data Chamber { name: Text, center: Point, heat_at_dawn: Heat }
pub data Mound { chambers: List<Chamber>, tunnels: List<Tunnel> }

// Each larva is given as its chamber and its growth, and each plug as its tunnel.
pub fn Mound.nest(self, larvae: [(Size, Growth)], plugs: [Size] = []) -> Nest {
  var tunnels = @tunnels
  for plug in plugs { tunnels[plug].is_plugged = true }
  brood = larvae.map(((chamber, growth)) => Larva { chamber, growth })
  Nest.at_dawn(@chambers.map(chamber => chamber.heat_at_dawn), tunnels, brood)
    else panic("the tunnels or the larvae don't fit the mound")
}

fn chamber(name: Str, x: F64, y: F64, heat_at_dawn: Heat) -> Chamber {
  Chamber { name, center: Point(x, y), heat_at_dawn }
}

// The first three chambers and tunnels belong to the doors, and the last of each to the spring.
fn dig(take chambers: List<Chamber>, links: [(Size, Size)]) -> Mound {
  var tunnels: List<Tunnel> = [
    Tunnel { from: :door(:top), to: 0 },
    Tunnel { from: :door(:east), to: 1 },
    Tunnel { from: :door(:west), to: 2 },
  ]
  for (from, to) in links { tunnels.push(Tunnel { from: :chamber(from), to }) }
  tunnels.push(Tunnel { from: :spring, to: chambers.size - 1 })
  Mound { chambers, tunnels }
}

pub const hillock = dig(
  [
    chamber("Attic", 450, 262, 22),
    chamber("East porch", 255, 385, 22),
    chamber("West porch", 645, 385, 19),
    chamber("Hall", 450, 485, 18),
    chamber("Pantry", 265, 615, 16),
    chamber("Cellar", 620, 622, 12),
  ],
  [(0, 1), (0, 2), (1, 3), (2, 3), (3, 4), (3, 5)],
)

pub const chimney = dig(
  [
    chamber("Attic", 450, 258, 22),
    chamber("East porch", 232, 385, 22),
    chamber("West porch", 668, 385, 20),
    chamber("Hall", 450, 440, 20),
    chamber("Pantry", 195, 580, 18),
    chamber("Nursery", 705, 580, 17),
    chamber("Cellar", 450, 622, 12),
  ],
  [(0, 3), (1, 3), (2, 3), (1, 4), (2, 5), (3, 6)],
)

pub const ring = dig(
  [
    chamber("Attic", 450, 258, 23),
    chamber("East porch", 255, 372, 22),
    chamber("West porch", 645, 372, 20),
    chamber("Hall", 450, 445, 21),
    chamber("Pantry", 135, 530, 19),
    chamber("Nursery", 765, 530, 18),
    chamber("Gallery", 338, 622, 16),
    chamber("Cellar", 562, 622, 12),
  ],
  [(0, 1), (0, 2), (0, 3), (1, 4), (2, 5), (3, 6), (4, 6), (5, 7), (6, 7)],
)

pub const citadel = dig(
  [
    chamber("Attic", 450, 242, 23),
    chamber("East porch", 232, 370, 22),
    chamber("West porch", 668, 370, 21),
    chamber("Hall", 450, 408, 21),
    chamber("Pantry", 100, 530, 19),
    chamber("Gallery", 285, 540, 19),
    chamber("Nursery", 615, 540, 18),
    chamber("Granary", 800, 530, 20),
    chamber("Cellar", 450, 642, 13),
  ],
  [(0, 1), (0, 2), (0, 3), (1, 4), (1, 5), (3, 5), (3, 6), (2, 6), (2, 7), (5, 8), (6, 8)],
)

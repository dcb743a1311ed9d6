// What there is to eat. The better food is deeper down.
import ./chamber { meter }
import ./motion { Depth }

pub const max_food = 2_000
pub type Food = Int where 0 <= it <= max_food

// Each kind lives from its depth down to the next one's. `food` is one hunter's catch in a second.
pub table Prey | title: Str      | depth: Depth | food: Size {
  krill        | "krill"         | 0            | 1
  shrimp       | "shrimp"        | 100 * meter  | 3
  crabs        | "hermit crabs"  | 200 * meter  | 6
  molts        | "lobster molts" | 400 * meter  | 10
  carrion      | "sunken fish"   | 600 * meter  | 16
}

pub fn prey_at(depth: Depth) -> Prey {
  Prey.all.last_where(prey => prey.depth <= depth) else panic("krill live at the surface")
}

// The food that's caught in a second. The hunters share one set of tentacles, so each after the
// first adds half as much.
pub fn haul(depth: Depth, hunters: Size, tilt: Int) -> Size {
  if hunters == 0 { return 0 }
  (prey_at(depth).food * (hunters + 1) * motion.efficiency(tilt)).ceil_div(200)
}

test haul {
  9_999, 1, 0   => 1
  10_000, 1, 0  => 3
  40_000, 0, 0  => 0
  40_000, 1, 0  => 10
  40_000, 3, 0  => 20
  40_000, 1, 30 => 5
  0, 1, 180     => 1
}

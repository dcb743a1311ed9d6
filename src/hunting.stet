// What there is to eat. The better food is deeper down.
import ./chamber { meter }
import ./motion { Depth }

pub const max_food = 2_000
pub type Food = Int where 0 <= it <= max_food

// Each kind lives from its depth down to the next one's. `food` is one hunter's catch in a second.
pub table Prey | title: Str      | depth: Depth | food: Size {
  krill        | "krill"         | 0            | 1
  shrimp       | "shrimp"        | 100 * meter  | 3
  crabs        | "hermit crabs"  | 200 * meter  | 5
  molts        | "lobster molts" | 400 * meter  | 10
  carrion      | "sunken fish"   | 600 * meter  | 16
}

pub fn prey_at(depth: Depth) -> Prey {
  Prey.all.last_where(prey => prey.depth <= depth) else panic("krill live at the surface")
}

// The food that's caught in a second. The hunters share one set of tentacles, so each after the
// first adds half as much.
pub fn haul(depth: Depth, hunters: Size, tilt: Int) -> Size {
  if hunters == 0 { return 0 }
  (prey_at(depth).food * (hunters + 1) * motion.efficiency(tilt)).ceil_div(200)
}

// ## Feasts

pub const feast_lasts = 60  // In seconds.
pub const feast_reach = 10 * meter
const max_feast_distance = 150 * meter

// A windfall, which lies at one depth until the nautilus is a certain age.
pub data Feast { depth: Depth, until_age: Int }

pub fn Feast.food(self) -> Size { 150 + 30 * prey_at(@depth).food }

// Picks a depth for a feast, by any random number. It may be deep enough to bring warnings, but
// it's always short of the limit.
pub fn feast_depth(depth: Depth, limit: Int, luck: Size) -> Depth {
  require depth <= limit and feast_reach <= limit

  step = 10 * meter
  first = max(depth - max_feast_distance, 0).ceil_div(step)
  last = min(min(depth + max_feast_distance, limit - feast_reach), motion.sea_floor) / step
  (first + luck % (last - first + 1)) * step
}

// The spiral of sealed chambers. Its parts, in shell/, say how it floats, what it bears and how
// it's pumped.
//
// Positions are hours on a clock, with the animal facing 3 o'clock. The newest chamber is always at
// 8 o'clock, just behind the body, so each new one moves all the others on by an hour.
part shell/weight, shell/tilt, shell/strength
part shell/pumps, shell/goals, shell/forecast, shell/goal_proofs

import server/store
import ./building { adult_radius }
import ./chamber { Chamber, Goal, Liquid, meter, Pump, Radius, Shape, Shares, total_shares }
import ./motion { Depth }
import ./name { Name }
import ./refusal { Refusal }

pub const newest_hour = 8
const hatchling_radii: [Radius; 7] = [666, 713, 763, 816, 873, 934, 1_000]

// A hatchling's walls are this many thousandths of their chamber's radius, so each bears 750 m.
const hatchling_gauge = 75

// This much liquid in its newest chamber lets a hatchling hang still in the water.
const hatchling_ballast = 30_900

// The chambers go from oldest to newest, and players number them from 1.
pub type Shell { pub readonly chambers: List<Chamber> } where chambers.size >= 1
  // The crew never has more pumping effort than the nautilus has.
  claim @chambers.sum(chamber => chamber.pump.shares) <= total_shares
  claim every method { keeps_sealed(old self, self) }
  // Only pumping changes what a chamber holds.
  claim every method except [run_pumps] { keeps_liquid(old self, self) }

// Every chamber that was sealed is still there, with the same size, wall and builders.
pub spec fn keeps_sealed(before: Shell, after: Shell) -> Bool {
  before.chambers.size <= after.chambers.size and every index, chamber in before.chambers {
    after.chambers[index].shape == chamber.shape
      and after.chambers[index].builders == chamber.builders
  }
}

// Every chamber that was sealed holds what it did.
pub spec fn keeps_liquid(before: Shell, after: Shell) -> Bool {
  before.chambers.size <= after.chambers.size
    and every index, chamber in before.chambers { after.chambers[index].liquid == chamber.liquid }
}

pub Shell is store.Row

pub fn hatchling() -> Shell {
  var chambers = List<Chamber>()
  for radius in hatchling_radii {
    shape = Shape { radius, wall: (radius * hatchling_gauge).ceil_div(100) }
    chambers.push(Chamber { shape, liquid: 0 })
  }

  chambers[chambers.size - 1].liquid = hatchling_ballast
  Shell { chambers }
}

pub fn Shell.newest(self) -> Shape { @chambers[@chambers.size - 1].shape }

pub fn Shell.hour_of(self, index: Int) -> Int {
  (newest_hour + (@chambers.size - 1 - index) - 1).floor_mod(12) + 1
}

pub fn Shell.is_full_size(self) -> Bool { @newest().radius >= adult_radius }

pub fn Shell.volume(self) -> Int { @chambers.sum(chamber => chamber.shape.volume()) }

// A chamber is sealed full of liquid.
pub fn Shell.seal(edit self, shape: Shape, builders: List<Name>) {
  claim @chambers == old @chambers + [Chamber { shape, liquid: shape.volume(), builders }]

  // No chamber is free: each one makes the animal heavier.
  claim @weight() > old @weight()

  @chambers.push(Chamber { shape, liquid: shape.volume(), builders })
}

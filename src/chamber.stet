// One chamber: its shape, what it holds, and who built it.
//
// Volumes are in nanoliters and weights in micrograms, so a unit of liquid weighs one unit.
import ./name { Name }

pub type Radius = Int where 500 <= it <= 3_000  // In hundredths of a millimeter.
pub type Wall = Int where 100 <= it <= 2_250    // Its thickness, in micrometers.
pub type Liquid = Int where 0 <= it <= 6_750_000

pub const meter = 100  // Depths are in centimeters.

// All that's fixed about a chamber. The radius is both its size and how far it lies from the
// middle of the spiral.
pub data Shape { radius: Radius, wall: Wall }

pub fn Shape.volume(self) -> Liquid { @radius * @radius * @radius / 4_000 }

// The weight of the chamber's shell in water. Its ribs grow with its volume, and its wall with its
// area and thickness.
pub fn Shape.shell_weight(self) -> Int { @volume() / 5 + @radius * @radius * @wall / 10_000 }

// The depth that the chamber can bear, rounded down to 10 m. A wider chamber needs a thicker wall.
pub fn Shape.bears(self) -> Int { @wall * 100 / @radius * 10 * meter }

// The nautilus has this many shares of pumping effort, however large its crew is.
pub const total_shares = 6

pub type Shares = Int where 0 <= it <= total_shares

// What the crew can ask of the whole shell, leaving the nautilus to find the amount.
pub table Goal | work: Str {
  balance      | "balancing"
  level        | "leveling"
}

// The effort that's given to a chamber until it holds `target`. With no shares, it's idle. A pump
// with a goal ignores `target`, since its own is worked out afresh each second.
pub data Pump { shares: Shares = 0, target: Liquid = 0, goal: Goal? = none }
  where goal is none or shares > 0

// The chambers that a nautilus hatches with have no builders.
pub data Chamber { shape: Shape, liquid: Liquid, pump: Pump = Pump {}, builders: List<Name> = [] }
  where liquid <= shape.volume() and pump.target <= shape.volume()

// What the chamber weighs in water. This is negative if its gas lifts more than its shell weighs.
pub fn Chamber.weight(self) -> Int { @shape.shell_weight() + @liquid - @shape.volume() }

// Rounded up, so that only a dry chamber shows 0.
pub fn Chamber.percent_full(self) -> Int { (100 * @liquid).ceil_div(@shape.volume()) }

// The chamber after a second of pumping, in which each share can move this much liquid out or in.
pub fn Chamber.pumped(self, target: Liquid, out_rate: Size, in_rate: Size) -> Chamber {
  liquid = target.clamp(@liquid - @pump.shares * out_rate, @liquid + @pump.shares * in_rate)
  Chamber { ..self, liquid, pump: if liquid == target { Pump {} } else { @pump } }
}

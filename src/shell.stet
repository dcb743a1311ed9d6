// The spiral of sealed chambers, and how it floats.
//
// Positions are hours on a clock, with the animal facing 3 o'clock. The newest chamber is always at
// 8 o'clock, just behind the body, so each new one moves all the others on by an hour.
import server/store
import ./chamber { Chamber, Radius, Shape }

const newest_hour = 8
const hatchling_radii: [Radius; 7] = [666, 713, 763, 816, 873, 934, 1_000]

// The body grows with the shell, and its weight in water is this percentage of the shell's volume.
const body_percent = 47

// Where the body's weight hangs, in thousandths of the newest chamber's radius.
const body_forward = -500
const body_up = -800

// The chambers go from oldest to newest, and players number them from 1.
pub type Shell { pub readonly chambers: List<Chamber> } where chambers.size >= 1

pub Shell is store.Row

pub fn hatchling() -> Shell {
  var chambers = List<Chamber>()
  for radius in hatchling_radii {
    shape = Shape { radius, wall: (radius * 3).ceil_div(4) }
    chambers.push(Chamber { shape, liquid: 0 })
  }

  // This is just enough ballast to hang still in the water.
  chambers[6].liquid = 30_900
  Shell { chambers }
}

pub fn Shell.newest(self) -> Shape { @chambers[@chambers.size - 1].shape }

pub fn Shell.volume(self) -> Int { @chambers.sum(chamber => chamber.shape.volume()) }

// ## Weight

fn Shell.body_weight(self) -> Int { @volume() * body_percent / 100 }

// What the whole animal weighs in water. It sinks if this is positive, and rises if it's negative.
pub fn Shell.weight(self) -> Int { @body_weight() + @chambers.sum(chamber => chamber.weight()) }

// ## Balance

pub fn Shell.hour_of(self, index: Int) -> Int {
  (newest_hour + (@chambers.size - 1 - index) - 1).floor_mod(12) + 1
}

// How far forward of the middle an hour lies, in thousandths of the radius.
table forward_at(hour: Int) -> Int {
  1 or 5  => 500
  2 or 4  => 866
  3       => 1_000
  7 or 11 => -500
  8 or 10 => -866
  9       => -1_000
  else    => 0
}

fn up_at(hour: Int) -> Int { forward_at((hour + 3) % 12) }

// The sum of each weight times its position.
data Leverage { forward: Int, up: Int }

fn Shell.leverage(self) -> Leverage {
  body = @body_weight() * @newest().radius
  var forward = body * body_forward, up = body * body_up
  for index, chamber in @chambers {
    forward += chamber.weight() * chamber.shape.radius * forward_at(@hour_of(index))
    up += chamber.weight() * chamber.shape.radius * up_at(@hour_of(index))
  }

  Leverage { forward, up }
}

// The shell turns about its middle until its weight hangs straight down. Returns by how many
// degrees that lifts the nose, which is negative if the nose drops.
pub fn Shell.tilt(self) -> Int {
  leverage = @leverage()
  F64(-leverage.forward).atan2(F64(-leverage.up)).to_degrees().round().to_int(-180, 180)
    else panic("an angle is at most half a turn")
}

// ## Strength

// The index of the chamber that bears the least depth.
pub fn Shell.weakest(self) -> Int {
  @chambers.find_min_by(chamber => chamber.shape.bears()) else panic("a shell has a chamber")
}

// The depth that the weakest chamber can bear.
pub fn Shell.limit(self) -> Int {
  claim every chamber in @chambers { result <= chamber.shape.bears() }
  claim any chamber in @chambers { result == chamber.shape.bears() }

  @chambers[@weakest()].shape.bears()
}

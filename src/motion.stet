// How the nautilus moves up and down. Speeds are in centimeters a second, and positive is down.
//
// Water is thick for something so small, so there's no momentum: speed follows force at once.
import ./chamber { meter }

pub const sea_floor = 900 * meter
pub const max_speed = 5 * meter
pub const max_thrust = 4 * meter

// A shell that's overweight by a tenth of the water that it displaces sinks at a tenth of this.
const sinking_rate = 30 * meter

pub type Depth = Int where 0 <= it <= sea_floor

// The standing order for the jet.
pub type Course = drift | hold(Depth)

// The speed that weight alone would give.
pub fn drift(weight: Int, volume: Int) -> Int {
  require volume > 0

  // What's heavy never rises and what's light never sinks, and a thousandth is enough to move it.
  claim if weight >= 0 { result >= 0 }
  claim if weight <= 0 { result <= 0 }
  claim if 1_000 * weight.abs() >= volume { result != 0 }

  weight * sinking_rate / volume
}

// A tilted animal aims badly. Returns the percentage of its effort that's of any use.
pub fn efficiency(tilt: Int) -> Int {
  // Each degree past 5 takes 2%, down to a quarter.
  claim result == max(100 - 2 * max(tilt.abs() - 5, 0), 25)

  (110 - 2 * tilt.abs()).clamp(25, 100)
}

// The jet burns one food a second for each whole meter a second that it gives. Anything gentler is
// just breathing, and is free.
pub fn fuel_for(thrust: Int) -> Int { thrust.abs() / meter }

// The most that the jet can give.
pub fn power(tilt: Int, food: Size) -> Size {
  claim 0 < result and fuel_for(result) <= food

  // A level jet gives 4 m/s. Only tilt or hunger makes it give less.
  claim result <= 4 * meter * efficiency(tilt) / 100
  claim result == 4 * meter * efficiency(tilt) / 100 or (result + 1) / meter > food

  min(max_thrust * efficiency(tilt) / 100, (food + 1) * meter - 1)
}

// The gentlest push that best follows the course, with a jet that can give at most `power`.
pub fn thrust(course: Course, depth: Depth, drift: Int, power: Size) -> Int {
  claim result.abs() <= power
  claim if course is :drift { result == 0 }

  :hold(target) = course else return 0
  push = ((target - depth).clamp(-max_speed, max_speed) - drift).clamp(-power, power)

  // The surface, the floor or drag may leave it just where it would have been without the jet.
  if moved(depth, drift, push) == moved(depth, drift, 0) { 0 } else { push }
}

// The depth after one second. Drag caps the speed, and the surface and the floor stop it.
pub fn moved(depth: Depth, drift: Int, thrust: Int) -> Depth {
  spec speed = drift + thrust

  // It goes the way that weight and jet together push it, by all of that unless it meets a limit.
  claim min(speed, 0) <= result - depth <= max(speed, 0)
  claim (result - depth).abs() <= 5 * meter
  claim result == depth + speed
    or (result - depth).abs() == 5 * meter
    or result == if speed < 0 { 0 } else { sea_floor }

  (depth + (drift + thrust).clamp(-max_speed, max_speed)).clamp(0, sea_floor)
}

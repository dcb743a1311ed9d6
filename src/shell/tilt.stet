// How the shell tilts, which follows from where each weight lies on the spiral.
part of shell

// Where the body's weight hangs, in thousandths of the newest chamber's radius.
const body_forward = -500
const body_up = -800

// How far forward of the middle an hour lies, in thousandths of the radius.
table forward_at(hour: Int) -> Int {
  1 or 5  => 500
  2 or 4  => 866
  3       => 1_000
  7 or 11 => -500
  8 or 10 => -866
  9       => -1_000
  else    => 0
}

// What a unit of weight in this chamber adds to the leverage, fore and aft.
fn Shell.arm(self, index: Int) -> Int {
  @chambers[index].shape.radius * forward_at(@hour_of(index))
}

fn up_at(hour: Int) -> Int { forward_at((hour + 3) % 12) }

// The sum of each weight times its position.
data Leverage { forward: Int, up: Int }

// What the oldest `count` chambers add to it, along the line that's some hours before 3 o'clock.
spec fn Shell.turning(self, count: Int, hours: Int) -> Int {
  chamber = @chambers.get(count - 1) else return 0
  hour = (8 + @chambers.size - count + hours).floor_mod(12)
  @turning(count - 1, hours) + chamber.weight() * chamber.shape.radius * forward_at(hour)
}

fn Shell.leverage(self) -> Leverage {
  claim result.forward
    == @body_weight() * @newest().radius * body_forward + @turning(@chambers.size, 0)
  claim result.up == @body_weight() * @newest().radius * body_up + @turning(@chambers.size, 3)
  claim result.forward == @excess(:level)

  body = @body_weight() * @newest().radius
  var forward = body * body_forward, up = body * body_up
  for index, chamber in @chambers {
    invariant forward == body * body_forward + @turning(index, 0)
    invariant up == body * body_up + @turning(index, 3)

    forward += chamber.weight() * chamber.shape.radius * forward_at(@hour_of(index))
    up += chamber.weight() * chamber.shape.radius * up_at(@hour_of(index))
  }

  Leverage { forward, up }
}

// The shell turns about its middle until its weight hangs straight down. Returns by how many
// degrees that lifts the nose, which is negative if the nose drops.
pub fn Shell.tilt(self) -> Int {
  leverage = @leverage()
  F64(-leverage.forward).atan2(F64(-leverage.up)).to_degrees().round().to_int(-180, 180)
    else panic("an angle is at most half a turn")
}

import ./chamber { meter, Wall }

fn with_liquid(shell: Shell, index: Int, liquid: Int) -> Shell {
  var chambers = shell.chambers
  chambers[index].liquid = liquid
  Shell { chambers }
}

test "a hatchling has seven strong chambers, and hangs still and level" {
  shell = hatchling()
  expect shell.chambers.size == 7
  expect shell.limit() == 750 * meter
  expect shell.weight().abs() < shell.volume() / 1_000
  expect shell.tilt().abs() <= 2
}

test "chambers go clockwise from 8 o'clock, newest first" {
  expect List.filled_by(7, index => hatchling().hour_of(index)) == [2, 1, 12, 11, 10, 9, 8]
}

test "liquid behind the middle lifts the nose, and liquid in front of it drops the nose" {
  shell = hatchling()
  expect with_liquid(shell, 5, 70_000).tilt() > shell.tilt() + 3
  expect with_liquid(shell, 0, 70_000).tilt() < shell.tilt() - 3
}

test "one thin wall sets the limit for the whole shell" {
  var chambers = hatchling().chambers
  chambers[2].shape = Shape { radius: 1_000, wall: 300 }
  expect Shell { chambers }.weakest() == 2
  expect Shell { chambers }.limit() == 300 * meter
}

type Rooms = List<(Radius, Wall, Percent)> where 1 <= it.size <= 31

// The model turns each weight's position by the tilt, with real trigonometry.
test "at its tilt, the shell's weight hangs straight below its middle" (rooms: Rooms) {
  shell = Shell {
    chambers: rooms.map(((radius, wall, percent)) => {
      shape = Shape { radius, wall }
      Chamber { shape, liquid: shape.volume() * percent / 100 }
    }),
  }

  var x = 0.0, y = 0.0, total = 0.0, scale = 0.0, body = 0.0
  for age, (radius, wall, percent) in rooms.reversed() {
    volume = F64(radius).powi(3) / 4_000.0
    shell_weight = volume / 5.0 + F64(radius * radius * wall) / 10_000.0
    weight = shell_weight - volume * F64(100 - percent) / 100.0
    angle = F64(210 - 30 * age + shell.tilt()).to_radians()
    x += weight * F64(radius) * angle.cos()
    y += weight * F64(radius) * angle.sin()
    total += weight + 0.47 * volume
    body += 0.47 * volume
    scale += volume * F64(radius)
  }

  turn = F64(shell.tilt()).to_radians()
  arm = F64(rooms[rooms.size - 1].0)
  x += body * arm * (-0.5 * turn.cos() + 0.8 * turn.sin())
  y += body * arm * (-0.5 * turn.sin() - 0.8 * turn.cos())

  // The tilt is in whole degrees, so it may be out by half of one.
  expect x.abs() <= -y * 0.009 + scale / 10_000.0

  // A chamber's ribs, wall and liquid each round down by under 1 microgram, and its volume costs
  // under 0.67 more. The body rounds down once.
  expect (total - F64(shell.weight())).abs() <= 3.67 * F64(rooms.size) + 1.0
}

// ## Pumping

fn flood(index: Size, shares: Shares?) -> PumpOrder {
  PumpOrder { index, flow: :inward, shares, level: 100 }
}

fn empty(index: Size, shares: Shares?) -> PumpOrder {
  PumpOrder { index, flow: :outward, shares, level: 0 }
}

test "six shares are all there are" {
  var shell = hatchling()
  expect shell.assign_pump(flood(0, 4)) == 4
  expect shell.assign_pump(flood(1, 3)) fails :pumps_busy
  expect shell.assign_pump(flood(1, none)) == 2
  expect shell.assign_pump(flood(2, none)) fails :pumps_busy

  // A chamber's own shares are free for its next order.
  expect shell.assign_pump(flood(0, 3)) == 3
  expect shell.assign_pump(empty(1, 0)) == 0
  expect shell.assign_pump(empty(6, none)) == 3
}

test "an order that could do nothing is refused" {
  var shell = with_liquid(hatchling(), 6, 250_000)
  expect shell.assign_pump(empty(0, 1)) fails :dry_enough
  expect shell.assign_pump(flood(6, 1)) fails :wet_enough
  expect shell.assign_pump(flood(7, 1)) fails :no_such_chamber
}

fn seconds_to_empty(shares: Shares, depth: Depth) -> Int {
  var shell = with_liquid(hatchling(), 6, 250_000), seconds = 1
  _ = shell.assign_pump(empty(6, shares)) catch _ { panic("the pumps are free") }
  while shell.run_pumps(depth).is_empty() { seconds += 1 }

  seconds
}

test seconds_to_empty {
  6, 0      => 33
  3, 0      => 66
  6, 60_000 => 66
}

test "a larger animal has a larger pump" {
  var shell = hatchling()
  expect shell.in_rate() == 2_531
  shell.seal(Shape { radius: 2_000, wall: 1_000 }, [])
  expect shell.in_rate() == 4_531
}

test "a pump stops at its level, and gives its shares back" {
  var shell = hatchling()
  _ = shell.assign_pump(PumpOrder { index: 6, flow: :inward, shares: none, level: 20 })
  expect shell.run_pumps(0) == []
  expect shell.run_pumps(0) == [Finished { index: 6 }]
  expect shell.chambers[6].liquid == 50_000 and shell.shares_in_use() == 0
}

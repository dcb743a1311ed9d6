import ./building { Plan }
import ./chamber { meter, Wall }

fn with_liquid(shell: Shell, index: Int, liquid: Int) -> Shell {
  var chambers = shell.chambers
  chambers[index].liquid = liquid
  Shell { chambers }
}

test "a hatchling has seven strong chambers, and hangs still and level" {
  shell = hatchling()
  expect shell.chambers.size == 7
  expect shell.limit() == 750 * meter
  expect shell.weight().abs() < shell.volume() / 1_000
  expect shell.tilt().abs() <= 2
}

test "chambers go clockwise from 8 o'clock, newest first" {
  expect List.filled_by(7, index => hatchling().hour_of(index)) == [2, 1, 12, 11, 10, 9, 8]
}

test "liquid behind the middle lifts the nose, and liquid in front of it drops the nose" {
  shell = hatchling()
  expect with_liquid(shell, 5, 70_000).tilt() > shell.tilt() + 3
  expect with_liquid(shell, 0, 70_000).tilt() < shell.tilt() - 3
}

test "one thin wall sets the limit for the whole shell" {
  var chambers = hatchling().chambers
  chambers[2].shape = Shape { radius: 1_000, wall: 300 }
  expect Shell { chambers }.weakest() == 2
  expect Shell { chambers }.limit() == 300 * meter
}

type Rooms = List<(Radius, Wall, Percent)> where 1 <= it.size <= 31

// The model turns each weight's position by the tilt, with real trigonometry.
test "at its tilt, the shell's weight hangs straight below its middle" (rooms: Rooms) {
  shell = Shell {
    chambers: rooms.map(((radius, wall, percent)) => {
      shape = Shape { radius, wall }
      Chamber { shape, liquid: shape.volume() * percent / 100 }
    }),
  }

  var x = 0.0, y = 0.0, total = 0.0, scale = 0.0, body = 0.0
  for age, (radius, wall, percent) in rooms.reversed() {
    volume = F64(radius).powi(3) / 4_000.0
    shell_weight = volume / 5.0 + F64(radius * radius * wall) / 10_000.0
    weight = shell_weight - volume * F64(100 - percent) / 100.0
    angle = F64(210 - 30 * age + shell.tilt()).to_radians()
    x += weight * F64(radius) * angle.cos()
    y += weight * F64(radius) * angle.sin()
    total += weight + 0.47 * volume
    body += 0.47 * volume
    scale += volume * F64(radius)
  }

  turn = F64(shell.tilt()).to_radians()
  arm = F64(rooms[rooms.size - 1].0)
  x += body * arm * (-0.5 * turn.cos() + 0.8 * turn.sin())
  y += body * arm * (-0.5 * turn.sin() - 0.8 * turn.cos())

  // The tilt is in whole degrees, so it may be out by half of one.
  expect x.abs() <= -y * 0.009 + scale / 10_000.0

  // A chamber's ribs, wall and liquid each round down by under 1 microgram, and its volume costs
  // under 0.67 more. The body rounds down once.
  expect (total - F64(shell.weight())).abs() <= 3.67 * F64(rooms.size) + 1.0
}

// ## Pumping

fn flood(index: Size, shares: Shares?) -> PumpOrder {
  PumpOrder { index, flow: :inward, shares, percent: 100 }
}

fn empty(index: Size, shares: Shares?) -> PumpOrder {
  PumpOrder { index, flow: :outward, shares, percent: 0 }
}

test "six shares are all there are" {
  var shell = hatchling()
  expect shell.assign_pump(flood(0, 4)) == 4
  expect shell.assign_pump(flood(1, 3)) fails :pumps_busy
  expect shell.assign_pump(flood(1, none)) == 2
  expect shell.assign_pump(flood(2, none)) fails :pumps_busy

  // A chamber's own shares are free for its next order.
  expect shell.assign_pump(flood(0, 3)) == 3
  expect shell.assign_pump(empty(1, 0)) == 0
  expect shell.assign_pump(empty(6, none)) == 3
}

test "an order that could do nothing is refused" {
  var shell = with_liquid(hatchling(), 6, 250_000)
  expect shell.assign_pump(empty(0, 1)) fails :dry_enough
  expect shell.assign_pump(flood(6, 1)) fails :wet_enough
  expect shell.assign_pump(flood(7, 1)) fails :no_such_chamber
}

fn seconds_to_empty(shares: Shares, depth: Depth) -> Int {
  var shell = with_liquid(hatchling(), 6, 250_000), seconds = 1
  _ = shell.assign_pump(empty(6, shares)) catch _ { panic("the pumps are free") }
  while shell.run_pumps(depth).is_empty() { seconds += 1 }

  seconds
}

test seconds_to_empty {
  6, 0      => 33
  3, 0      => 66
  6, 60_000 => 66
}

test "a larger animal has a larger pump" {
  var shell = hatchling()
  expect shell.in_rate() == 2_531
  shell.seal(Shape { radius: 2_000, wall: 1_000 }, [])
  expect shell.in_rate() == 4_531
}

test "a pump stops at its level, and gives its shares back" {
  var shell = hatchling()
  _ = shell.assign_pump(PumpOrder { index: 6, flow: :inward, shares: none, percent: 20 })
  expect shell.run_pumps(0) == []
  expect shell.run_pumps(0) == [Finished { index: 6 }]
  expect shell.chambers[6].liquid == 50_000 and shell.shares_in_use() == 0
}

// ## Goals

type Growth = List<(Plan, Percent)> where it.size <= 7

// A hatchling with more chambers. They're at most a third full, so that it may be heavy or light.
fn grown(growth: Growth) -> Shell {
  var shell = hatchling()
  for (plan, percent) in growth {
    shape = plan.shape_after(shell.newest().radius)
    shell.seal(shape, [])
    shell = with_liquid(shell, shell.chambers.size - 1, shape.volume() * percent / 300)
  }

  shell
}

// Where each hour lies fore and aft, from 12 o'clock on.
const model_forward = [0, 500, 866, 1_000, 866, 500, 0, -500, -866, -1_000, -866, -500]

// What a unit of weight in this chamber adds to the distance from the goal.
fn model_effect(chambers: [Chamber], index: Int, goal: Goal) -> Int {
  if goal is :balance { return 1 }
  chambers[index].shape.radius * model_forward[(8 + chambers.size - 1 - index) % 12]
}

fn model_distance(chambers: [Chamber], goal: Goal) -> Int {
  body = chambers.sum(chamber => chamber.shape.volume()) * 47 / 100
  var total = if goal is :balance {
    body
  } else {
    body * -500 * chambers[chambers.size - 1].shape.radius
  }

  for index, chamber in chambers {
    total += chamber.weight() * model_effect(chambers, index, goal)
  }

  total
}

// One order's turn, a drop at a time. Returns whether the order has ended.
fn model_turn(edit chambers: List<Chamber>, index: Int, shell: Shell, depth: Depth) -> Bool {
  pump = chambers[index].pump
  var distance = chambers[index].liquid - pump.target, effect = 1
  if pump.goal is some(goal) {
    distance = model_distance(chambers, goal)
    effect = model_effect(chambers, index, goal)
  }

  drop = -distance.sign() * effect.sign()
  is_barred = drop > 0 and pump.goal == :level and shell.limit() - depth <= 60 * meter
  var effort = pump.shares * if drop < 0 { shell.out_rate(depth) } else { shell.in_rate() }
  loop {
    next = chambers[index].liquid + drop
    if drop == 0 or is_barred or effect.abs() > distance.abs() { return true }
    if next < 0 or next > chambers[index].shape.volume() { return true }
    if effort == 0 { return false }
    chambers[index].liquid = next
    distance += drop * effect
    effort -= 1
  }
}

fn model_second(shell: Shell, depth: Depth) -> (List<Chamber>, List<Finished>) {
  var chambers = shell.chambers, finished = List<Finished>()
  for is_goals_turn in [false, true] {
    for index, chamber in shell.chambers {
      goal = chamber.pump.goal
      if chamber.pump.shares == 0 or (goal is not none) != is_goals_turn { continue }
      if model_turn(edit chambers, index, shell, depth) {
        chambers[index].pump = Pump {}
        finished.push(Finished { index, goal })
      }
    }
  }

  (chambers, finished)
}

type Place = Int where 0 <= it <= 13
type Few = Int where 1 <= it <= 3
type Step = pump(Place, Flow, Few, Percent) | goal(Place, Goal, Few) | seal | run(Few, Depth)
type Steps = List<Step> where it.size <= 30

test "any mix of orders pumps as a model does that moves one drop at a time" (
  growth: Growth,
  steps: Steps,
) {
  set_time_limit(120s)
  var shell = grown(growth)
  for step in steps {
    count = shell.chambers.size
    match step {
      :pump(place, flow, shares, percent) => {
        _ = shell.assign_pump(PumpOrder { index: place % count, flow, shares, percent }) catch _ {}
      }
      :goal(place, goal, shares) => {
        _ = shell.assign_goal(GoalOrder { index: place % count, goal, shares }, 0) catch _ {}
      }
      :seal => shell.seal(shell.newest(), [])
      :run(seconds, depth) => for _ in 0..seconds {
        (chambers, finished) = model_second(shell, depth)
        expect shell.run_pumps(depth) == finished and shell.chambers == chambers
      }
    }
  }
}

test "an order that runs alone ends as and when it was forecast, or else is refused" (
  growth: Growth,
  goal: Goal,
  depth: Depth,
) {
  set_time_limit(120s)
  start = grown(growth)
  for index in 0..start.chambers.size {
    var shell = copy start, seconds = 1
    order = GoalOrder { index, goal, shares: none }
    forecast = start.forecast(index, goal, depth) else {
      expect shell.assign_goal(order, depth) fails _
      continue
    }

    expect shell.assign_goal(order, depth) == 6
    while shell.run_pumps(depth).is_empty() { seconds += 1 }

    expect shell == forecast.shell and seconds == forecast.seconds
  }
}

const nobody = Hands { hunters: 0 }
const one_hunter = Hands { hunters: 1 }

// Lets time pass, and returns all that happened.
fn Nautilus.run(edit self, seconds: Int, hands: Hands = one_hunter) -> List<Event> {
  var events = List<Event>()
  for _ in 0..seconds { events.append(@tick(hands)) }

  events
}

// ## Steering and danger

test "a hatchling hangs where it is until it's steered, and then holds its new depth" {
  var animal = hatch(1)
  expect animal.run(100) == [] and animal.depth == 50 * meter
  animal.steer(:hold(100 * meter))
  expect animal.run(5) == [] and animal.depth == 70 * meter
  expect animal.run(100) == [] and animal.depth == 100 * meter
}

test "a dive past the limit brings a warning every ten meters, and then the end" {
  var animal = hatch(1)
  animal.steer(:hold(motion.sea_floor))
  expect animal.run(159) == []
  expect animal.run(1) == [:warning] and animal.headroom() == 60 * meter
  expect animal.run(14) == [:warning, :warning, :warning, :warning, :warning]

  // The limit itself can be borne.
  expect animal.run(1) == [:warning] and animal.headroom() == 0
  expect animal.run(1) == [:imploded] and animal.fate is :crushed
  expect animal.run(10) == []
  expect animal.steer(:drift) fails :life_is_over
}

test "a crew that turns back is told when it's safe, and is warned again next time" {
  var animal = hatch(1)
  animal.steer(:hold(690 * meter))
  expect animal.run(200) == [:warning]
  animal.steer(:hold(600 * meter))
  expect animal.run(50) == [:out_of_danger]
  animal.steer(:hold(690 * meter))
  expect animal.run(50) == [:warning]
}

// ## Pumping

test "flooding a chamber sinks the nautilus, and emptying it brings it back up" {
  var animal = hatch(1)
  _ = animal.assign_pump(PumpOrder { index: 6, flow: :inward, shares: none, level: 50 })
  expect animal.run(30) == [:pump_finished(6)]
  expect animal.depth > 100 * meter and animal.shell.tilt() > 5

  _ = animal.assign_pump(PumpOrder { index: 6, flow: :outward, shares: none, level: 0 })
  expect animal.run(300) == [:pump_finished(6)]
  expect animal.depth == 0
}

test "a nautilus that's too heavy for its jet sinks anyway" {
  var animal = hatch(1)
  _ = animal.assign_pump(PumpOrder { index: 6, flow: :inward, shares: none, level: 100 })
  animal.steer(:hold(0))
  expect animal.run(600).last() == :imploded
}

// ## Food

test "the jet burns food, and without any it only creeps" {
  var animal = hatch(1)
  animal.steer(:hold(600 * meter))
  _ = animal.run(50, nobody)
  expect animal.food == 0 and animal.depth == 250 * meter
  _ = animal.run(100, nobody)
  expect animal.food == 0 and animal.depth == 349 * meter
}

test "hunters fill the stomach, and no further" {
  var animal = Nautilus { ..hatch(1), depth: 400 * meter }
  _ = animal.run(10)
  expect animal.food == 300
  _ = animal.run(1_000)
  expect animal.food == max_food
}

import ./building { Room, Thickness }
import ./shell { Flow }

const nobody = Hands { hunters: 0 }
const one_builder = Hands { hunters: 0, builders: ["ann"] }
const one_hunter = Hands { hunters: 1 }

// Lets time pass, and returns all that happened.
fn Nautilus.run(edit self, seconds: Int, hands: Hands = one_hunter) -> List<Event> {
  var events = List<Event>()
  for _ in 0..seconds { events.append(@tick(hands)) }

  events
}

// ## Steering and danger

test "a hatchling hangs where it is until it's steered, and then holds its new depth" {
  var animal = hatch(1)
  expect animal.run(100) == [] and animal.depth == 50 * meter
  animal.steer(:hold(100 * meter))
  expect animal.run(5) == [] and animal.depth == 70 * meter
  expect animal.run(100) == [] and animal.depth == 100 * meter
}

test "a dive past the limit brings a warning every ten meters, and then the end" {
  var animal = hatch(1)
  animal.steer(:hold(motion.sea_floor))
  expect animal.run(159) == []
  expect animal.run(1) == [:danger_warning] and animal.headroom() == 60 * meter
  expect animal.run(14)
    == [:danger_warning, :danger_warning, :danger_warning, :danger_warning, :danger_warning]

  // The limit itself can be borne.
  expect animal.run(1) == [:danger_warning] and animal.headroom() == 0
  expect animal.run(1) == [:imploded] and animal.fate is :crushed
  expect animal.run(10) == []
  expect animal.steer(:drift) fails :life_is_over
}

test "a crew that turns back is told when it's safe, and is warned again next time" {
  var animal = hatch(1)
  animal.steer(:hold(690 * meter))
  expect animal.run(200) == [:danger_warning]
  animal.steer(:hold(600 * meter))
  expect animal.run(50) == [:out_of_danger]
  animal.steer(:hold(690 * meter))
  expect animal.run(50) == [:danger_warning]
}

// A hatchling with a full eighth chamber, which lifts its nose by 21 degrees.
fn tilted() -> Nautilus {
  var grown = shell.hatchling()
  grown.seal(Shape { radius: 1_070, wall: 500 }, [])
  Nautilus { ..hatch(1), shell: grown, depth: 400 * meter - 1 }
}

test "a tilted nautilus has less of its jet to set against its weight" {
  var animal = tilted()
  expect animal.shell.tilt() == 21 and animal.drift() == 588
  animal.steer(:hold(0))
  expect animal.thrust() == -272  // 68% of 4 m/s.
  depth = animal.depth
  _ = animal.run(1, nobody)
  expect animal.depth == depth + 588 - 272 and animal.food == 198
}

// ## Pumping

test "flooding a chamber sinks the nautilus, and emptying it brings it back up" {
  var animal = hatch(1)
  _ = animal.assign_pump(PumpOrder { index: 6, flow: :inward, shares: none, percent: 50 })
  expect animal.run(30) == [:pump_finished(6)]
  expect animal.depth > 100 * meter and animal.shell.tilt() > 5

  _ = animal.assign_pump(PumpOrder { index: 6, flow: :outward, shares: none, percent: 0 })
  expect animal.run(300) == [:pump_finished(6)]
  expect animal.depth == 0
}

test "a nautilus that's too heavy for its jet sinks anyway" {
  var animal = hatch(1)
  _ = animal.assign_pump(PumpOrder { index: 6, flow: :inward, shares: none, percent: 100 })
  animal.steer(:hold(0))
  expect animal.run(600).last() == :imploded
}

test "a second's pumping empties half as much at 600 m, but floods as much" {
  (depth, emptied) = each((0, 7_590), (600 * meter, 3_792))
  for (flow, percent, change) in [(Flow.outward, 0, -emptied), (:inward, 100, 15_186)] {
    var animal = Nautilus { ..hatch(1), depth }
    _ = animal.assign_pump(PumpOrder { index: 6, flow, shares: 6, percent })
    _ = animal.run(1)
    expect animal.shell.chambers[6].liquid == 30_900 + change
  }
}

test "no order pumps, even while the pumps are set" {
  var animal = hatch(1)
  _ = animal.assign_pump(PumpOrder { index: 6, flow: :outward, shares: 3, percent: 0 })
  animal.steer(:hold(0))
  _ = animal.begin_chamber(roomy_medium)
  animal.scrap()
  _ = animal.assign_pump(PumpOrder { index: 0, flow: :inward, shares: 3, percent: 100 })
  expect animal.shell.chambers.map(chamber => chamber.liquid) == [0, 0, 0, 0, 0, 0, 30_900]
}

// ## Food

test "the jet burns food, and without any it only creeps" {
  var animal = hatch(1)
  animal.steer(:hold(600 * meter))
  _ = animal.run(50, nobody)
  expect animal.food == 0 and animal.depth == 250 * meter
  _ = animal.run(100, nobody)
  expect animal.food == 0 and animal.depth == 349 * meter
}

test "a nautilus that floats at the surface stays there for nothing" {
  var animal = hatch(1)
  _ = animal.begin_chamber(Plan { room: :snug, thickness: :thin })
  _ = animal.run(15, one_builder)
  _ = animal.assign_pump(PumpOrder { index: 7, flow: :outward, shares: none, percent: 0 })
  _ = animal.run(300)
  expect animal.depth == 0 and animal.drift() < -meter

  food = animal.food
  animal.steer(:hold(0))
  _ = animal.run(60, nobody)
  expect animal.depth == 0 and animal.food == food
}

test "hunters fill the stomach, and no further" {
  var animal = Nautilus { ..hatch(1), depth: 400 * meter }
  _ = animal.run(10)
  expect animal.food == 300
  _ = animal.run(1_000)
  expect animal.food == max_food
}

test "a tilted nautilus catches less, of what lives at the depth that it has come to" {
  var animal = tilted()
  _ = animal.run(1, Hands { hunters: 3 })
  expect animal.food == 200 + 14  // 68% of 20, rounded up.
}

test "a feast takes a hunter within ten meters, and is eaten once" {
  var animal = hatch(1)
  feast = animal.smell_feast(10)
  expect feast.depth == 100 * meter
  animal.steer(:hold(89 * meter))
  expect animal.run(20) == []
  animal.steer(:hold(90 * meter))
  expect animal.run(5, nobody) == []

  food = animal.food
  expect animal.run(100) == [:feasted(feast)] and animal.food == food + 240 + 100
}

test "builders with nothing to build add to the catch, and can seize a feast" {
  var animal = Nautilus { ..hatch(1), depth: 400 * meter }
  _ = animal.run(1, Hands { hunters: 1, builders: ["ann", "bo"] })
  expect animal.food == 220

  feast = animal.smell_feast(15)
  expect feast.depth == 400 * meter and animal.run(1, one_builder) == [:feasted(feast)]
}

test "a feast is gone after a minute" {
  var animal = hatch(1)
  _ = animal.smell_feast(0)
  expect animal.run(59) == []
  expect animal.run(1) == [:feast_lost] and animal.feast is none
}

// ## Building

const roomy_medium = Plan { room: :roomy, thickness: :medium }

test "a new chamber is sealed full, and sinks the shell and lifts its nose" {
  var animal = hatch(1)
  shape = animal.begin_chamber(roomy_medium)
  expect animal.food == 111
  expect animal.run(100, one_hunter) == []
  expect animal.run(24, one_builder) == []
  expect animal.run(1, one_builder) == [:sealed]

  expect animal.shell.chambers.size == 8 and animal.site is none
  sealed = animal.shell.chambers[7]
  expect sealed.shape == shape and sealed.percent_full() == 100 and sealed.builders == ["ann"]
  expect animal.shell.limit() == 460 * meter
  expect animal.drift() > 2 * meter and animal.shell.tilt() > 10
}

test "a chamber names all who worked on it, through idle seconds and other orders" {
  var animal = hatch(1)
  _ = animal.begin_chamber(roomy_medium)
  _ = animal.run(3, Hands { hunters: 0, builders: ["cy"] })
  animal.scrap()

  _ = animal.begin_chamber(roomy_medium)
  _ = animal.run(1, Hands { hunters: 0, builders: ["bo"] })
  animal.steer(:hold(0))
  _ = animal.assign_pump(PumpOrder { index: 6, flow: :outward, shares: 1, percent: 0 })
  _ = animal.smell_feast(5)
  expect animal.begin_chamber(roomy_medium) fails :site_taken
  _ = animal.run(100)
  expect animal.run(24, one_builder) == [:sealed]
  expect animal.shell.chambers[7].builders == ["bo", "ann"]
}

test "builders hunt only while they have nothing to build" {
  var animal = hatch(1)
  _ = animal.run(5, one_builder)
  expect animal.food == 205
  _ = animal.begin_chamber(roomy_medium)
  _ = animal.run(5, one_builder)
  expect animal.food == 116
}

test "a chamber needs food and a free site" {
  var animal = hatch(1)
  expect animal.scrap() fails :no_site
  _ = animal.begin_chamber(roomy_medium)
  expect animal.begin_chamber(roomy_medium) fails :site_taken
  animal.scrap()
  _ = animal.begin_chamber(roomy_medium)
  animal.scrap()
  expect animal.begin_chamber(roomy_medium) fails :too_hungry
  expect animal.food == 22
}

test "a weak chamber isn't sealed until the nautilus is well above what it bears" {
  var animal = Nautilus { ..hatch(1), depth: 500 * meter }
  shape = animal.begin_chamber(roomy_medium)
  expect animal.run(100, one_builder) == [:too_deep_to_seal(shape)]

  // Someone who comes after the work is done isn't one of its builders.
  latecomer = Hands { hunters: 0, builders: ["bo"] }
  animal.steer(:hold(0))
  expect animal.run(25, latecomer) == [] and animal.depth == 400 * meter
  expect animal.run(1, latecomer) == [:sealed]
  expect animal.shell.chambers[7].builders == ["ann"]
}

// ## Growing up

// A nautilus whose chambers all follow this plan, and are all still full.
fn full_size(plan: Plan) -> Nautilus {
  var grown = shell.hatchling()
  while not grown.is_full_size() { grown.seal(plan.shape_after(grown.newest().radius), []) }

  Nautilus { ..hatch(1), shell: grown }
}

test "a full-size nautilus builds no more, and isn't grown up while it's too heavy to float" {
  var animal = full_size(roomy_medium)
  expect animal.begin_chamber(roomy_medium) fails :full_size
  expect animal.run(10) == [] and animal.fate is :alive
}

test "a shell of any plan floats once it's dry" {
  var grown = full_size(Plan { room: each(Room.all), thickness: each(Thickness.all) }).shell
  for index in 6..grown.chambers.size {
    _ = grown.assign_pump(PumpOrder { index, flow: :outward, shares: none, percent: 0 })
    while grown.run_pumps(0).is_empty() {}
  }

  var animal = Nautilus { ..hatch(1), shell: grown }
  expect animal.run(5) == [:grew_up] and animal.fate is :grown_up
}

test "a full-size shell grows up in the second in which it's balanced" {
  var grown = full_size(roomy_medium).shell
  newest = grown.chambers.size - 1
  for index in 6..newest {
    _ = grown.assign_pump(PumpOrder { index, flow: :outward, shares: none, percent: 0 })
    while grown.run_pumps(0).is_empty() {}
  }

  var animal = Nautilus { ..hatch(1), shell: grown, course: :hold(0) }, news = List<Event>()
  _ = animal.assign_goal(GoalOrder { index: newest, goal: :balance, shares: none })
  while news.is_empty() { news = animal.tick(one_hunter) }

  expect news == [:goal_finished(newest), :grew_up] and animal.shell.weight() == 0
}

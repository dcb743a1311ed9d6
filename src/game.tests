// Whole voyages, played by typing commands as a crew would.
import ./building { Plan, Room, Thickness }
import ./chamber { meter }

// Gives ann's order, and ignores a refusal as a player would.
fn type_in(edit state: State, line: Str) {
  :order(order) = (command.parse(line) catch _ { panic("a command") }) else panic("an order")
  obey(edit state, "ann", order) catch _ {}
}

// Plays alone, with a turn every five seconds, until the voyage ends or two hours have passed.
fn play(take_turn: fn(edit State)) -> State {
  var state = State()
  while state.nautilus.fate is :alive and state.nautilus.age < 7_200 {
    take_turn(edit state)
    for _ in 0..5 { tick(edit state, Hands { hunters: 0, builders: ["ann"] }, 0) }
  }

  state
}

// Pumps the newest wet chamber, until the shell is a little lighter than water.
fn tend_pumps(edit state: State) {
  animal = state.nautilus
  index = animal.shell.chambers.find_last_where(chamber => chamber.liquid > 0) else return
  type_in(edit state, "pump {index + 1} {if animal.drift() > -meter / 2 { 6 } else { 0 }}")
}

// Dives for food, and comes up to build and to pump.
fn careful_turn(edit state: State, plan: Plan) {
  tend_pumps(edit state)
  animal = state.nautilus
  if animal.drift() > meter or animal.site is not none or animal.is_full_size() {
    return type_in(edit state, "steer 0")
  }

  // Each meter of the way up burns up to one food.
  cost = building.cost(plan.shape_after(animal.shell.newest().radius))
  if animal.food < cost + animal.depth / meter + 150 {
    type_in(edit state, "steer 200")
  } else {
    type_in(edit state, "steer 0")
    if animal.drift() <= 0 and animal.depth < 50 * meter {
      type_in(edit state, "build {plan.room.name} {plan.thickness.name}")
    }
  }
}

test "a careful player can raise an adult on any plan" {
  set_time_limit(120s)
  plan = Plan { room: each(Room.all), thickness: each(Thickness.all) }
  state = play(state => careful_turn(edit state, plan))
  expect state.nautilus.fate is :grown_up
  expect state.nautilus.shell.chambers[7..].all(chamber => chamber.builders == ["ann"])
  expect state.log_from(0).last() is some(news) and news.contains("It's grown up")
}

// Lives at one depth, and builds whenever the shell floats.
fn settled_turn(edit state: State, depth: Int, wall: Str) {
  tend_pumps(edit state)
  type_in(edit state, "steer {if state.nautilus.shell.chambers.size < 11 { 200 } else { depth }}")
  if state.nautilus.drift() <= 0 { type_in(edit state, "build roomy {wall}") }
}

test "stronger walls pay for themselves in deeper food" {
  shallow = play(state => settled_turn(edit state, 200, "thin")).nautilus
  deep = play(state => settled_turn(edit state, 400, "medium")).nautilus
  expect shallow.fate is :grown_up and deep.fate is :grown_up
  expect deep.age < shallow.age
}

test "a player who builds and never pumps is warned, and then crushed" {
  wall = each(Thickness.all)
  state = play(state => type_in(edit state, "build snug {wall.name}"))
  expect state.nautilus.fate is :crushed
  log = state.log_from(0)
  expect log.count(entry => entry.starts_with("!! WARNING")) >= 6
  expect log[log.size - 1].contains("the shell implodes")
}

test "each warning is in the log by the end of its own second" {
  var state = State(), warned = List<Int>()
  type_in(edit state, "steer 900")
  while state.nautilus.fate is :alive {
    first = state.log_end
    tick(edit state, Hands { hunters: 1 }, 0)
    left = 750 - state.nautilus.depth / meter
    warning = "!! WARNING: chamber 1 bears only 750 m. That's {left} m below us."
    if state.log_from(first).has(warning) { warned.push(left) }
  }

  expect warned == [60, 48, 40, 28, 20, 8, 0]
}

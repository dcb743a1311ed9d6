// What balance and level do in a second, and the rules that follow from it.
part of shell

// How far the shell is past the goal: its weight, or its leverage fore and aft. The goal is 0.
spec fn Shell.excess(self, goal: Goal) -> Int {
  body = @chambers.sum(chamber => chamber.shape.volume()) * body_percent / 100
  match goal {
    :balance => body + @chambers.sum(chamber => chamber.weight())
    :level => body * @newest().radius * body_forward + @turning(@chambers.size, 0)
  }
}

// What a unit of liquid in this chamber adds to the excess.
spec fn Shell.effect(self, index: Int, goal: Goal) -> Int {
  chamber = @chambers.get(index) else return 0
  hour = (7 + @chambers.size - index).floor_mod(12)
  if goal is :balance { 1 } else { chamber.shape.radius * forward_at(hour) }
}

spec fn Shell.is_near_limit(self, depth: Int) -> Bool {
  any chamber in @chambers { chamber.shape.bears() - depth <= 60 * meter }
}

// Where an order stops if it finds this excess.
spec fn Shell.stop(self, index: Int, goal: Goal, excess: Int, depth: Int) -> Int {
  chamber = @chambers.get(index) else return 0
  effect = @effect(index, goal)
  change = if effect == 0 { 0 } else { -excess / effect }
  if change > 0 and goal is :level and @is_near_limit(depth) { return chamber.liquid }
  min(max(chamber.liquid + change, 0), chamber.shape.volume())
}

// What the oldest `count` chambers have added to the excess by this chamber's turn. Those with no
// goal have moved by then, and so have older ones.
spec fn added_by_turn(before: Shell, after: Shell, turn: Int, goal: Goal, count: Int) -> Int {
  was = before.chambers.get(count - 1) else return 0
  now = after.chambers.get(count - 1) else return 0
  moved = if was.pump.goal is none or count - 1 < turn { now.liquid - was.liquid } else { 0 }
  added_by_turn(before, after, turn, goal, count - 1) + moved * before.effect(count - 1, goal)
}

spec fn excess_at_turn(before: Shell, after: Shell, turn: Int, goal: Goal) -> Int {
  before.excess(goal) + added_by_turn(before, after, turn, goal, before.chambers.size)
}

// If this chamber had a goal, it has moved toward the stop that it found at its turn.
spec fn has_had_turn(before: Shell, after: Shell, index: Int, depth: Depth) -> Bool {
  was = before.chambers.get(index) else return false
  now = after.chambers.get(index) else return false
  goal = was.pump.goal else return true
  stop = before.stop(index, goal, excess_at_turn(before, after, index, goal), depth)
  has_moved(was, now, stop, before.out_rate(depth), before.in_rate())
}

spec fn has_same_shapes(before: Shell, after: Shell) -> Bool {
  after.chambers.size == before.chambers.size
    and every index, was in before.chambers { after.chambers[index].shape == was.shape }
}

spec fn has_had_turns(before: Shell, after: Shell, depth: Depth) -> Bool {
  has_same_shapes(before, after)
    and every index in 0..before.chambers.size { has_had_turn(before, after, index, depth) }
}

// ## The rules

// This is the weight that moves the shell. `Shell.leverage` claims the same for `level`.
pub proof fn balance_is_about_weight(shell: Shell) {
  claim shell.weight() == shell.excess(:balance)
}

pub proof fn no_turn_goes_past_its_goal(
  before: Shell,
  after: Shell,
  index: Int,
  goal: Goal,
  depth: Depth,
) {
  require has_had_turns(before, after, depth)
  require 0 <= index < before.chambers.size and before.chambers[index].pump.goal == goal

  spec now = after.chambers[index]
  spec moved = now.liquid - before.chambers[index].liquid
  spec effect = before.effect(index, goal)
  spec found = excess_at_turn(before, after, index, goal)
  spec left = found + moved * effect
  spec is_barred = goal is :level and before.is_near_limit(depth)

  // The shell is left between where the order found it and its goal.
  claim min(found, 0) <= left <= max(found, 0)
  claim if is_barred { moved <= 0 }

  // The order ends just when one more unit of liquid would go past the goal, or can't be moved.
  claim (now.pump.shares == 0)
    == (effect == 0
      or left.abs() < effect.abs()
      or if (left > 0) == (effect > 0) {
        now.liquid == 0
      } else {
        now.liquid == now.shape.volume() or is_barred
      })

  if effect != 0 { part_way(found, effect, moved) }
}

// This chamber holds this much, and the shell is otherwise as it was, apart from its pumps.
spec fn has_only_changed(before: Shell, after: Shell, index: Int, liquid: Int) -> Bool {
  has_same_shapes(before, after) and every other, was in before.chambers {
    after.chambers[other].liquid == if other == index { liquid } else { was.liquid }
  }
}

// While an order runs alone, on the same side of the 60 m mark as when it was forecast, each second
// brings it nearer to the same stop, and it ends just when it's there.
pub proof fn lone_order_keeps_to_forecast(
  before: Shell,
  after: Shell,
  index: Int,
  goal: Goal,
  depth: Depth,
  forecast_at: Depth,
) {
  require has_pumped(before, after, depth) and has_had_turns(before, after, depth)
  require 0 <= index < before.chambers.size and before.chambers[index].pump.goal == goal
  require every other, was in before.chambers { other == index or was.pump.shares == 0 }
  require before.out_rate(depth) returns _ and before.in_rate() returns _
  require before.is_near_limit(depth) == before.is_near_limit(forecast_at)

  spec stop = before.stop(index, goal, before.excess(goal), forecast_at)
  spec now = after.chambers[index]

  claim has_only_changed(before, after, index, now.liquid)
  claim after.stop(index, goal, after.excess(goal), forecast_at) == stop
  claim (now.pump.shares == 0) == (now.liquid == stop)
  claim now.liquid == stop
    or (now.pump == before.chambers[index].pump
      and (now.liquid - stop).abs() < (before.chambers[index].liquid - stop).abs())

  prove after.is_near_limit(forecast_at) == before.is_near_limit(forecast_at)
  only_one_adds(before, after, index, goal, before.chambers.size)
  excess_is_current(before, after, index + 1, goal)
  spec moved = now.liquid - before.chambers[index].liquid
  spec effect = before.effect(index, goal)
  prove after.effect(index, goal) == effect
  prove has_moved(before.chambers[index], now, stop, before.out_rate(depth), before.in_rate())
  if effect != 0 { part_way(before.excess(goal), effect, moved) }
}

// ## Lemmas

// What's left of the excess after some of the change that it calls for.
proof fn part_way(excess: Int, effect: Int, moved: Int) {
  require effect != 0

  spec change = -excess / effect
  spec left = excess + moved * effect

  require min(change, 0) <= moved <= max(change, 0)

  claim min(excess, 0) <= left <= max(excess, 0)
  claim -left / effect == change - moved
  claim (left.abs() < effect.abs()) == (moved == change)
  claim moved == change or (change < moved) == ((left > 0) == (effect > 0))
}

// Nothing has moved that comes at or after this turn.
spec fn is_at_turn(before: Shell, after: Shell, turn: Int) -> Bool {
  has_same_shapes(before, after) and every index, was in before.chambers {
    if index >= turn and was.pump.goal is not none { after.chambers[index].liquid == was.liquid }
  }
}

proof fn sums_at_turn(before: Shell, after: Shell, turn: Int, count: Int) {
  require is_at_turn(before, after, turn) and 0 <= count <= before.chambers.size
  claim after.turning(count, 0)
    == before.turning(count, 0) + added_by_turn(before, after, turn, :level, count)
  claim after.chambers[..count].sum(chamber => chamber.weight())
    == before.chambers[..count].sum(chamber => chamber.weight())
      + added_by_turn(before, after, turn, :balance, count)

  if count > 0 { sums_at_turn(before, after, turn, count - 1) }
}

// `excess_at_turn` is the excess that the shell really has then.
proof fn excess_is_current(before: Shell, after: Shell, turn: Int, goal: Goal) {
  require is_at_turn(before, after, turn)
  claim after.excess(goal) == excess_at_turn(before, after, turn, goal)

  sums_at_turn(before, after, turn, before.chambers.size)
}

// A chamber's move doesn't change what was found at its own turn, or at an earlier one.
proof fn turn_ignores_later(
  before: Shell,
  first: Shell,
  second: Shell,
  moved: Int,
  turn: Int,
  goal: Goal,
  count: Int,
) {
  require has_same_shapes(before, first) and has_same_shapes(before, second)
  require every index, was in before.chambers {
    (index == moved and was.pump.goal is not none)
      or first.chambers[index] == second.chambers[index]
  }

  require turn <= moved
  claim added_by_turn(before, first, turn, goal, count)
    == added_by_turn(before, second, turn, goal, count)

  if count > 0 {
    turn_ignores_later(before, first, second, moved, turn, goal, count - 1)
  }
}

proof fn turn_is_taken(
  before: Shell,
  at_turn: Shell,
  after: Shell,
  turn: Int,
  goal: Goal,
  depth: Depth,
) {
  require 0 <= turn < before.chambers.size and is_at_turn(before, at_turn, turn)
  require has_same_shapes(before, after) and before.chambers[turn].pump.goal == goal
  require every index, chamber in at_turn.chambers {
    index == turn or after.chambers[index] == chamber
  }

  require has_moved(
    before.chambers[turn],
    after.chambers[turn],
    at_turn.stop(turn, goal, at_turn.excess(goal), depth),
    before.out_rate(depth),
    before.in_rate(),
  )
  require every done in 0..turn { has_had_turn(before, at_turn, done, depth) }
  claim every done in 0..=turn { has_had_turn(before, after, done, depth) }

  excess_is_current(before, at_turn, turn, goal)
  prove at_turn.is_near_limit(depth) == before.is_near_limit(depth)
  prove every done in 0..=turn { has_had_turn(before, after, done, depth) } by {
    turn_ignores_later(before, at_turn, after, turn, done, :balance, before.chambers.size)
    turn_ignores_later(before, at_turn, after, turn, done, :level, before.chambers.size)
  }
}

proof fn only_one_adds(before: Shell, after: Shell, index: Int, goal: Goal, count: Int) {
  require 0 <= index < before.chambers.size and before.chambers[index].pump.goal is not none
  require has_only_changed(before, after, index, after.chambers[index].liquid)
  require 0 <= count <= before.chambers.size

  spec moved = after.chambers[index].liquid - before.chambers[index].liquid
  claim added_by_turn(before, after, index, goal, count) == 0
  claim added_by_turn(before, after, index + 1, goal, count)
    == if index < count { moved * before.effect(index, goal) } else { 0 }

  if count > 0 { only_one_adds(before, after, index, goal, count - 1) }
}

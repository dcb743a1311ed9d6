// The spiral of sealed chambers, and how it floats.
//
// Positions are hours on a clock, with the animal facing 3 o'clock. The newest chamber is always at
// 8 o'clock, just behind the body, so each new one moves all the others on by an hour.
part goal_proofs

import server/store
import ./building { adult_radius }
import ./chamber { Chamber, Goal, Liquid, meter, Pump, Radius, Shape, Shares, total_shares }
import ./motion { Depth }
import ./name { Name }
import ./refusal { Refusal }

pub const newest_hour = 8
const hatchling_radii: [Radius; 7] = [666, 713, 763, 816, 873, 934, 1_000]

// A hatchling's walls are this many thousandths of their chamber's radius, so each bears 750 m.
const hatchling_gauge = 75

// This much liquid in its newest chamber lets a hatchling hang still in the water.
const hatchling_ballast = 30_900

// The body grows with the shell, and its weight in water is this percentage of the shell's volume.
const body_percent = 47

// Where the body's weight hangs, in thousandths of the newest chamber's radius.
const body_forward = -500
const body_up = -800

// The chambers go from oldest to newest, and players number them from 1.
pub type Shell { pub readonly chambers: List<Chamber> } where chambers.size >= 1
  // The crew never has more pumping effort than the nautilus has.
  claim @chambers.sum(chamber => chamber.pump.shares) <= total_shares
  claim every method { keeps_sealed(old self, self) }
  // Only pumping changes what a chamber holds.
  claim every method except [run_pumps] { keeps_liquid(old self, self) }

// Every chamber that was sealed is still there, with the same size, wall and builders.
pub spec fn keeps_sealed(before: Shell, after: Shell) -> Bool {
  before.chambers.size <= after.chambers.size and every index, chamber in before.chambers {
    after.chambers[index].shape == chamber.shape
      and after.chambers[index].builders == chamber.builders
  }
}

// Every chamber that was sealed holds what it did.
pub spec fn keeps_liquid(before: Shell, after: Shell) -> Bool {
  before.chambers.size <= after.chambers.size
    and every index, chamber in before.chambers { after.chambers[index].liquid == chamber.liquid }
}

pub Shell is store.Row

pub fn hatchling() -> Shell {
  var chambers = List<Chamber>()
  for radius in hatchling_radii {
    shape = Shape { radius, wall: (radius * hatchling_gauge).ceil_div(100) }
    chambers.push(Chamber { shape, liquid: 0 })
  }

  chambers[chambers.size - 1].liquid = hatchling_ballast
  Shell { chambers }
}

pub fn Shell.newest(self) -> Shape { @chambers[@chambers.size - 1].shape }

pub fn Shell.is_full_size(self) -> Bool { @newest().radius >= adult_radius }

pub fn Shell.volume(self) -> Int { @chambers.sum(chamber => chamber.shape.volume()) }

// A chamber is sealed full of liquid.
pub fn Shell.seal(edit self, shape: Shape, builders: List<Name>) {
  claim @chambers == old @chambers + [Chamber { shape, liquid: shape.volume(), builders }]

  // No chamber is free: each one makes the animal heavier.
  claim @weight() > old @weight()

  @chambers.push(Chamber { shape, liquid: shape.volume(), builders })
}

// ## Weight

fn Shell.body_weight(self) -> Int { @volume() * body_percent / 100 }

// What the whole animal weighs in water. It sinks if this is positive, and rises if it's negative.
pub fn Shell.weight(self) -> Int {
  // Every chamber counts: its shell and its liquid, less the water that it displaces.
  claim result
    == @body_weight()
      + @chambers.sum(chamber => chamber.shape.shell_weight())
      + @chambers.sum(chamber => chamber.liquid)
      - @volume()

  @body_weight() + @chambers.sum(chamber => chamber.weight())
}

// ## Balance

pub fn Shell.hour_of(self, index: Int) -> Int {
  (newest_hour + (@chambers.size - 1 - index) - 1).floor_mod(12) + 1
}

// How far forward of the middle an hour lies, in thousandths of the radius.
table forward_at(hour: Int) -> Int {
  1 or 5  => 500
  2 or 4  => 866
  3       => 1_000
  7 or 11 => -500
  8 or 10 => -866
  9       => -1_000
  else    => 0
}

// What a unit of weight in this chamber adds to the leverage, fore and aft.
fn Shell.arm(self, index: Int) -> Int {
  @chambers[index].shape.radius * forward_at(@hour_of(index))
}

fn up_at(hour: Int) -> Int { forward_at((hour + 3) % 12) }

// The sum of each weight times its position.
data Leverage { forward: Int, up: Int }

// What the oldest `count` chambers add to it, along the line that's some hours before 3 o'clock.
spec fn Shell.turning(self, count: Int, hours: Int) -> Int {
  chamber = @chambers.get(count - 1) else return 0
  hour = (8 + @chambers.size - count + hours).floor_mod(12)
  @turning(count - 1, hours) + chamber.weight() * chamber.shape.radius * forward_at(hour)
}

fn Shell.leverage(self) -> Leverage {
  claim result.forward
    == @body_weight() * @newest().radius * body_forward + @turning(@chambers.size, 0)
  claim result.up == @body_weight() * @newest().radius * body_up + @turning(@chambers.size, 3)
  claim result.forward == @excess(:level)

  body = @body_weight() * @newest().radius
  var forward = body * body_forward, up = body * body_up
  for index, chamber in @chambers {
    invariant forward == body * body_forward + @turning(index, 0)
    invariant up == body * body_up + @turning(index, 3)

    forward += chamber.weight() * chamber.shape.radius * forward_at(@hour_of(index))
    up += chamber.weight() * chamber.shape.radius * up_at(@hour_of(index))
  }

  Leverage { forward, up }
}

// The shell turns about its middle until its weight hangs straight down. Returns by how many
// degrees that lifts the nose, which is negative if the nose drops.
pub fn Shell.tilt(self) -> Int {
  leverage = @leverage()
  F64(-leverage.forward).atan2(F64(-leverage.up)).to_degrees().round().to_int(-180, 180)
    else panic("an angle is at most half a turn")
}

// ## Pumping

// The sea pushes back, so at this depth a chamber empties half as fast as at the surface.
const half_speed_depth = 600 * meter

pub type Percent = Int where 0 <= it <= 100
pub type Flow = outward | inward

// An order to pump a chamber until it's `percent` full. If it names no shares, it takes all
// that are free, and with 0 it stops the pump.
pub data PumpOrder { index: Size, flow: Flow, shares: Shares?, percent: Percent }

pub fn Shell.shares_in_use(self) -> Int { @chambers.sum(chamber => chamber.pump.shares) }

// Returns the shares that the chamber now has.
pub fn Shell.assign_pump(edit self, order: PumpOrder) -> Shares fails Refusal {
  chamber = @chambers.get(order.index) else fail Refusal.no_such_chamber
  target = chamber.shape.volume() * order.percent / 100
  if order.shares != 0 {
    if order.flow is :outward and target >= chamber.liquid { fail Refusal.dry_enough }
    if order.flow is :inward and target <= chamber.liquid { fail Refusal.wet_enough }
  }

  shares = @shares_for(chamber, order.shares)
  @chambers[order.index] = Chamber { ..chamber, pump: Pump { shares, target } }
  shares
}

// The shares that a new order gets. Those of the order that it replaces are free for it.
fn Shell.shares_for(self, chamber: Chamber, asked: Shares?) -> Shares fails Refusal {
  if asked == 0 { return 0 }
  free = total_shares - @shares_in_use() + chamber.pump.shares
  shares = asked else free
  if shares == 0 or shares > free { fail Refusal.pumps_busy }
  shares
}

// How much liquid one share can let in each second. A larger animal has a larger pump.
pub fn Shell.in_rate(self) -> Size { (@volume() + 1_500_000) / 1_000 }

// How much liquid one share can pump out each second.
pub fn Shell.out_rate(self, depth: Depth) -> Size {
  // At the surface it's half as fast as flooding, and at 600 m it's half of that. It never stops.
  claim if depth == 0 { result == @in_rate() / 2 }
  claim if depth == 600 * meter { result == @in_rate() / 4 }
  claim 0 < result <= @in_rate() / 2

  @in_rate() / 2 * half_speed_depth / (half_speed_depth + depth)
}

pub proof fn deeper_never_empties_faster(shell: Shell, shallow: Depth, deep: Depth) {
  require shallow <= deep
  claim shell.out_rate(deep) <= shell.out_rate(shallow)
}

// The chamber's liquid has gone toward the target by all that its shares can move at these rates,
// or else it has stopped at the target, and the shares are free.
spec fn has_moved(was: Chamber, now: Chamber, target: Int, out_rate: Int, in_rate: Int) -> Bool {
  now.liquid
      == if target < was.liquid {
        max(was.liquid - was.pump.shares * out_rate, target)
      } else {
        min(was.liquid + was.pump.shares * in_rate, target)
      }
    and if now.liquid == target { now.pump.shares == 0 } else { now.pump == was.pump }
}

// The chamber's liquid has moved no faster than its shares allow, and it has no new shares.
spec fn has_kept_pace(was: Chamber, now: Chamber, out_rate: Int, in_rate: Int) -> Bool {
  -was.pump.shares * out_rate <= now.liquid - was.liquid <= was.pump.shares * in_rate
    and (now.pump == was.pump or now.pump.shares == 0)
}

// Each chamber has been pumped for a second at this depth: toward its target, or if it has a goal,
// no faster than that.
pub spec fn has_pumped(before: Shell, after: Shell, depth: Depth) -> Bool {
  opaque
  before.chambers.size <= after.chambers.size and every index, was in before.chambers {
    spec now = after.chambers[index]
    if was.pump.goal is none {
      has_moved(was, now, was.pump.target, before.out_rate(depth), before.in_rate())
    } else {
      has_kept_pace(was, now, before.out_rate(depth), before.in_rate())
    }
  }
}

// All the liquid that has entered or left the chambers that were sealed before.
pub spec fn liquid_moved(before: Shell, after: Shell) -> Int {
  range_list(0, min(before.chambers.size, after.chambers.size))
    .sum(index => (after.chambers[index].liquid - before.chambers[index].liquid).abs())
}

// However the shares are spread, a second's pumping moves no more than six of them can let in.
pub proof fn pumping_is_limited(before: Shell, after: Shell, depth: Depth) {
  require has_pumped(before, after, depth)
  claim liquid_moved(before, after) <= 6 * before.in_rate()

  spec rate = before.in_rate()
  spec indexes = range_list(0, before.chambers.size)
  prove every index in 0..before.chambers.size {
    (after.chambers[index].liquid - before.chambers[index].liquid).abs()
      <= before.chambers[index].pump.shares * rate
  }

  prove liquid_moved(before, after)
    <= indexes.sum(index => before.chambers[index].pump.shares * rate)
}

// An order that has ended, and freed its shares.
pub data Finished { index: Int, goal: Goal? = none }

// Pumps for one second. Orders with a goal go last, so that they can allow for the others.
pub fn Shell.run_pumps(edit self, depth: Depth) -> List<Finished> {
  claim has_pumped(old self, self, depth)
  claim has_had_turns(old self, self, depth)
  claim result.size <= 6

  out_rate = @out_rate(depth)
  in_rate = @in_rate()
  var finished = List<Finished>()
  for index in 0..@chambers.size {
    invariant finished.size + @shares_in_use() <= 6

    pump = @chambers[index].pump
    if pump.goal is not none { continue }
    @chambers[index] = @chambers[index].pumped(pump.target, out_rate, in_rate)
    if pump.shares > 0 and @chambers[index].pump.shares == 0 { finished.push(Finished { index }) }
  }

  for index in 0..@chambers.size {
    invariant finished.size + @shares_in_use() <= 6
    invariant has_same_shapes(old self, self)
    invariant every later, was in old @chambers {
      if later >= index and was.pump.goal is not none { @chambers[later] == was }
    }

    invariant every done in 0..index { has_had_turn(old self, self, done, depth) }

    goal = @chambers[index].pump.goal else continue
    spec at_turn = self
    target = @target_for(index, goal, depth)
    @chambers[index] = @chambers[index].pumped(target, out_rate, in_rate)
    proof turn_is_taken(old self, at_turn, self, index, goal, depth)
    if @chambers[index].pump.shares == 0 { finished.push(Finished { index, goal }) }
  }

  finished
}

// ## Goals

// An order to pump a chamber whichever way brings the shell to a goal. Its shares are as in a
// PumpOrder.
pub data GoalOrder { index: Size, goal: Goal, shares: Shares? }

// Returns the shares that the chamber now has.
pub fn Shell.assign_goal(edit self, order: GoalOrder, depth: Depth) -> Shares fails Refusal {
  claim if fails { self == old self }
  claim if succeeds and result > 0 {
    spec now = @chambers[order.index]
    now.pump.goal == order.goal
      and now.pump.shares == result
      and (old self).stop(order.index, order.goal, old @excess(order.goal), depth) != now.liquid
  }

  chamber = @chambers.get(order.index) else fail Refusal.no_such_chamber
  if order.shares != 0 and @target_for(order.index, order.goal, depth) == chamber.liquid {
    fail @why_nothing_moves(order.index, order.goal)
  }

  shares = @shares_for(chamber, order.shares)
  pump = if shares == 0 { Pump {} } else { Pump { shares, goal: order.goal } }
  @chambers[order.index] = Chamber { ..chamber, pump }
  shares
}

// How much more liquid in this chamber would bring the shell nearest to the goal, without going
// past it. It's negative if there's too much.
fn Shell.shortfall(self, index: Int, goal: Goal) -> Int {
  match goal {
    :balance => -@weight()
    :level => if @arm(index) == 0 { 0 } else { -@leverage().forward / @arm(index) }
  }
}

// What the chamber would hold once it had done all that it can for the goal, as the shell is now.
fn Shell.target_for(self, index: Int, goal: Goal, depth: Depth) -> Liquid {
  claim result == @stop(index, goal, @excess(goal), depth)

  chamber = @chambers[index]
  may_flood = goal is :balance or @limit() - depth > danger_zone
  most = if may_flood { chamber.shape.volume() } else { chamber.liquid }
  (chamber.liquid + @shortfall(index, goal)).clamp(0, most)
}

// Why a chamber's target is just what it already holds.
fn Shell.why_nothing_moves(self, index: Int, goal: Goal) -> Refusal {
  if goal is :level and @arm(index) == 0 { return :cannot_level }
  chamber = @chambers[index]
  match @shortfall(index, goal).sign() {
    0 => if goal is :balance { :already_balanced } else { :already_level }
    1 => if chamber.liquid == chamber.shape.volume() { :no_room_left } else { :too_deep_to_level }
    else => :no_liquid_left
  }
}

// The shell as an order would leave it, and how long that would take with all the shares.
pub data Forecast { shell: Shell, seconds: Int }

// Supposes that nothing else changes. Returns none if the order would move nothing.
pub fn Shell.forecast(self, index: Int, goal: Goal, depth: Depth) -> Forecast? {
  spec stop = @stop(index, goal, @excess(goal), depth)
  claim (result is none) == (stop == @chambers[index].liquid)
  claim if result is some(forecast) { has_only_changed(self, forecast.shell, index, stop) }

  target = @target_for(index, goal, depth)
  change = target - @chambers[index].liquid
  if change == 0 { return none }

  var chambers = @chambers
  chambers[index].liquid = target
  rate = if change < 0 { @out_rate(depth) } else { @in_rate() }
  Forecast { shell: Shell { chambers }, seconds: change.abs().ceil_div(total_shares * rate) }
}

// ## Strength

// A nautilus is in danger within this distance of its limit.
pub const danger_zone = 60 * meter

// The index of the chamber that bears the least depth.
pub fn Shell.weakest(self) -> Int {
  @chambers.find_min_by(chamber => chamber.shape.bears()) else panic("a shell has a chamber")
}

// The depth that the weakest chamber can bear.
pub fn Shell.limit(self) -> Int {
  claim every chamber in @chambers { result <= chamber.shape.bears() }
  claim any chamber in @chambers { result == chamber.shape.bears() }

  @chambers[@weakest()].shape.bears()
}

// The shares of pumping effort, and what they move in a second.
part of shell

// The sea pushes back, so at this depth a chamber empties half as fast as at the surface.
const half_speed_depth = 600 * meter

pub type Percent = Int where 0 <= it <= 100
pub type Flow = outward | inward

// An order to pump a chamber until it's `percent` full. If it names no shares, it takes all
// that are free, and with 0 it stops the pump.
pub data PumpOrder { index: Size, flow: Flow, shares: Shares?, percent: Percent }

pub fn Shell.shares_in_use(self) -> Int { @chambers.sum(chamber => chamber.pump.shares) }

// Returns the shares that the chamber now has.
pub fn Shell.assign_pump(edit self, order: PumpOrder) -> Shares fails Refusal {
  chamber = @chambers.get(order.index) else fail Refusal.no_such_chamber
  target = chamber.shape.volume() * order.percent / 100
  if order.shares != 0 {
    if order.flow is :outward and target >= chamber.liquid { fail Refusal.dry_enough }
    if order.flow is :inward and target <= chamber.liquid { fail Refusal.wet_enough }
  }

  shares = @shares_for(chamber, order.shares)
  @chambers[order.index] = Chamber { ..chamber, pump: Pump { shares, target } }
  shares
}

// The shares that a new order gets. Those of the order that it replaces are free for it.
fn Shell.shares_for(self, chamber: Chamber, asked: Shares?) -> Shares fails Refusal {
  if asked == 0 { return 0 }
  free = total_shares - @shares_in_use() + chamber.pump.shares
  shares = asked else free
  if shares == 0 or shares > free { fail Refusal.pumps_busy }
  shares
}

// How much liquid one share can let in each second. A larger animal has a larger pump.
pub fn Shell.in_rate(self) -> Size { (@volume() + 1_500_000) / 1_000 }

// How much liquid one share can pump out each second.
pub fn Shell.out_rate(self, depth: Depth) -> Size {
  // At the surface it's half as fast as flooding, and at 600 m it's half of that. It never stops.
  claim if depth == 0 { result == @in_rate() / 2 }
  claim if depth == 600 * meter { result == @in_rate() / 4 }
  claim 0 < result <= @in_rate() / 2

  @in_rate() / 2 * half_speed_depth / (half_speed_depth + depth)
}

pub proof fn deeper_never_empties_faster(shell: Shell, shallow: Depth, deep: Depth) {
  require shallow <= deep
  claim shell.out_rate(deep) <= shell.out_rate(shallow)
}

// The chamber's liquid has gone toward the target by all that its shares can move at these rates,
// or else it has stopped at the target, and the shares are free.
spec fn has_moved(was: Chamber, now: Chamber, target: Int, out_rate: Int, in_rate: Int) -> Bool {
  now.liquid
      == if target < was.liquid {
        max(was.liquid - was.pump.shares * out_rate, target)
      } else {
        min(was.liquid + was.pump.shares * in_rate, target)
      }
    and if now.liquid == target { now.pump.shares == 0 } else { now.pump == was.pump }
}

// The chamber's liquid has moved no faster than its shares allow, and it has no new shares.
spec fn has_kept_pace(was: Chamber, now: Chamber, out_rate: Int, in_rate: Int) -> Bool {
  -was.pump.shares * out_rate <= now.liquid - was.liquid <= was.pump.shares * in_rate
    and (now.pump == was.pump or now.pump.shares == 0)
}

// Each chamber has been pumped for a second at this depth: toward its target, or if it has a goal,
// no faster than that.
pub spec fn has_pumped(before: Shell, after: Shell, depth: Depth) -> Bool {
  opaque
  before.chambers.size <= after.chambers.size and every index, was in before.chambers {
    spec now = after.chambers[index]
    if was.pump.goal is none {
      has_moved(was, now, was.pump.target, before.out_rate(depth), before.in_rate())
    } else {
      has_kept_pace(was, now, before.out_rate(depth), before.in_rate())
    }
  }
}

// All the liquid that has entered or left the chambers that were sealed before.
pub spec fn liquid_moved(before: Shell, after: Shell) -> Int {
  range_list(0, min(before.chambers.size, after.chambers.size))
    .sum(index => (after.chambers[index].liquid - before.chambers[index].liquid).abs())
}

// However the shares are spread, a second's pumping moves no more than six of them can let in.
pub proof fn pumping_is_limited(before: Shell, after: Shell, depth: Depth) {
  require has_pumped(before, after, depth)
  claim liquid_moved(before, after) <= 6 * before.in_rate()

  spec rate = before.in_rate()
  spec indexes = range_list(0, before.chambers.size)
  prove every index in 0..before.chambers.size {
    (after.chambers[index].liquid - before.chambers[index].liquid).abs()
      <= before.chambers[index].pump.shares * rate
  }

  prove liquid_moved(before, after)
    <= indexes.sum(index => before.chambers[index].pump.shares * rate)
}

// An order that has ended, and freed its shares.
pub data Finished { index: Int, goal: Goal? = none }

// Pumps for one second. Orders with a goal go last, so that they can allow for the others.
pub fn Shell.run_pumps(edit self, depth: Depth) -> List<Finished> {
  claim has_pumped(old self, self, depth)
  claim has_had_turns(old self, self, depth)
  claim result.size <= 6

  out_rate = @out_rate(depth)
  in_rate = @in_rate()
  var finished = List<Finished>()
  for index in 0..@chambers.size {
    invariant finished.size + @shares_in_use() <= 6

    pump = @chambers[index].pump
    if pump.goal is not none { continue }
    @chambers[index] = @chambers[index].pumped(pump.target, out_rate, in_rate)
    if pump.shares > 0 and @chambers[index].pump.shares == 0 { finished.push(Finished { index }) }
  }

  for index in 0..@chambers.size {
    invariant finished.size + @shares_in_use() <= 6
    invariant has_same_shapes(old self, self)
    invariant every later, was in old @chambers {
      if later >= index and was.pump.goal is not none { @chambers[later] == was }
    }

    invariant every done in 0..index { has_had_turn(old self, self, done, depth) }

    goal = @chambers[index].pump.goal else continue
    spec at_turn = self
    target = @target_for(index, goal, depth)
    @chambers[index] = @chambers[index].pumped(target, out_rate, in_rate)
    proof turn_is_taken(old self, at_turn, self, index, goal, depth)
    if @chambers[index].pump.shares == 0 { finished.push(Finished { index, goal }) }
  }

  finished
}

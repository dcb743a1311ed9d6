// The orders balance and level, which leave the nautilus to find the amount. goal_proofs.stet has
// their rules.
part of shell

// An order to pump a chamber whichever way brings the shell to a goal. Its shares are as in a
// PumpOrder.
pub data GoalOrder { index: Size, goal: Goal, shares: Shares? }

// Returns the shares that the chamber now has.
pub fn Shell.assign_goal(edit self, order: GoalOrder, depth: Depth) -> Shares fails Refusal {
  claim if fails { self == old self }
  claim if succeeds and result > 0 {
    spec now = @chambers[order.index]
    now.pump.goal == order.goal
      and now.pump.shares == result
      and (old self).stop(order.index, order.goal, old @excess(order.goal), depth) != now.liquid
  }

  chamber = @chambers.get(order.index) else fail Refusal.no_such_chamber
  if order.shares != 0 and @target_for(order.index, order.goal, depth) == chamber.liquid {
    fail @why_nothing_moves(order.index, order.goal)
  }

  shares = @shares_for(chamber, order.shares)
  pump = if shares == 0 { Pump {} } else { Pump { shares, goal: order.goal } }
  @chambers[order.index] = Chamber { ..chamber, pump }
  shares
}

// How much more liquid in this chamber would bring the shell nearest to the goal, without going
// past it. It's negative if there's too much.
fn Shell.shortfall(self, index: Int, goal: Goal) -> Int {
  match goal {
    :balance => -@weight()
    :level => if @arm(index) == 0 { 0 } else { -@leverage().forward / @arm(index) }
  }
}

// What the chamber would hold once it had done all that it can for the goal, as the shell is now.
fn Shell.target_for(self, index: Int, goal: Goal, depth: Depth) -> Liquid {
  claim result == @stop(index, goal, @excess(goal), depth)

  chamber = @chambers[index]
  may_flood = goal is :balance or @limit() - depth > danger_zone
  most = if may_flood { chamber.shape.volume() } else { chamber.liquid }
  (chamber.liquid + @shortfall(index, goal)).clamp(0, most)
}

// Why a chamber's target is just what it already holds.
fn Shell.why_nothing_moves(self, index: Int, goal: Goal) -> Refusal {
  if goal is :level and @arm(index) == 0 { return :cannot_level }
  chamber = @chambers[index]
  match @shortfall(index, goal).sign() {
    0 => if goal is :balance { :already_balanced } else { :already_level }
    1 => if chamber.liquid == chamber.shape.volume() { :no_room_left } else { :too_deep_to_level }
    else => :no_liquid_left
  }
}

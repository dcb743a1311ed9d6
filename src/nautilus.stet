// One animal's life: the orders that its crew can give, and what happens in each second.
import server/store
import ./chamber { meter, Shares }
import ./crew { Hands }
import ./hunting { Food, max_food }
import ./motion { Course, Depth }
import ./refusal { Refusal }
import ./shell { PumpOrder, Shell }

// The crew is warned within this distance of the limit, and again after each step nearer.
pub const danger_zone = 60 * meter
const warning_step = 10 * meter

pub type Fate = alive | crushed

// What a second may bring that the crew has to be told.
pub type Event = warning | out_of_danger | imploded | pump_finished(index: Int)

pub type Nautilus {
  pub readonly generation: Int,
  pub readonly shell: Shell,
  pub readonly age: Int = 0,  // In seconds.
  pub readonly depth: Depth = 50 * meter,
  pub readonly food: Food = 200,
  pub readonly course: Course = :drift,
  pub readonly fate: Fate = :alive,
}

pub Nautilus is store.Row

pub fn hatch(generation: Int) -> Nautilus { Nautilus { generation, shell: shell.hatchling() } }

// ## Readings

// How much deeper the nautilus can go before its weakest chamber gives way.
pub fn Nautilus.headroom(self) -> Int { @shell.limit() - @depth }

pub fn Nautilus.is_in_danger(self) -> Bool { @fate is :alive and @headroom() <= danger_zone }

// How fast it would sink without its jet.
pub fn Nautilus.drift(self) -> Int { motion.drift(@shell.weight(), @shell.volume()) }

pub fn Nautilus.thrust(self) -> Int {
  motion.thrust(@course, @depth, @drift(), motion.power(@shell.tilt(), @food))
}

// The depth that it will be at in a second.
pub fn Nautilus.next_depth(self) -> Depth { motion.moved(@depth, @drift(), @thrust()) }

// ## Orders

pub fn Nautilus.check_alive(self) {
  if @fate is not :alive { fail Refusal.life_is_over }
}

pub fn Nautilus.steer(edit self, course: Course) {
  @check_alive()
  @course = course
}

pub fn Nautilus.assign_pump(edit self, order: PumpOrder) -> Shares {
  @check_alive()
  @shell.assign_pump(order)
}

// ## Time

// Lets one second pass.
pub fn Nautilus.tick(edit self, hands: Hands) -> List<Event> {
  if @fate is not :alive { return [] }
  headroom_before = @headroom()
  @age += 1
  fuel = motion.fuel_for(@thrust())
  @depth = @next_depth()
  @food -= fuel
  if @headroom() < 0 {
    @fate = :crushed
    return [:imploded]
  }

  var events = @shell.run_pumps(@depth).map(index => Event.pump_finished(index))
  if danger_news(headroom_before, @headroom()) is some(event) { events.push(event) }
  @eat(hunting.haul(@depth, hands.hunters, @shell.tilt()))
  events
}

// What doesn't fit in the stomach is lost.
fn Nautilus.eat(edit self, food: Size) { @food = min(@food + food, max_food) }

fn danger_news(headroom_before: Int, headroom: Int) -> Event? {
  if headroom > danger_zone {
    if headroom_before <= danger_zone { :out_of_danger } else { none }
  } else if headroom.ceil_div(warning_step) < headroom_before.ceil_div(warning_step) {
    :warning
  } else {
    none
  }
}

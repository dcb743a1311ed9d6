// One animal's life: the orders that its crew can give, and what happens in each second.
import server/store
import ./building { Plan, Site }
import ./chamber { meter, Shape, Shares }
import ./crew { Hands }
import ./hunting { Feast, Food, max_food }
import ./motion { Course, Depth }
import ./name { Name }
import ./refusal { Refusal }
import ./shell { danger_zone, Finished, GoalOrder, PumpOrder, Shell }

// The crew is warned on coming into the danger zone, and again after each step nearer.
const warning_step = 10 * meter

pub type Fate = alive | crushed | grown_up

// What a second may bring that the crew has to be told.
pub type Event =
  | danger_warning
  | out_of_danger
  | imploded
  | pump_finished(index: Int)
  | goal_finished(index: Int)
  | too_deep_to_seal(Shape)
  | sealed
  | course_warning
  | feasted(Feast)
  | feast_lost
  | grew_up

// The most events in one second: an order that ends for each of the six shares, and one each about
// danger, a feast, the site, the course and growing up. They're too few to push one another out of
// the log.
pub const max_events = 6 + 5

pub type Nautilus {
  pub readonly generation: Int,
  pub readonly shell: Shell,
  pub readonly age: Int = 0,  // In seconds.
  pub readonly depth: Depth = 50 * meter,
  pub readonly food: Food = 200,
  pub readonly course: Course = :drift,
  pub readonly site: Site? = none,
  pub readonly feast: Feast? = none,
  pub readonly fate: Fate = :alive,
}
  // A living nautilus is never deeper than any of its chambers can bear.
  claim @fate is not :alive or every chamber in @shell.chambers { @depth <= chamber.shape.bears() }
  claim every method {
    @generation == old @generation and shell.keeps_sealed(old @shell, @shell)
  }
  // No order moves the nautilus, ends its life or seals a chamber. Only time does.
  claim every method except [tick, build] {
    @depth == old @depth and @fate == old @fate and @shell.chambers.size == old @shell.chambers.size
  }
  // No order moves any liquid, or makes time pass.
  claim every method except [tick] { shell.keeps_liquid(old @shell, @shell) and @age == old @age }
  // A site begins with no names and with work to do. No order changes it, except to scrap it.
  claim every method except [tick, build] {
    if old @site is none and @site is some(site) { site.builders.is_empty() and site.work_left > 0 }
  }
  claim every method except [tick, build, scrap] { old @site is none or @site == old @site }

pub Nautilus is store.Row

pub fn hatch(generation: Int) -> Nautilus {
  claim is_fresh(result) and result.generation == generation

  Nautilus { generation, shell: shell.hatchling() }
}

// Nobody has steered it or worked on it yet, and it's far enough from its limit to get every
// warning.
pub spec fn is_fresh(animal: Nautilus) -> Bool {
  animal.fate is :alive
    and animal.course is :drift
    and animal.site is none
    and every chamber in animal.shell.chambers {
      chamber.builders.is_empty() and chamber.shape.bears() - animal.depth > 60 * meter
    }
}

// ## Readings

// How much deeper the nautilus can go before its weakest chamber gives way.
pub fn Nautilus.headroom(self) -> Int {
  claim every chamber in @shell.chambers { @depth + result <= chamber.shape.bears() }
  claim any chamber in @shell.chambers { @depth + result == chamber.shape.bears() }

  @shell.limit() - @depth
}

pub fn Nautilus.is_in_danger(self) -> Bool { @fate is :alive and @headroom() <= danger_zone }

pub fn Nautilus.is_course_too_deep(self) -> Bool {
  @course is :hold(target) and target > @shell.limit()
}

// How fast it would sink without its jet.
pub fn Nautilus.drift(self) -> Int { motion.drift(@shell.weight(), @shell.volume()) }

pub fn Nautilus.thrust(self) -> Int {
  // The jet gives at most 4 m/s, less what the shell's tilt takes, and only what food can pay for.
  claim result.abs() <= 4 * meter * motion.efficiency(@shell.tilt()) / 100
  claim result.abs() / meter <= @food
  claim if @course is :drift { result == 0 }

  // Within its power, it does all that it can to reach the depth that was ordered.
  claim if @course is :hold(target) {
    spec power = motion.power(@shell.tilt(), @food)
    every other in -power..=power {
      (motion.moved(@depth, @drift(), result) - target).abs()
        <= (motion.moved(@depth, @drift(), other) - target).abs()
    }
  }

  // It burns no food for nothing: any gentler push would leave it at another depth.
  claim every other in 1 - result.abs()..result.abs() {
    motion.moved(@depth, @drift(), other) != motion.moved(@depth, @drift(), result)
  }

  motion.thrust(@course, @depth, @drift(), motion.power(@shell.tilt(), @food))
}

// The depth that it will be at in a second.
pub fn Nautilus.next_depth(self) -> Depth {
  // Only its weight and its jet move it.
  claim result == motion.moved(@depth, motion.drift(@shell.weight(), @shell.volume()), @thrust())

  // No jet holds up a shell that's too heavy for it. With the jet off, a heavy one never rises and
  // a light one never sinks.
  claim if @drift() > 4 * meter { result >= @depth }
  claim if @course is :drift and @shell.weight() >= 0 { result >= @depth }
  claim if @course is :drift and @shell.weight() <= 0 { result <= @depth }

  motion.moved(@depth, @drift(), @thrust())
}

// Sealing a chamber that's weaker than the rest lifts the limit. That has to wait until the new
// limit is far enough below for the crew to get its warnings.
fn Nautilus.can_seal(self, shape: Shape) -> Bool {
  shape.bears() >= @shell.limit() or @depth < sealing_depth(shape)
}

pub fn sealing_depth(shape: Shape) -> Int { shape.bears() - danger_zone }

// ## Orders

pub fn Nautilus.check_alive(self) {
  if @fate is not :alive { fail Refusal.life_is_over }
}

pub fn Nautilus.steer(edit self, course: Course) {
  @check_alive()
  @course = course
}

pub fn Nautilus.assign_pump(edit self, order: PumpOrder) -> Shares {
  @check_alive()
  @shell.assign_pump(order)
}

pub fn Nautilus.assign_goal(edit self, order: GoalOrder) -> Shares {
  @check_alive()
  @shell.assign_goal(order, @depth)
}

// The food is paid at once. Returns the shape that the chamber will have.
pub fn Nautilus.begin_chamber(edit self, plan: Plan) -> Shape {
  @check_alive()
  if @site is not none { fail Refusal.site_taken }
  if @shell.is_full_size() { fail Refusal.full_size }
  shape = plan.shape_after(@shell.newest().radius)
  @food = Food.of(@food - building.cost(shape)) else fail Refusal.too_hungry
  @site = Site { shape, work_left: plan.labor() }
  shape
}

pub fn Nautilus.check_site(self) {
  @check_alive()
  if @site is none { fail Refusal.no_site }
}

// The food and the work that went into the site are lost.
pub fn Nautilus.scrap(edit self) {
  claim if succeeds { @site is none } else { @site == old @site }

  @check_site()
  @site = none
}

// ## Time

// A second's work has gone into the site, if there was one. It's still open, or else it's finished
// and has been sealed full, as it was planned. Either way it names just those who have worked on
// it.
pub spec fn has_built(before: Nautilus, after: Nautilus, builders: [Name]) -> Bool {
  count = before.shell.chambers.size
  site = before.site else return after.site is none and after.shell.chambers.size == count
  work_left = max(site.work_left - builders.size, 0)
  if after.site is some(open) {
    is_too_deep =
      site.shape.bears() < after.shell.limit() and site.shape.bears() - after.depth <= 60 * meter
    return after.shell.chambers.size == count
      and (work_left > 0 or is_too_deep)
      and open.work_left == work_left
      and open.shape == site.shape
      and names_workers(open.builders, site, builders)
  }

  sealed = after.shell.chambers.get(count) else return false
  after.shell.chambers.size == count + 1
    and work_left == 0
    and sealed.liquid == sealed.shape.volume()
    and sealed.shape == site.shape
    and names_workers(sealed.builders, site, builders)
}

// These are the site's names, and this second's builders if it had work for them, and no others.
pub spec fn names_workers(names: [Name], site: Site, builders: [Name]) -> Bool {
  every name: Name {
    names.has(name) == (site.builders.has(name) or (site.work_left > 0 and builders.has(name)))
  }
}

// The nautilus has survived coming to one of the marks at 60 m, 50 m and so on above its limit.
pub spec fn is_danger_warning_due(before: Nautilus, after: Nautilus) -> Bool {
  mark = after.headroom().ceil_div(10 * meter) * 10 * meter
  after.fate is not :crushed and mark <= 60 * meter and mark < before.headroom()
}

// The jet is steering past the limit, and either the course or the limit is new.
pub spec fn is_course_warning_due(before: Nautilus, after: Nautilus) -> Bool {
  after.course is :hold(target)
    and target > after.shell.limit()
    and (after.course != before.course or after.shell.limit() != before.shell.limit())
}

// Lets one second pass.
pub fn Nautilus.tick(edit self, hands: Hands) -> List<Event> {
  spec was_alive = old @fate is :alive

  // **Warnings.** Coming within 60 m of the limit brings a warning, and so does each 10 m nearer.
  // There the limit comes at most 5 m nearer in a second, even if a chamber is sealed.
  claim result.has(:danger_warning) == is_danger_warning_due(old self, self)
  claim if @headroom() <= 60 * meter { @headroom() >= old @headroom() - 5 * meter }
  claim if was_alive { (@fate is :crushed) == (@headroom() < 0) }

  // A seal that lowers the limit brings a warning if the course is past it. The course stands.
  claim result.has(:course_warning) == is_course_warning_due(old self, self)
  claim @course == old @course

  // **Winning.** It grows up as soon as it's full size and floats, and no sooner.
  claim if was_alive and @fate is not :crushed {
    (@fate is :grown_up) == (@shell.is_full_size() and @shell.weight() <= 0)
  }

  // **Floating.** A living nautilus makes one move.
  claim if was_alive {
    @age == old @age + 1 and @depth == old @next_depth()
  } else {
    self == old self and result.is_empty()
  }

  // **Pumps and builders.** The pumps run once, at the rate of the depth that it has come to. The
  // site's names are carried on, up to the chamber that it becomes.
  claim if was_alive and @fate is not :crushed {
    shell.has_pumped(old @shell, @shell, @depth) and has_built(old self, self, hands.builders)
  } else {
    @shell == old @shell and @site == old @site
  }

  claim result.size <= max_events

  if @fate is not :alive { return [] }
  headroom_before = @headroom()
  @age += 1
  fuel = motion.fuel_for(@thrust())
  @depth = @next_depth()
  @food -= fuel
  if @depth > @shell.limit() {
    @fate = :crushed
    return [:imploded]
  }

  var events = pump_news(@shell.run_pumps(@depth))
  if danger_news(headroom_before, @headroom()) is some(event) { events.push(event) }
  if @hunt(hands) is some(event) { events.push(event) }
  limit_before = @shell.limit()
  if @build(hands.builders) is some(event) { events.push(event) }
  if @shell.limit() < limit_before and @is_course_too_deep() { events.push(:course_warning) }
  if @shell.is_full_size() and @shell.weight() <= 0 {
    @fate = :grown_up
    events.push(:grew_up)
  }

  events
}

// Returns any news of a feast.
fn Nautilus.hunt(edit self, hands: Hands) -> Event? {
  // Builders hunt while they have nothing to build.
  has_work = @site is some(site) and site.work_left > 0
  hunters = if has_work { hands.hunters } else { hands.hunters + hands.builders.size }
  @eat(hunting.haul(@depth, hunters, @shell.tilt()))
  @try_for_feast(hunters)
}

fn Nautilus.build(edit self, builders: [Name]) -> Event? {
  claim @depth == old @depth and @fate == old @fate
  claim @shell.limit() <= old @shell.limit()
  claim @shell.limit() == old @shell.limit() or @headroom() > danger_zone
  claim (old @shell.chambers).is_prefix_of(@shell.chambers)
  claim has_built(old self, self, builders)

  var site = try @site
  had_work = site.work_left > 0
  if had_work { site.work(builders) }
  if site.work_left == 0 and @can_seal(site.shape) {
    @shell.seal(site.shape, site.builders)
    @site = none
    return :sealed
  }

  @site = site
  if had_work and site.work_left == 0 { :too_deep_to_seal(site.shape) } else { none }
}

// Puts a feast somewhere near, by any random number.
pub fn Nautilus.smell_feast(edit self, luck: Size) -> Feast {
  require @fate is :alive

  claim identical(self, Nautilus { ..old self, feast: result })

  // It never lures the crew past the limit: the whole of its reach can be borne.
  claim result.depth + 10 * meter <= @shell.limit()
  claim (result.depth - @depth).abs() <= 150 * meter

  depth = hunting.feast_depth(@depth, @shell.limit(), luck)
  feast = Feast { depth, until_age: @age + hunting.feast_lasts }
  @feast = feast
  feast
}

fn Nautilus.try_for_feast(edit self, hunters: Int) -> Event? {
  feast = try @feast
  if hunters > 0 and (@depth - feast.depth).abs() <= hunting.feast_reach {
    @eat(feast.food())
    @feast = none
    return :feasted(feast)
  }

  if @age < feast.until_age { return none }
  @feast = none
  :feast_lost
}

// What doesn't fit in the stomach is lost.
fn Nautilus.eat(edit self, food: Size) { @food = min(@food + food, max_food) }

fn pump_news(finished: [Finished]) -> List<Event> {
  claim not result.has(:danger_warning) and not result.has(:course_warning)

  finished.map(order => if order.goal is none {
    :pump_finished(order.index)
  } else {
    :goal_finished(order.index)
  })
}

fn danger_news(headroom_before: Int, headroom: Int) -> Event? {
  if headroom > danger_zone {
    if headroom_before <= danger_zone { :out_of_danger } else { none }
  } else if headroom.ceil_div(warning_step) < headroom_before.ceil_div(warning_step) {
    :danger_warning
  } else {
    none
  }
}

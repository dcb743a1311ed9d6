// The words of each entry in the log. The game decides when one is written.
import ./building { Plan }
import ./chamber { Shape, Shares }
import ./hunting { Feast }
import ./name { Name }
import ./nautilus { Event, Nautilus }
import ./report
import ./shell { GoalOrder, PumpOrder }
import ./units { clock, meters }

// ## The crew

pub fn boarded(player: Name) -> Text { "{player} comes aboard." }

pub fn left(player: Name) -> Text { "{player} leaves." }

pub fn said(player: Name, words: Str) -> Text { "<{player}> {words}" }

// ## Orders
// `animal` is the nautilus once the order has been carried out.

pub fn steered(player: Name, animal: Nautilus) -> Text {
  :hold(target) = animal.course else return "{player} stops the jet."
  line = "{player} steers for {meters(target)}."
  if not animal.is_course_too_deep() { return line }
  "{line}\n!! WARNING: that's {report.past_limit(animal)}."
}

pub fn set_pump(player: Name, order: PumpOrder, shares: Shares) -> Text {
  if shares == 0 { return stopped_pump(player, order.index) }
  work = if order.flow is :outward { "emptying" } else { "flooding" }
  "{player} sets {shares.with_noun("share", "shares")} to {work} chamber {order.index + 1},"
    + " until it's {order.level}% full."
}

pub fn set_goal(player: Name, order: GoalOrder, shares: Shares) -> Text {
  if shares == 0 { return stopped_pump(player, order.index) }
  "{player} sets {shares.with_noun("share", "shares")} to {order.goal.work}"
    + " with chamber {order.index + 1}."
}

fn stopped_pump(player: Name, index: Size) -> Text {
  "{player} stops the pump in chamber {index + 1}."
}

pub fn went_hunting(player: Name) -> Text { "{player} goes hunting." }

pub fn began_chamber(player: Name, animal: Nautilus, plan: Plan, shape: Shape) -> Text {
  "{player} begins chamber {animal.shell.chambers.size + 1}: {plan.room.name},"
    + " with a {plan.thickness.name} wall that bears {meters(shape.bears())}."
}

pub fn joined_builders(player: Name) -> Text { "{player} joins the builders." }

pub fn scrapped(player: Name) -> Text { "{player} scraps the unsealed chamber." }

pub fn hatched(player: Name, animal: Nautilus) -> Text {
  "{player} hatches nautilus {animal.generation}."
}

// ## Time

pub fn resumed() -> Text { "The game can be saved again, so orders work." }

pub fn smelled(feast: Feast, age: Int) -> Text { "We smell {report.scent(feast, age)}." }

// Describes an event of the second that has just passed.
pub fn event(animal: Nautilus, event: Event) -> Text {
  claim if event is :danger_warning { result == report.danger_warning(animal) }
  claim if event is :course_warning { report.is_course_warning_of(result, animal) }

  match event {
    :danger_warning => report.danger_warning(animal)
    :pump_finished(index) => "Chamber {index + 1} is now"
      + " {animal.shell.chambers[index].percent_full()}% full, and its shares are free."
    :goal_finished(index) => "Chamber {index + 1} stops at"
      + " {animal.shell.chambers[index].percent_full()}% full:"
      + " {report.pull(animal.shell)}, {report.tilt(animal.shell.tilt())}."
    :too_deep_to_seal(shape) => "The new chamber is built, but bears only {meters(shape.bears())}."
      + " It will be sealed once we're above {meters(nautilus.sealing_depth(shape))}."
    :sealed => "Chamber {animal.shell.chambers.size} is sealed, full of liquid."
      + " Type balance {animal.shell.chambers.size}, or trim to see the choices."
    :course_warning => report.course_warning(animal)
    :grew_up => "Nautilus {animal.generation} floats at full size, after {clock(animal.age)}."
      + " It's grown up, and lays an egg. Well done! Type hatch to raise it."
    :feasted(feast) => "The hunters seize the feast, worth {feast.food()} food!"
    :feast_lost => "The scent fades. Someone else got the feast."
    :out_of_danger => "The creaking stops. We're out of danger."
    :imploded => "Chamber {animal.shell.weakest() + 1} gives way below"
      + " {meters(animal.shell.limit())}, and the shell implodes. Type hatch to begin again."
  }
}

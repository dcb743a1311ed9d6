// The words of each entry in the log. The game decides when one is written.
import ./building { Plan }
import ./chamber { meter, Shape, Shares }
import ./cutaway
import ./hunting { Feast }
import ./name { Name }
import ./nautilus { Event, Nautilus }
import ./report
import ./shell { GoalOrder, PumpOrder }
import ./units { clock, meters }
import ./warning { tells_of_course, tells_of_danger, Warning }

// One item of the log, which may have several lines. If it ends with a warning, it has the kind.
// Older builds didn't save that, but a hush only holds entries that are newer than its connection.
pub data Entry { text: Text, warning: Warning? = none }

pub spec fn Entry.warns_of_danger(self, animal: Nautilus) -> Bool {
  @warning == :danger and tells_of_danger(@text, animal)
}

pub spec fn Entry.warns_of_course(self, animal: Nautilus) -> Bool {
  @warning is some(:course_by_seal | :course_by_order) and tells_of_course(@text, animal)
}

// ## The crew

pub fn boarded(player: Name) -> Entry { Entry { text: "{player} comes aboard." } }

pub fn left(player: Name) -> Entry { Entry { text: "{player} leaves." } }

pub fn said(player: Name, words: Str) -> Entry { Entry { text: "<{player}> {words}" } }

// ## Orders
// `animal` is the nautilus once the order has been carried out.

pub fn steered(player: Name, animal: Nautilus) -> Entry {
  :hold(target) = animal.course else return Entry { text: "{player} stops the jet." }
  text = "{player} steers for {meters(target)}."
  if not animal.is_course_too_deep() { return Entry { text } }
  Entry { text: "{text}\n{Warning.course_by_order.words(animal)}", warning: :course_by_order }
}

pub fn set_pump(player: Name, order: PumpOrder, shares: Shares) -> Entry {
  work = if order.flow is :outward { "emptying" } else { "flooding" }
  task = "{work} chamber {order.index + 1}, until it's {order.percent}% full"
  set_shares(player, order.index, shares, task)
}

pub fn set_goal(player: Name, order: GoalOrder, shares: Shares) -> Entry {
  set_shares(player, order.index, shares, "{order.goal.work} with chamber {order.index + 1}")
}

fn set_shares(player: Name, index: Size, shares: Shares, task: Str) -> Entry {
  if shares == 0 {
    return Entry { text: "{player} stops the pump in chamber {index + 1}." }
  }

  Entry { text: "{player} sets {shares.with_noun("share", "shares")} to {task}." }
}

pub fn went_hunting(player: Name) -> Entry { Entry { text: "{player} goes hunting." } }

pub fn began_chamber(player: Name, animal: Nautilus, plan: Plan, shape: Shape) -> Entry {
  text = "{player} begins chamber {animal.shell.chambers.size + 1}: {plan.room.name},"
    + " with a {plan.thickness.name} wall that bears {meters(shape.bears())}."
  Entry { text }
}

pub fn joined_builders(player: Name) -> Entry { Entry { text: "{player} joins the builders." } }

pub fn scrapped(player: Name) -> Entry { Entry { text: "{player} scraps the unsealed chamber." } }

pub fn hatched(player: Name, animal: Nautilus) -> Entry {
  Entry { text: "{player} hatches nautilus {animal.generation}." }
}

// ## Time

pub fn readings(animal: Nautilus) -> Entry {
  claim result.text == report.readings(animal)
  claim if animal.fate is :alive and animal.headroom() <= 60 * meter { result.warning == :danger }

  Entry {
    text: report.readings(animal),
    warning: if animal.is_in_danger() { :danger } else { none },
  }
}

pub fn cutaway_of(animal: Nautilus) -> Entry { Entry { text: cutaway.of(animal) } }

pub fn resumed() -> Entry {
  Entry { text: "The game can be saved again, so orders work." }
}

pub fn smelled(feast: Feast, age: Int) -> Entry {
  Entry { text: "We smell {report.scent(feast, age)}." }
}

// Describes an event of the second that has just passed.
pub fn event(animal: Nautilus, event: Event) -> Entry {
  claim if event is :danger_warning { result.warns_of_danger(animal) }
  claim if event is :course_warning {
    result.warns_of_course(animal) and result.warning == :course_by_seal
  }

  text = match event {
    :danger_warning => return warning_of(:danger, animal)
    :course_warning => return warning_of(:course_by_seal, animal)
    :pump_finished(index) => "Chamber {index + 1} is now"
      + " {animal.shell.chambers[index].percent_full()}% full, and its shares are free."
    :goal_finished(index) => "Chamber {index + 1} stops at"
      + " {animal.shell.chambers[index].percent_full()}% full:"
      + " {report.pull(animal.shell)}, {report.tilt(animal.shell.tilt())}."
    :too_deep_to_seal(shape) => "The new chamber is built, but bears only {meters(shape.bears())}."
      + " It will be sealed once we're above {meters(nautilus.sealing_depth(shape))}."
    :sealed => "Chamber {animal.shell.chambers.size} is sealed, full of liquid."
      + " Type balance {animal.shell.chambers.size}, or trim to see the choices."
    :grew_up => "Nautilus {animal.generation} floats at full size, after {clock(animal.age)}."
      + " It's grown up, and lays an egg. Well done! Type hatch to raise it."
    :feasted(feast) => "The hunters seize the feast, worth {feast.food()} food!"
    :feast_lost => "The scent fades. Someone else got the feast."
    :out_of_danger => "The creaking stops. We're out of danger."
    :imploded => "Chamber {animal.shell.weakest() + 1} gives way below"
      + " {meters(animal.shell.limit())}, and the shell implodes. Type hatch to begin again."
  }

  Entry { text }
}

pub fn warning_of(kind: Warning, animal: Nautilus) -> Entry {
  Entry { text: kind.words(animal), warning: kind }
}

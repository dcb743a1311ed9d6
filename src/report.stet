// Puts the nautilus's condition, and what happens to it, into words.
import unicode
import ./building { Plan, Room, Thickness }
import ./chamber { Chamber, meter, total_shares, Wall }
import ./crew { Member }
import ./hunting { Feast, Prey }
import ./motion
import ./nautilus { Event, Nautilus }
import ./refusal { Refusal }
import ./shell { Shell }

const slowest_shown = 5  // In centimeters a second.

pub fn meters(depth: Int) -> Text { "{depth / meter} m" }

pub fn milligrams(weight: Int) -> Text { "{(weight + 500) / 1_000} mg" }

pub fn millimeters(wall: Wall) -> Text { "{(F64(wall) / 1_000.0).to_fixed(2)} mm" }

pub fn milliliters(volume: Int) -> Text { "{(F64(volume) / 1_000_000.0).to_fixed(2)} ml" }

pub fn clock(seconds: Int) -> Text { "{seconds / 60}:{(seconds % 60).zero_pad(2)}" }

fn meters_a_second(rate: Int) -> Text { (F64(rate.abs()) / F64(meter)).to_fixed(1) }

fn speed(rate: Int) -> Text { "{meters_a_second(rate)} m/s" }

fn movement(rate: Int) -> Text {
  if rate.abs() <= slowest_shown { return "steady" }
  "{if rate > 0 { "sinking" } else { "rising" }} {speed(rate)}"
}

// What the jet would have to make up for. This can be more than the speed that drag allows.
pub type Pull = balanced | too_heavy | moves(direction: Text, meters_a_second: Text)

pub fn pull_of(shell: Shell) -> Pull {
  // A full-size shell that's called balanced is light enough to win, and only one that isn't is
  // called too heavy.
  claim if result is :balanced and shell.is_full_size() { shell.weight() <= 0 }
  claim if result is :too_heavy { shell.is_full_size() and shell.weight() > 0 }

  drift = motion.drift(shell.weight(), shell.volume())
  if drift.abs() > slowest_shown {
    return :moves(if drift > 0 { "down" } else { "up" }, meters_a_second(drift))
  }

  if shell.is_full_size() and shell.weight() > 0 { :too_heavy } else { :balanced }
}

fn pull(shell: Shell) -> Text {
  match pull_of(shell) {
    :balanced => "balanced"
    :too_heavy => "too heavy"
    :moves(direction, rate) => "pulls {direction} at {rate} m/s"
  }
}

fn tilt(degrees: Int) -> Text {
  match degrees.sign() {
    0 => "tilt 0 deg"
    1 => "tilt {degrees} deg nose up"
    else => "tilt {-degrees} deg nose down"
  }
}

// ## Readings

// The line that the log shows at regular times, followed by the warning if one stands.
pub fn readings(animal: Nautilus) -> Text {
  claim if animal.fate is :alive and animal.headroom() <= 60 * meter {
    result.ends_with(warning(animal)) and has_warning(result)
  }

  rate = if animal.fate is :alive { animal.next_depth() - animal.depth } else { 0 }
  parts = [
    "depth {meters(animal.depth)} of {meters(animal.shell.limit())}, {movement(rate)}",
    tilt(animal.shell.tilt()),
    "food {animal.food}",
  ]
  line = "[{clock(animal.age)}] {parts.join(" | ")}"
  if not animal.is_in_danger() { return line }
  text = "{line}\n{warning(animal)}"
  prove has_warning(text) by { contains_at(text, "\n!! WARNING: chamber ", line.size) }
  text
}

proof fn contains_at(text: Str, part: Str, at: Size) {
  require at <= text.size and text.bytes[at..].starts_with(part)
  claim text.contains(part)
}

// The readings, and all that explains them.
pub fn status(animal: Nautilus) -> Text {
  if animal.fate is not :alive { return "{epitaph(animal)}\n{Refusal.life_is_over.advice}" }
  var rows: List<List<Text>> = [
    ["  Weight", weight(animal.shell)],
    ["  Trim", trim(animal.shell.tilt())],
    ["  Jet", jet(animal)],
    ["  Prey", prey(animal)],
    ["  Pumps", pumps(animal.shell)],
    ["  Shell", growth(animal)],
  ]
  if animal.feast is some(feast) { rows.push(["  Scent", scent(feast, animal.age)]) }
  "{readings(animal)}\n{unicode.format_table(rows, []).trim_end()}"
}

fn weight(shell: Shell) -> Text {
  excess = shell.weight()
  "{milligrams(excess.abs())} {if excess > 0 { "heavier" } else { "lighter" }} than water: {pull(shell)}"
}

fn jet(animal: Nautilus) -> Text {
  match animal.course {
    :drift => "off"
    :hold(target) =>
      "steering for {meters(target)}, on {motion.fuel_for(animal.thrust())} food a second"
  }
}

fn trim(degrees: Int) -> Text {
  efficiency = motion.efficiency(degrees)
  if efficiency == 100 { return "level enough" }
  (behind, ahead) = if degrees > 0 { ("less", "more") } else { ("more", "less") }
  "jet and hunt at {efficiency}%: wants {behind} liquid at 7-11 o'clock, or {ahead} at 1-5"
}

fn prey(animal: Nautilus) -> Text {
  here = hunting.prey_at(animal.depth)
  text = "{here.title}, worth {here.food} food a second"
  next = Prey.all.get(Int(here) + 1) else return text
  "{text} ({next.title} from {meters(next.depth)} down, worth {next.food})"
}

pub fn scent(feast: Feast, age: Int) -> Text {
  "a feast at {meters(feast.depth)}, worth {feast.food()} food, for {feast.until_age - age} s more"
}

fn pumps(shell: Shell) -> Text {
  var parts: List<Text> = ["{total_shares - shell.shares_in_use()} of {total_shares} shares free"]
  for index, chamber in shell.chambers {
    if chamber.pump.shares == 0 { continue }
    work = "{chamber.pump.shares} {pump_work(chamber)}"
    parts.push("{work} chamber {index + 1} ({chamber.percent_full()}% full)")
  }

  parts.join(", ")
}

fn pump_work(chamber: Chamber) -> Text {
  if chamber.pump.goal is some(goal) { return "{goal.work} with" }
  if chamber.pump.target < chamber.liquid { "emptying" } else { "flooding" }
}

fn growth(animal: Nautilus) -> Text {
  if animal.shell.is_full_size() { return "full size, and grown up as soon as it floats" }
  size = "{100 * animal.shell.newest().radius / building.adult_radius}% of full size"
  site = animal.site else return "{size}, and nothing is being built"
  next = "chamber {animal.shell.chambers.size + 1}"
  if site.work_left > 0 {
    "{size}, and {next} needs {site.work_left} s more work"
  } else {
    "{size}, and {next} can be sealed above {meters(nautilus.sealing_depth(site.shape))}"
  }
}

pub fn roll_call(members: [Member]) -> Text {
  "Aboard: {members.map(member => "{member.boarding.name} ({member.job.title})").join(", ")}."
}

// One line about a voyage that's over.
pub fn epitaph(animal: Nautilus) -> Text {
  ending = if animal.fate is :grown_up { "grew up" } else { "imploded" }
  "Nautilus {animal.generation} {ending} at {clock(animal.age)},"
    + " with {animal.shell.chambers.size} chambers."
}

// ## Plans

pub fn plans(animal: Nautilus) -> Text {
  if animal.fate is not :alive { return Refusal.life_is_over.advice }
  if animal.shell.is_full_size() { return Refusal.full_size.advice }
  var rows: List<List<Text>> = [
    ["  build", "holds", "wall", "bears", "food", "work", "once sealed"],
  ]
  for thickness in Thickness.all {
    for room in Room.all { rows.push(plan_row(animal.shell, Plan { room, thickness })) }
  }

  "Plans for chamber {animal.shell.chambers.size + 1}. We have {animal.food} food.\n"
    + unicode.format_table(rows, [:left, :right, :right, :right, :right, :right])
    + "A level jet can make up for {speed(motion.max_thrust)}. A larger room grows the shell faster."
}

fn plan_row(shell: Shell, plan: Plan) -> List<Text> {
  shape = plan.shape_after(shell.newest().radius)
  var grown = shell
  grown.seal(shape, [])
  [
    "  {plan.room.name} {plan.thickness.name}",
    milliliters(shape.volume()),
    millimeters(shape.wall),
    meters(shape.bears()),
    "{building.cost(shape)}",
    "{plan.labor()} s",
    pull(grown),
  ]
}

// ## News

// This is a warning, and it says how far below the limit is, without overstating it.
pub spec fn is_warning_of(text: Str, animal: Nautilus) -> Bool {
  text.starts_with("!! WARNING: ")
    and text.ends_with(" That's {animal.headroom() / 100} m below us.")
}

// This ends with a warning that the course is past the limit, and says what the limit is.
pub spec fn is_course_warning_of(text: Str, animal: Nautilus) -> Bool {
  :hold(target) = animal.course else return false
  past = "past the {animal.shell.limit() / 100} m that the shell can bear."
  text.ends_with("\n!! WARNING: that's {past}")
    or text == "!! WARNING: we're steering for {target / 100} m, {past}"
}

// Only a warning begins with "!!".
pub fn warning(animal: Nautilus) -> Text {
  claim is_warning_of(result, animal) and result.starts_with("!! WARNING: chamber ")

  "!! WARNING: chamber {animal.shell.weakest() + 1} bears only {meters(animal.shell.limit())}."
    + " That's {meters(animal.headroom())} below us."
}

pub fn past_limit(animal: Nautilus) -> Text {
  "past the {meters(animal.shell.limit())} that the shell can bear"
}

fn course_warning(animal: Nautilus) -> Text {
  :hold(target) = animal.course else panic("a course that's too deep has a depth")
  "!! WARNING: we're steering for {meters(target)}, {past_limit(animal)}."
}

// Whether this entry of the log is a warning, or repeats one after the readings. The warning that
// comes with an order to steer doesn't count, since whoever gave that order has been told.
pub fn has_warning(entry: Str) -> Bool {
  entry.starts_with("!! WARNING: ") or entry.contains("\n!! WARNING: chamber ")
}

// Describes an event of the second that has just passed.
pub fn event(animal: Nautilus, event: Event) -> Text {
  claim if event is :warning { result == warning(animal) }
  claim if event is :course_too_deep { is_course_warning_of(result, animal) }

  match event {
    :warning => warning(animal)
    :pump_finished(index) => "Chamber {index + 1} is now"
      + " {animal.shell.chambers[index].percent_full()}% full, and its shares are free."
    :goal_finished(index) => "Chamber {index + 1} stops at"
      + " {animal.shell.chambers[index].percent_full()}% full:"
      + " {pull(animal.shell)}, {tilt(animal.shell.tilt())}."
    :too_deep_to_seal(shape) => "The new chamber is built, but bears only {meters(shape.bears())}."
      + " It will be sealed once we're above {meters(nautilus.sealing_depth(shape))}."
    :sealed => "Chamber {animal.shell.chambers.size} is sealed, full of liquid."
      + " Type balance {animal.shell.chambers.size}, or trim to see the choices."
    :course_too_deep => course_warning(animal)
    :grew_up => "Nautilus {animal.generation} floats at full size, after {clock(animal.age)}."
      + " It's grown up, and lays an egg. Well done! Type hatch to raise it."
    :feasted(feast) => "The hunters seize the feast, worth {feast.food()} food!"
    :feast_lost => "The scent fades. Someone else got the feast."
    :out_of_danger => "The creaking stops. We're out of danger."
    :imploded => "Chamber {animal.shell.weakest() + 1} gives way below"
      + " {meters(animal.shell.limit())}, and the shell implodes. Type hatch to begin again."
  }
}

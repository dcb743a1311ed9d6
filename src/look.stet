// The answer to look: the readings, and all that explains them.
import unicode
import ./building
import ./chamber { Chamber, total_shares }
import ./hunting { Prey }
import ./motion
import ./nautilus { Nautilus }
import ./refusal { Refusal }
import ./report
import ./shell { Shell }
import ./units { meters, milligrams }

pub fn of(animal: Nautilus) -> Text {
  if animal.fate is not :alive {
    return "{report.epitaph(animal)}\n{Refusal.life_is_over.advice}"
  }

  var rows: List<List<Text>> = [
    ["  Weight", weight(animal.shell)],
    ["  Trim", tilt_advice(animal.shell.tilt())],
    ["  Jet", jet(animal)],
    ["  Prey", prey(animal)],
    ["  Pumps", pumps(animal.shell)],
    ["  Shell", growth(animal)],
  ]
  if animal.feast is some(feast) { rows.push(["  Scent", report.scent(feast, animal.age)]) }
  "{report.readings(animal)}\n{unicode.format_table(rows, []).trim_end()}"
}

fn weight(shell: Shell) -> Text {
  excess = shell.weight()
  comparison = if excess > 0 { "heavier" } else { "lighter" }
  "{milligrams(excess.abs())} {comparison} than water: {report.pull(shell)}"
}

fn jet(animal: Nautilus) -> Text {
  match animal.course {
    :drift => "off"
    :hold(target) =>
      "steering for {meters(target)}, on {motion.fuel_for(animal.thrust())} food a second"
  }
}

fn tilt_advice(degrees: Int) -> Text {
  efficiency = motion.efficiency(degrees)
  if efficiency == 100 { return "level enough" }
  (behind, ahead) = if degrees > 0 { ("less", "more") } else { ("more", "less") }
  "jet and hunt at {efficiency}%: wants {behind} liquid at 7-11 o'clock, or {ahead} at 1-5"
}

fn prey(animal: Nautilus) -> Text {
  here = hunting.prey_at(animal.depth)
  text = "{here.title}, worth {here.food} food a second"
  next = Prey.all.get(Int(here) + 1) else return text
  "{text} ({next.title} from {meters(next.depth)} down, worth {next.food})"
}

fn pumps(shell: Shell) -> Text {
  var parts: List<Text> = ["{total_shares - shell.shares_in_use()} of {total_shares} shares free"]
  for index, chamber in shell.chambers {
    if chamber.pump.shares == 0 { continue }
    work = "{chamber.pump.shares} {pump_work(chamber)}"
    parts.push("{work} chamber {index + 1} ({chamber.percent_full()}% full)")
  }

  parts.join(", ")
}

fn pump_work(chamber: Chamber) -> Text {
  if chamber.pump.goal is some(goal) { return "{goal.work} with" }
  if chamber.pump.target < chamber.liquid { "emptying" } else { "flooding" }
}

fn growth(animal: Nautilus) -> Text {
  if animal.shell.is_full_size() { return "full size, and grown up as soon as it floats" }
  size = "{100 * animal.shell.newest().radius / building.adult_radius}% of full size"
  site = animal.site else return "{size}, and nothing is being built"
  next = "chamber {animal.shell.chambers.size + 1}"
  if site.work_left > 0 {
    "{size}, and {next} needs {site.work_left} s more work"
  } else {
    "{size}, and {next} can be sealed above {meters(nautilus.sealing_depth(site.shape))}"
  }
}

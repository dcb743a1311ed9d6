// The answer to plans: what each choice for the next chamber would cost, bear and weigh.
import unicode
import ./building { Plan, Room, Thickness }
import ./motion
import ./nautilus { Nautilus }
import ./refusal { Refusal }
import ./report
import ./shell { Shell }
import ./units { meters, milliliters, millimeters, speed }

pub fn of(animal: Nautilus) -> Text {
  if animal.fate is not :alive { return Refusal.life_is_over.advice }
  if animal.shell.is_full_size() { return Refusal.full_size.advice }
  var rows: List<List<Text>> = [
    ["  build", "holds", "wall", "bears", "food", "work", "once sealed"],
  ]
  for thickness in Thickness.all {
    for room in Room.all { rows.push(plan_row(animal.shell, Plan { room, thickness })) }
  }

  "Plans for chamber {animal.shell.chambers.size + 1}. We have {animal.food} food.\n"
    + unicode.format_table(rows, [:left, :right, :right, :right, :right, :right])
    + "A level jet can make up for {speed(motion.max_thrust)}. A larger room grows the shell faster."
}

fn plan_row(shell: Shell, plan: Plan) -> List<Text> {
  shape = plan.shape_after(shell.newest().radius)
  var grown = shell
  grown.seal(shape, [])
  [
    "  {plan.room.name} {plan.thickness.name}",
    milliliters(shape.volume()),
    millimeters(shape.wall),
    meters(shape.bears()),
    "{building.cost(shape)}",
    "{plan.labor()} s",
    report.pull(grown),
  ]
}

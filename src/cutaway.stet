// The cutaway: a picture of the shell, and a row for each chamber that names its builders.
import unicode
import ./chamber { Chamber }
import ./drawing
import ./nautilus { Nautilus }
import ./shell { Shell }
import ./units

pub fn of(animal: Nautilus) -> Text {
  "Cutaway of nautilus {animal.generation}, with {animal.shell.chambers.size} chambers (~ is liquid).\n"
    + "{drawing.draw(animal.shell)}\n{chamber_table(animal.shell)}"
}

fn chamber_table(shell: Shell) -> Text {
  var rows: List<List<Text>> = [
    ["chamber", "o'clock", "holds", "wall", "bears", "full", "built by"],
  ]
  for index, chamber in shell.chambers {
    rows.push([
      "{index + 1}",
      "{shell.hour_of(index)}",
      units.milliliters(chamber.shape.volume()),
      units.millimeters(chamber.shape.wall),
      units.meters(chamber.shape.bears()),
      "{chamber.percent_full()}%",
      builders(chamber),
    ])
  }

  unicode.format_table(rows, [:right, :right, :right, :right, :right, :right]).trim_end()
}

fn builders(chamber: Chamber) -> Text {
  if chamber.builders.is_empty() { "(the egg)" } else { chamber.builders.join(", ") }
}

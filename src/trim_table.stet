// The answer to trim: where balance and level would stop, for each of the newest chambers. Units
// are left to the heading, so that both orders fit in 80 columns.
import unicode
import ./chamber { Goal }
import ./nautilus { Nautilus }
import ./refusal { Refusal }
import ./report

const chambers_shown = 10

const heading = """
  How full balance N or level N would leave chamber N, with six shares and no
  other pump. Pull is in m/s, and tilt is in degrees, nose up or down.
  """

pub fn of(animal: Nautilus) -> Text {
  if animal.fate is not :alive { return Refusal.life_is_over.advice }
  var rows: List<List<Text>> = [
    ["N", "hour", "balance", "takes", "pull", "tilt", "level", "takes", "pull", "tilt"],
  ]
  count = animal.shell.chambers.size
  for index in max(count - chambers_shown, 0)..count {
    place: List<Text> = ["{index + 1}", "{animal.shell.hour_of(index)}"]
    rows.push(place + outcome(animal, index, :balance) + outcome(animal, index, :level))
  }

  columns =
    unicode.format_table(rows, [:right, :right, :right, :right, :left, :left, :right, :right])
  "{heading}\n{columns.trim_end()}"
}

fn outcome(animal: Nautilus, index: Int, goal: Goal) -> List<Text> {
  forecast = animal.shell.forecast(index, goal, animal.depth) else return ["-", "", "", ""]
  [
    "{forecast.shell.chambers[index].percent_full()}%",
    "{forecast.seconds} s",
    report.pull(forecast.shell, :brief),
    report.tilt(forecast.shell.tilt(), :brief),
  ]
}

// Applies the crew's orders and the passing of time to the saved game, and writes them in the log.
// Each function edits a draft of the State, which is discarded if the order is refused.
import ./command { Order }
import ./name { Name }
import ./nautilus { Nautilus, Refusal }
import ./report
import ./state { State }

const seconds_between_readings = 10

pub fn obey(edit state: State, player: Name, order: Order) fails Refusal {
  match order {
    :say(words) => state.write_log("<{player}> {words}")
    :steer(course) => {
      state.nautilus.steer(course)
      state.write_log(describe_course(state.nautilus, player))
    }
    :hatch => {
      if state.nautilus.fate is :alive { fail Refusal.still_alive }
      state.nautilus = nautilus.hatch(state.nautilus.generation + 1)
      state.write_log("{player} hatches nautilus {state.nautilus.generation}.")
      state.write_log(report.readings(state.nautilus))
    }
  }
}

fn describe_course(animal: Nautilus, player: Name) -> Text {
  :hold(target) = animal.course else return "{player} stops the jet."
  news = "{player} steers for {report.meters(target)}."
  limit = animal.shell.limit()
  if target <= limit { return news }
  "{news}\n!! WARNING: that's past the {report.meters(limit)} that the shell can bear."
}

// Lets one second pass.
pub fn tick(edit state: State) {
  for event in state.nautilus.tick() { state.write_log(report.event(state.nautilus, event)) }

  if state.nautilus.fate is :alive and state.nautilus.age % seconds_between_readings == 0 {
    state.write_log(report.readings(state.nautilus))
  }
}

// Keeps the game's time running while someone is aboard.
import tasks
import server/listener
import server/rules
import ./crew
import ./game
import ./nautilus { Nautilus }
import ./state { database }

// The first to board a nautilus that was left in danger gets this long to read the warning.
const grace_seconds = 20

// `seconds_aboard` is how long it has been since the nautilus last had no crew.
fn does_time_pass(animal: Nautilus, seconds_aboard: Int) -> Bool {
  animal.fate is :alive and seconds_aboard > if animal.is_in_danger() { grace_seconds } else { 0 }
}

// Runs until it's canceled or the server is told to stop. A second that's late or can't be saved
// isn't made up later, since a burst of them would use up the time that a warning gives.
pub fn run(tick: Duration) {
  var was_failing = false
  while tasks.sleep(tick) is :woke and not listener.is_stopping() {
    seconds_aboard = crew.count_second()
    if not does_time_pass(database.state().nautilus, seconds_aboard) { continue }
    tasks.isolated(() => crew.in_turn(pass_second)) catch failure {
      if not was_failing { Log.line("time has stopped: {failure}") }
      was_failing = true
      continue
    }

    was_failing = false
  }
}

fn pass_second() {
  hands = crew.hands()
  luck = Random.below(1 << 30)
  database.change(rules.no_caller(), (state, _) => game.tick(edit state, hands, luck))
}

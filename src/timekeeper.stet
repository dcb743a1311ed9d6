// Keeps the game's time running while someone is aboard.
import tasks
import server/rules
import ./crew
import ./game
import ./state { database }

// Runs until it's canceled. A second that's late or can't be saved isn't made up later, since a
// burst of them would use up the time that a warning gives.
pub fn run(tick: Duration) {
  var was_failing = false
  while tasks.sleep(tick) is :woke {
    if crew.members().is_empty() or database.state().nautilus.fate is not :alive { continue }
    hands = crew.hands()
    luck = Random.below(1 << 30)
    tasks.isolated(
      () => database.change(rules.no_caller(), (state, _) => game.tick(edit state, hands, luck))
    ) catch failure {
      if not was_failing { Log.line("time has stopped: {failure}") }
      was_failing = true
      continue
    }

    was_failing = false
  }
}

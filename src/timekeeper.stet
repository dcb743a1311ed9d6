// Keeps the game's time running, and the log's crew up to date, while someone is aboard.
import tasks
import server/listener
import ./berths
import ./state { database }
import ./turns

// Runs until it's canceled or the server is told to stop. A second that's late or can't be saved
// isn't made up later, since a burst of them would use up the time that a warning gives.
pub fn run(tick: Duration) {
  var was_failing = false
  while tasks.sleep(tick) is :woke and not listener.is_stopping() {
    if berths.held().is_empty() { continue }
    if database.state().nautilus.fate is not :alive {
      was_failing = false  // A failed save may yet have ended the voyage. The next starts afresh.
      catch_up_on_crew()
      continue
    }

    tasks.isolated(() => {
      _ = turns.save(:second(Random.below(1 << 30), was_failing))
    }) catch failure {
      if not was_failing { Log.line("time has stopped: {failure}") }
      was_failing = true
      continue
    }

    was_failing = false
  }
}

// Once a voyage is over, there's no second to log those whose coming or going couldn't be saved.
fn catch_up_on_crew() {
  saved = database.state().crew
  if saved.mustered(berths.held()) == saved { return }

  // Their connections have reported the failure, and this is tried again at the next tick.
  tasks.isolated(() => { _ = turns.save(:crew_only) }) catch _ {}
}

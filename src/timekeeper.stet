// Keeps the game's time running, and the log's crew up to date, while someone is aboard.
import tasks
import server/listener
import ./berths
import ./state { database }
import ./turns { Change, Time }

// Runs until it's canceled or the server is told to stop. A second that's late or can't be saved
// isn't made up later, since a burst of them would use up the time that a warning gives.
pub fn run(tick: Duration) {
  var time = Time.running
  while tasks.sleep(tick) is :woke and not listener.is_stopping() {
    if not berths.held().is_empty() { time = save_due_change(time) }
  }
}

// Only a second that can't be saved stops time. Its save may yet have ended the voyage, and then
// the next voyage starts with time running.
fn save_due_change(time: Time) -> Time {
  change = due_change(time) else return :running
  tasks.isolated(() => { _ = turns.save(change) }) catch failure {
    if change is :crew_only { return :running }  // talk.announce_crew has reported this failure.
    if time is :running { Log.line("time has stopped: {failure}") }
    return :stopped
  }

  :running
}

// Any change logs who has come or gone, if talk.announce_crew couldn't. Once a voyage is over there
// are no seconds, so that takes a change of its own.
fn due_change(time: Time) -> Change? {
  state = database.state()
  if state.nautilus.fate is :alive { return :second(Random.below(1 << 30), time) }
  if state.crew.mustered(berths.held()) == state.crew { none } else { :crew_only }
}

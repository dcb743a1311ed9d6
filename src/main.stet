// nautilus --listen HOST:PORT [--data DIR] [--tick TIME]
//
// A game for a small crew inside one growing nautilus. README.md says how to play.
import cli
import net
import system
import tasks
import server/listener
import server/saved_state
import ./berths
import ./state { database }
import ./talk
import ./timekeeper
import ./turns

data Options is cli.Cli {
  listen: net.Address,  // where players connect
  data: cli.File?,      // the folder that holds the saved game (data by default)
  tick: Duration = 1s,  // how long a second of the game takes
}

fn serve(options: Options) {
  has_listened = listener.serve(
    options.listen.host,
    options.listen.port,
    talk.options,
    port => Console.line("listening on {options.listen.line_with_port(port)}"),
    connection => talk.handle_connection(edit connection),
    talk.send_goodbye,
    background: () => timekeeper.run(options.tick),
  )
  if not has_listened { tasks.quit(1) }
}

// The exit code is 2 for a bad option, 3 if the data is in use, 4 if it's damaged, and 1 for any
// other failure.
fn main() {
  system.private_file_modes()
  options = cli.read<Options>("nautilus")
  if options.tick < 1ms {
    fail cli.invalid("nautilus", "--tick has to be at least 1ms")
  }

  data: Path = options.data?.path() else "data"
  with saved_state.Store = database.open_in(data, saved_state.Options {}),
      berths.Aboard = berths.new(),
      turns.Turns = turns.new() {
    database.upkeep().run(() => serve(options))
  }
}

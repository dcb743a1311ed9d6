// Handles one player's connection: it runs their commands, and sends them the log as it grows.
import error
import net
import rate_limit
import tasks
import server/listener
import ./berths { Berth }
import ./command { Command, Order }
import ./feed { Feed }
import ./look
import ./name { Name }
import ./questions
import ./refusal { Refusal }
import ./state { database }
import ./turns

const max_line_size = 400

// A player who sends lines faster than this is slowed down, since everyone has to read the log.
const pace = rate_limit.BucketLimit { n: 2, per: 1s, burst: 20 }

const briefing = """
  Raise this nautilus to full size, one chamber at a time. Each takes food, and is
  sealed full of liquid that drags us down until it's pumped out. Food is richer
  deeper down, but the weakest wall decides how deep we can go.
  Try steer 200, then plans. Type help for all the commands.
  """

pub const options: listener.Options = listener.Options {
  idle_timeout: 15m,
  shutdown_timeout: 4s,
  files_per_connection: 0,
  memory_per_connection: 64 << 10,
}

pub fn handle_connection(edit connection: listener.Connection) {
  connection.send("CREW OF THE NAUTILUS SHELL\n")
  berth = ask_to_board(edit connection) else return
  announce_crew()
  play(edit connection, take berth) catch reason {
    announce_crew()
    fail reason
  }

  announce_crew()
}

// Returns none if the player is turned away.
fn ask_to_board(edit connection: listener.Connection) -> Berth? {
  loop {
    connection.send("What's your name?\n")
    connection.mark_idle()

    // A bad name closes the connection, since the client may be speaking some other protocol.
    player = name.parse(connection.read_line(max_line_size)) else {
      connection.send("{name.rule}\n")
      return none
    }

    return berths.board(player) catch reason {
      match reason {
        :name_taken => {
          connection.send("Someone called {player} is aboard.\n")
          continue
        }
        :crew_full => {
          connection.send("All {berths.count} berths are taken. Try again later.\n")
          return none
        }
      }
    }
  }
}

// The berth is given up as this ends.
fn play(edit connection: listener.Connection, take berth: Berth) {
  player = berth.name
  state = database.state()
  var feed = Feed(state), allowance = rate_limit.Bucket.full(pace, Clock.monotonic())
  var is_in_long_line = false
  connection.send("Welcome aboard, {player}.\n{briefing}\n")
  connection.send("{look.of(state.nautilus)}\n")
  loop {
    send_news(edit connection, edit feed)
    input = read_input_or_news(edit connection, feed.next_unchecked) else continue
    while allowance.try_take(pace, Clock.monotonic()) is :wait(time) {
      connection.flush()
      if tasks.sleep(time) is not :woke { return }
    }

    :line(line) = input else {
      is_in_long_line = true
      continue
    }

    if is_in_long_line {
      is_in_long_line = false
      connection.send("That line is too long.\n")
      continue
    }

    if line.trim().is_empty() { continue }
    request = command.parse(line) catch mistake {
      connection.send("{mistake.advice}\n")
      continue
    }

    if run(player, request, edit feed) is some(text) { connection.send("{text}\n") }
    if request is :quit { return }
  }
}

// Sends the entries of the log that the player hasn't had yet, unless they're held back.
fn send_news(edit connection: listener.Connection, edit feed: Feed) {
  news = feed.take_news(database.state())
  connection.send(news.map(entry => "{entry}\n").join(""))
}

// A line that's too long is dropped a piece at a time, and its end arrives as a `line`. Waiting for
// all of it would keep the log, and any warning, from the player meanwhile.
type Input = line(List<u8>) | piece_of_long_line

// Returns none if the log grows first.
fn read_input_or_news(edit connection: listener.Connection, next_unchecked: Int) -> Input? {
  news = database.watch(state => state.log_end > next_unchecked) catch _ {
    fail listener.EndReason.aborted
  }

  connection.mark_idle()
  line = connection.read_line_or(max_line_size, news.key, () => news.is_due()) catch :too_long {
    connection.skip(connection.buffered().find_or_end('\n'))
    return :piece_of_long_line
  }

  :line(try line)
}

// Returns this player's reply. What the whole crew should know goes in the log.
fn run(player: Name, request: Command, edit feed: Feed) -> Text? {
  // Only an order is saved, so a hush leaves no trace in the log that the others follow.
  claim if request is not :order(_) { turns.save never called }

  match request {
    :order(order) => give_order(player, order, edit feed)
    :ask(question) => {
      state = database.state()
      questions.answer(state, state.crew.mustered(berths.held()).members, question)
    }
    :hush => feed.hush()
    :hush_off => feed.end_hush() else "The log isn't held."
    :quit => "Goodbye."
  }
}

// Returns the log up to the order's own line, or else the reason that it wasn't carried out.
fn give_order(player: Name, order: Order, edit feed: Feed) -> Text {
  saved = turns.save(:order(player, order)) catch e {
    return match e {
      Refusal(reason) => reason.advice
      error.Error(failure) => explain_unsaved(failure)
      tasks.CancelReason(_) => fail listener.EndReason.aborted
    }
  }

  feed.take_news_of_order(saved.before, saved.after).join("\n")
}

// Logs who has come or gone. If that can't be saved now, the next change that's saved does it, and
// the timekeeper tries one at every tick.
fn announce_crew() {
  if listener.is_stopping() { return }
  _ = turns.save(:crew_only) catch failure { Log.line("can't save a notice: {failure}") }
}

fn explain_unsaved(failure: error.Error) -> Text {
  Log.line("can't save a change: {failure}")
  if failure.had_no_effect() {
    "The game can't be saved just now, so that wasn't done."
  } else {
    "The game can't be saved just now, so that may not have been done."
  }
}

pub fn send_goodbye(socket: net.Conn, reason: listener.EndReason) {
  match reason {
    :full => _ = Net.write(socket, "The server is full.\n")
    :draining => _ = Net.write(socket, "The server is stopping. The game is saved.\n")
    :idle => _ = Net.write(socket, "You've been quiet for too long. Goodbye.\n")
    :too_long => _ = Net.write(socket, "That line is too long.\n")
    :stopped(_) | :closed | :aborted => {}
  }
}

// These tests run the real main on a simulated network, disk and clock.
import tasks
import server/scenarios { checkpoint, close, send_sigterm, set_disk_fault, wait, write_bytes }

with scenarios

fn with_server(scenario: fn()) {
  scenarios.run(main, settings: ["--listen", "127.0.0.1:8090"], scenario)
}

// Sends a line on the named connection, which stays open, and returns what arrives soon after.
fn send(player: Str, line: Str) -> Text {
  write_bytes(player, "{line}\n", 500ms).bytes().utf8_lossy()
}

fn receive(player: Str) -> Text { write_bytes(player, "", 200ms).bytes().utf8_lossy() }

// Connects as this player, and returns the greeting.
fn board(player: Str) -> Text { send(player, player) }

// ## Boarding

test "a name is taken until its player leaves" {
  with_server(() => {
    _ = board("ann")
    expect send("other", "ANN").ends_with("Someone called ann is aboard.\nWhat's your name?\n")
    expect send("other", "bo").contains("Welcome aboard, bo.")
    expect send("ann", "who") == "bo comes aboard.\nAboard: ann, bo.\n"

    close("ann")
    expect receive("other") == "ann leaves.\n"
    expect board("ann").contains("Welcome aboard, ann.")
  })
}

test "of two players who ask for one name at once, one gets it" {
  with_server(() => {
    replies = simulate(only: [], () => tasks.map(["first", "second"], line => send(line, "ann")))
    expect replies.count(reply => reply.contains("Welcome aboard")) == 1
  })
}

test "of nine players who come at once, eight get a berth" {
  with_server(() => {
    players = ["aa", "bb", "cc", "dd", "ee", "ff", "gg", "hh", "ii"]
    replies = simulate(only: [], () => tasks.map(players, player => board(player)))
    expect replies.count(reply => reply.contains("Welcome aboard")) == 8
    expect replies.count(reply => reply.contains("All 8 berths are taken.")) == 1
  })
}

test "a player who stays quiet gives up their berth" {
  with_server(() => {
    _ = board("ann")
    wait(16m)
    expect receive("ann").ends_with("You've been quiet for too long. Goodbye.\n")
    _ = board("bo")
    expect send("bo", "who") == "Aboard: bo.\n"
  })
}

// ## Talking

test "the crew hears what a player says" {
  with_server(() => {
    expect board("ann").contains("Welcome aboard, ann.")
    _ = board("bo")
    expect send("bo", "say Hello\r") == "<bo> Hello\n"
    expect receive("ann").ends_with("<bo> Hello\n")
  })
}

test "a bad name closes the connection, and the lines after it aren't run" {
  with_server(() => {
    _ = board("ann")
    reply = write_bytes("stranger", "EHLO example\nsay hi\n", 1s)
    expect reply.bytes().ends_with("A name is 2 to 12 letters, from a to z.\n")
    expect reply.is_closed()
    expect receive("ann") == ""
  })
}

test "a mistake doesn't end a player's game, but quit does" {
  with_server(() => {
    _ = board("ann")
    expect send("ann", "dance") == "That isn't a command. Type help for the list.\n"
    expect send("ann", "say {"x".repeat(5_000)}") == "That line is too long.\n"
    expect send("ann", "help").contains("say TEXT")
    expect write_bytes("ann", "quit\n", 1s).is_closed()
  })
}

test "players who talk at once all read the same log" {
  with_server(() => {
    players = ["ann", "bo", "cy"]
    for player in players { _ = board(player) }
    for player in players { _ = receive(player) }
    logs = simulate(only: [], () => tasks.map(players, player => send(player, "say hi")))
    expect logs.all(log => log == logs[0])
    expect logs[0].lines().sorted() == ["<ann> hi", "<bo> hi", "<cy> hi"]
  })
}

test "a flood of lines is slowed down" {
  with_server(() => {
    _ = board("ann")
    expect send("ann", "say hi\n".repeat(29) + "say hi").count("<ann>") == 20
    wait(5s)
    expect receive("ann").count("<ann>") == 10
  })
}

// ## Saving and stopping

test "what can't be saved isn't announced" {
  with_server(() => {
    _ = board("ann")
    set_disk_fault(:full)
    expect send("ann", "say one").starts_with("The game can't be saved just now")
    set_disk_fault(:ok)
    expect send("ann", "say two") == "<ann> two\n"
  })
}

test "a shutdown doesn't wait for an idle player" {
  with_server(() => {
    _ = board("ann")
    since = checkpoint()
    send_sigterm()
    expect since.exit_codes() == [0]
    expect checkpoint().at - since.at < 1_000
    expect receive("ann") == "The server is stopping. The game is saved.\n"
  })
}

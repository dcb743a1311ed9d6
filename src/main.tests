// Scenes of a first session, boarding and talking. Those in scenes/ cover the rest of the game.
import tasks
import server/scenarios { close, wait, write_bytes }
import ./scenes/helpers {
  board, board_all, listen, receive, send, send_in_crowd, with_server, with_still_server,
}

with scenarios

test "the first session in README.md runs as it's shown" {
  with_still_server(() => {
    var session = receive("ann")
    for line in ["ann", "steer 200", "build roomy medium", "who", "quit"] {
      session += "> {line}\n{send("ann", line)}"
    }

    expect session == """
      CREW OF THE NAUTILUS SHELL
      What's your name?
      > ann
      Welcome aboard, ann.
      Raise this nautilus to full size, one chamber at a time. Each takes food, and is
      sealed full of liquid that drags us down until it's pumped out. Food is richer
      deeper down, but the weakest wall decides how deep we can go.
      Try steer 200, then plans. Type help for all the commands.
      [0:00] depth 50 m of 750 m, steady | tilt 1 deg nose up | food 200
        Weight  0 mg heavier than water: balanced
        Trim    level enough
        Jet     off
        Prey    krill, worth 1 food a second (shrimp from 100 m down, worth 3)
        Pumps   6 of 6 shares free
        Shell   40% of full size, and nothing is being built
      > steer 200
      ann steers for 200 m.
      > build roomy medium
      ann begins chamber 8: roomy, with a medium wall that bears 460 m.
      > who
      Aboard: ann (builder).
      > quit
      Goodbye.

      """
  })
}

// ## Boarding

test "a name is taken until its player leaves" {
  with_still_server(() => {
    _ = board("ann")
    expect send("other", "ANN").ends_with("Someone called ann is aboard.\nWhat's your name?\n")
    expect send("other", "bo").contains("Welcome aboard, bo.")
    expect send("ann", "who") == "bo comes aboard.\nAboard: ann (hunter), bo (hunter).\n"

    close("ann")
    expect receive("other") == "ann leaves.\n"
    expect board("ann").contains("Welcome aboard, ann.")
  })
}

test "of two players who ask for one name at once, one gets it" {
  with_still_server(() => {
    replies =
      simulate(only: [], () => tasks.map(["first", "second"], line => send_in_crowd(line, "ann")))
    expect replies.count(reply => reply.contains("Welcome aboard")) == 1
  })
}

test "of nine players who come at once, eight get a berth" {
  with_still_server(() => {
    players = ["aa", "bb", "cc", "dd", "ee", "ff", "gg", "hh", "ii"]
    replies = simulate(only: [], () => tasks.map(players, player => send_in_crowd(player, player)))
    expect replies.count(reply => reply.contains("Welcome aboard")) == 8
    expect replies.count(reply => reply.contains("All 8 berths are taken.")) == 1
  })
}

test "a player who stays quiet gives up their berth" {
  with_still_server(() => {
    _ = board("ann")
    wait(16m)
    expect receive("ann").ends_with("You've been quiet for too long. Goodbye.\n")
    _ = board("bo")
    expect send("bo", "who") == "Aboard: bo (hunter).\n"
  })
}

test "the log's news doesn't keep a quiet player aboard" {
  with_server(() => {
    _ = board("ann")
    for _ in 0..14 { expect not listen("ann", 60).contains("Goodbye") }
    expect listen("ann", 70).ends_with("You've been quiet for too long. Goodbye.\n")
  })
}

test "a player who pauses partway through a line has the same 15 minutes" {
  with_server(() => {
    _ = board("ann")
    _ = write_bytes("ann", each("say hi", "x".repeat(500)), 200ms)
    for _ in 0..14 { expect not listen("ann", 60).contains("Goodbye") }
    expect listen("ann", 70).ends_with("You've been quiet for too long. Goodbye.\n")
  })
}

test "a line may be typed as slowly as a player likes" {
  with_still_server(() => {
    _ = board("ann")
    for piece in ["sa", "y h"] {
      _ = write_bytes("ann", piece, 200ms)
      wait(14m)
    }

    expect send("ann", "i") == "<ann> hi\n"
  })
}

// ## Talking

test "the crew hears what a player says" {
  with_still_server(() => {
    expect board("ann").contains("Welcome aboard, ann.")
    _ = board("bo")
    expect send("bo", "say Hello\r") == "<bo> Hello\n"
    expect receive("ann").ends_with("<bo> Hello\n")
  })
}

test "a bad name closes the connection, and the lines after it aren't run" {
  with_still_server(() => {
    _ = board("ann")
    reply = write_bytes("stranger", "EHLO example\nsay hi\n", 1s)
    expect reply.bytes().ends_with("A name is 2 to 12 letters, from a to z.\n")
    expect reply.is_closed()
    expect receive("ann") == ""
  })
}

test "a name that's too long closes the connection, and the crew isn't told" {
  with_still_server(() => {
    _ = board("ann")
    reply = write_bytes("stranger", "{"x".repeat(401)}\n", 1s)
    expect reply.bytes().ends_with("What's your name?\nThat line is too long.\n")
    expect reply.is_closed()
    expect receive("ann") == ""
  })
}

test "a blank line gets no answer, and a command that's incomplete or wrong gets advice" {
  with_still_server(() => {
    _ = board("ann")
    expect send("ann", "") == "" and send("ann", "   ") == ""
    expect send("ann", "say") == "Say what?\n"
    expect send("ann", "steer 901")
      == "Steer for a depth from 0 to 900, as in steer 120, or steer off.\n"
    expect send("ann", "flood 7 12%")
      == "That chamber is already that full. To take liquid out, use pump.\n"
    expect send("ann", "pump 3 0") == "ann stops the pump in chamber 3.\n"
  })
}

test "a mistake doesn't end a player's game, but quit does" {
  with_still_server(() => {
    _ = board("ann")
    expect send("ann", "dance") == "That isn't a command. Type help for the list.\n"
    expect send("ann", "say {"x".repeat(5_000)}") == "That line is too long.\n"
    help = send("ann", "help")
    expect ["say TEXT", "balance N", "level N", "trim", "hush off"].all(
      usage => help.contains(usage)
    )
    expect write_bytes("ann", "quit\n", 1s).is_closed()
  })
}

test "no part of a line that's too long is run, but the next line is" {
  with_still_server(() => {
    _ = board("ann")
    expect send("ann", "say {"x".repeat(396)}") == "<ann> {"x".repeat(396)}\n"
    expect send("ann", "say {"x".repeat(397)}") == "That line is too long.\n"
    expect write_bytes("ann", "x".repeat(500), 500ms).bytes().is_empty()
    expect send("ann", "say one\nsay two") == "That line is too long.\n<ann> two\n"
  })
}

test "players who talk at once all read the same log" {
  with_still_server(() => {
    players = ["ann", "bo", "cy"]
    board_all(players)
    logs = simulate(only: [], () => tasks.map(players, player => send_in_crowd(player, "say hi")))
    expect logs.all(log => log == logs[0])
    expect logs[0].lines().sorted() == ["<ann> hi", "<bo> hi", "<cy> hi"]
  })
}

test "a flood of lines is slowed down" {
  with_still_server(() => {
    _ = board("ann")
    expect send("ann", "say hi\n".repeat(29) + "say hi").count("<ann>") == 20
    wait(5s)
    expect receive("ann").count("<ann>") == 10
  })
}

// Scenes of holding the log back, and of catching up on it.
import tasks
import server/scenarios { close, set_disk_fault, wait, write_bytes }
import ./helpers {
  back, board, board_all, dive_toward_danger, held, listen, not_held, receive, seconds_to_danger,
  seconds_to_end, send, send_in_crowd, start_dive, with_server, with_still_server,
}

with scenarios

fn board_both_and_hush_ann() {
  board_all(["ann", "bo"])
  expect send("ann", "hush") == held
}

// Adds this many entries to the log, and returns what ann should get when she catches up on them.
fn let_bo_talk(count: Size) -> Text {
  numbers = List.filled_by(count, number => number)
  _ = write_bytes("bo", numbers.map(number => "say {number}\n").join(""), 200ms)
  wait(10m)
  if count <= 1_000 { return numbers.map(number => "<bo> {number}\n").join("") }
  "You fell behind, and missed some of the log.\n{send("ann", "look").cut('\n').0}\n"
}

test "a hushed player gets nothing, and then just what the others have had" {
  with_server(() => {
    board_both_and_hush_ann()
    expect send("bo", "say hello") == "<bo> hello\n"
    expect send("bo", "steer 60") == "bo steers for 60 m.\n"
    expect listen("ann", 25) == ""
    readings = receive("bo")
    expect readings.lines().map(line => line.cut(' ').0) == ["[0:10]", "[0:20]"]

    expect send("ann", "hush off") == "{back}<bo> hello\nbo steers for 60 m.\n{readings}"
    expect receive("bo") == ""
    later = listen("ann", 10)
    expect later.contains("[0:30]") and later == receive("bo")
  })
}

test "questions, mistakes, refused orders and another hush leave the log held" {
  with_still_server(() => {
    board_both_and_hush_ann()
    _ = send("bo", "say hello")
    for question in ["plans", "trim", "who", "look", "shell", "log", "past", "help"] {
      answer = send("ann", question)
      expect answer != "" and answer == send("bo", question)
    }

    expect send("ann", "dance") == "That isn't a command. Type help for the list.\n"
    expect send("ann", "pump 1")
      == "That chamber is already that dry. To let liquid in, use flood.\n"
    expect send("ann", "hush 5") == "Type hush, or hush off.\n"
    expect send("ann", "say {"x".repeat(500)}") == "That line is too long.\n"
    expect send("ann", "hush") == held
    expect send("ann", "hush off") == "{back}<bo> hello\n"
  })
}

test "an order that's obeyed ends the hush, and its line comes in its place" {
  with_still_server(() => {
    board_both_and_hush_ann()
    _ = send("bo", "say hello")
    (order, line) = each(("hunt", "ann goes hunting.\n"), ("say hi", "<ann> hi\n"))
    expect send("ann", order) == "{back}<bo> hello\n{line}"
    expect send("ann", "hush off") == not_held
    expect receive("bo") == line
  })
}

test "an order that can't be saved leaves the log held" {
  with_still_server(() => {
    board_both_and_hush_ann()
    _ = send("bo", "say hello")
    set_disk_fault(:full)
    expect send("ann", "hunt").starts_with("The game can't be saved just now")
    expect send("ann", "hush off") == "{back}<bo> hello\n"
  })
}

test "a hushed builder goes on building, and catches up on the seal" {
  with_server(() => {
    board_all(["ann", "bo"])
    for line in ["steer 50", "build roomy medium"] { _ = send("ann", line) }
    _ = receive("bo")
    expect send("ann", "hush") == held
    early = listen("bo", 23)
    expect not early.contains("is sealed")
    seal = listen("bo", 2)
    expect seal.contains("100%  ann\n")
    expect seal.contains(
      "Chamber 8 is sealed, full of liquid. Type balance 8, or trim to see the choices.\n"
    )
    expect send("ann", "hush off") == back + early + seal
  })
}

test "a hush lasts only for its connection" {
  with_still_server(() => {
    board_both_and_hush_ann()
    _ = send("bo", "say hello")
    expect send("ann", "quit") == "Goodbye.\n"
    close("ann")
    expect not (board("ann") + receive("ann")).contains("hello")
    _ = send("bo", "say again")
    expect receive("ann") == "<bo> again\n"
  })
}

test "a hushed player who has missed more than the log keeps is told so" {
  set_time_limit(120s)
  with_still_server(() => {
    board_both_and_hush_ann()
    missed = let_bo_talk(each(1_000, 1_001))
    expect send("ann", "hush off") == back + missed
    expect send("ann", "say hi") == "<ann> hi\n"
  })
}

test "an order that ends a long hush brings what hush off would have, and then its own line" {
  set_time_limit(120s)
  with_still_server(() => {
    board_both_and_hush_ann()
    missed = let_bo_talk(each(1_000, 1_001, 1_100))
    expect send("ann", "steer 900")
      == "{back}{missed}ann steers for 900 m.\n"
        + "!! WARNING: that's past the 750 m that the shell can bear.\n"
    expect send("ann", "say hi") == "<ann> hi\n"
  })
}

test "a hush works once the voyage is over" {
  with_server(() => {
    board_all(["ann", "bo"])
    _ = send("bo", "steer 800")
    expect listen("ann", seconds_to_end).contains("implodes")
    expect send("ann", "hush") == held
    _ = send("bo", "say oops")
    expect send("ann", "hunt") == "This voyage is over. Type hatch to begin the next.\n"
    expect send("ann", "hatch").starts_with("{back}<bo> oops\nann hatches nautilus 2.\n")
  })
}

test "a hushed player has the usual 15 minutes" {
  with_server(() => {
    _ = board("ann")
    expect send("ann", "hush") == held
    expect listen("ann", 14 * 60) == ""
    expect listen("ann", 70) == "You've been quiet for too long. Goodbye.\n"
  })
}

test "a warning ends a hush, with time to save the nautilus" {
  with_server(() => {
    board_both_and_hush_ann()
    _ = send("bo", "steer 800")
    expect listen("ann", seconds_to_danger - 2) == ""
    log = listen("ann", 3)
    expect log.ends_with("!! WARNING: chamber 1 bears only 750 m. That's 60 m below us.\n")
    expect log
      == "{back}bo steers for 800 m.\n"
        + "!! WARNING: that's past the 750 m that the shell can bear.\n{receive("bo")}"

    close("bo")
    expect listen("ann", 8).contains("That's 28 m below us.")
    expect send("ann", "hush off") == not_held
    _ = send("ann", "steer 600")
    expect listen("ann", 30).contains("We're out of danger.")
  })
}

test "a hushed player who is alone, and partway through a line, is still warned" {
  with_server(() => {
    start_dive(800)
    expect send("ann", "hush") == held
    _ = write_bytes("ann", "say {"x".repeat(each(10, 500))}", 200ms)
    log = listen("ann", seconds_to_danger + 3)
    expect log.starts_with(back) and log.contains("That's 60 m below us.")
  })
}

test "a player who hushes again and again during a dive gets every warning, once" {
  with_server(() => {
    dive_toward_danger(seconds_left: 5)

    // This is enough to be slowed down for the whole of the danger.
    log = send("ann", "hush\n".repeat(70)) + listen("ann", 30)

    // The readings at 2:40 and 2:50 each repeat one.
    warnings = log.lines().filter(line => line.starts_with("!!"))
    expect warnings.join("\n")
      == [60, 60, 48, 40, 28, 20, 20, 8, 0]
        .map(left => "!! WARNING: chamber 1 bears only 750 m. That's {left} m below us.")
        .join("\n")
  })
}

test "a hush in danger lasts until the readings repeat the warning" {
  with_server(() => {
    board_all(["ann", "bo"])
    _ = send("bo", "steer 700")
    expect listen("ann", seconds_to_danger + 12).contains("[2:50] depth 700 m")
    expect send("ann", "hush") == held
    _ = send("bo", "say hello")
    expect listen("ann", 5) == ""
    log = listen("ann", 5)
    expect log.starts_with("{back}<bo> hello\n[3:00] depth 700 m")
    expect log.ends_with("That's 50 m below us.\n")
  })
}

test "nobody can end another's hush by quoting a warning" {
  with_still_server(() => {
    board_both_and_hush_ann()
    _ = send("bo", "say !! WARNING: chamber 1 bears only 750 m. That's 60 m below us.")
    expect receive("ann") == ""
  })
}

test "players who hush, talk and catch up at once all read the same log" {
  with_still_server(() => {
    scripts = [
      ("ann", "hush\nhush off\nhush\nsay one\nhush\nhush off"),
      ("bo", "say two\nhush\nhush\nsay three"),
      ("cy", "say four\nsay five"),
    ]
    board_all(["ann", "bo", "cy"])

    replies = simulate(
      only: [],
      () => tasks.map(scripts, ((player, lines)) => send_in_crowd(player, lines)),
    )
    log = replies[2]
    expect log.lines().sorted() == ["<ann> one", "<bo> three", "<bo> two", "<cy> five", "<cy> four"]
    expect replies.map(reply => reply.count(back)) == [3, 1, 0]
    expect replies.all(reply => reply.replace(held, "").replace(back, "") == log)
  })
}

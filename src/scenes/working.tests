// Scenes of the crew at work.
import tasks
import server/scenarios { close, power_loss, set_disk_fault, start, wait, write_bytes }
import ./helpers {
  board, board_all, listen, receive, send, send_in_crowd, with_server, with_still_server,
}

with scenarios

// ## Pumping

test "a pump works until its chamber reaches the level that was ordered" {
  with_server(() => {
    _ = board("ann")
    expect send("ann", "flood 1 2 50%")
      == "ann sets 2 shares to flooding chamber 1, until it's 50% full.\n"
    expect send("ann", "look").contains("4 of 6 shares free, 2 flooding chamber 1")
    expect listen("ann", 10).contains("Chamber 1 is now 50% full, and its shares are free.")
    expect send("ann", "look").contains("37 mg heavier than water: pulls down at 1.1 m/s")
  })
}

test "players who grab the pumps at once can't take more shares than there are" {
  with_still_server(() => {
    players = ["ann", "bo", "cy"]
    board_all(players)

    replies = simulate(
      only: [],
      () => tasks.map_index(3, i => send_in_crowd(players[i], "flood {i + 1} 3")),
    )
    expect replies.count(reply => reply.contains("Too few shares are free.")) == 1
    expect send("ann", "look").contains("0 of 6 shares free")
  })
}

test "players who pump, balance and level at once can't take more shares than there are" {
  with_still_server(() => {
    orders = [("ann", "flood 2 3"), ("bo", "balance 7 3"), ("cy", "level 1 3")]
    board_all(["ann", "bo", "cy"])

    replies =
      simulate(only: [], () => tasks.map(orders, ((player, line)) => send_in_crowd(player, line)))
    expect replies.count(reply => reply.contains("Too few shares are free.")) == 1
    expect send("ann", "look").contains("0 of 6 shares free")
  })
}

test "trim is shown only to the asker, and neither it nor a refused order is logged" {
  with_still_server(() => {
    board_all(["bo", "ann"])
    before = send("ann", "look")

    expect send("ann", "trim").contains("7     8      13%    1 s  balanced  1 up")
    expect send("ann", "level 3").starts_with("A chamber at 6 or 12 o'clock can't level")
    expect send("ann", "balance 1").contains("it's already dry")
    expect send("ann", "balance 9") == "There's no such chamber.\n"
    expect send("ann", "balance 7 30%").contains("no percentage")
    expect receive("bo") == "" and send("ann", "look") == before
  })
}

test "an order to balance outlasts a restart" {
  with_server(() => {
    _ = board("ann")
    for line in ["steer 50", "build roomy medium"] { _ = send("ann", line) }
    expect listen("ann", 25).contains("Chamber 8 is sealed")
    expect send("ann", "balance 8").contains("ann sets 6 shares to balancing with chamber 8.\n")
    expect not listen("ann", 10).contains("stops at")
    power_loss()
    close("ann")
    start([])

    expect board("ann").contains("6 balancing with chamber 8")
    expect listen("ann", 40)
      .contains("Chamber 8 stops at 15% full: balanced, tilt 5 deg nose up.\n")
  })
}

// ## Hunting

test "a larger crew catches more" {
  with_server(() => {
    expect board("ann").contains("krill, worth 1 food a second (shrimp from 100 m down, worth 3)")
    expect listen("ann", 10).contains("food 210")
    _ = board("bo")
    expect listen("ann", 10).contains("food 230")
  })
}

test "the crew can follow a scent to its feast" {
  with_server(() => {
    _ = board("ann")
    (_, scent) = listen("ann", 30).cut_text("We smell a feast at ")
    depth = (scent else "").cut(' ').0
    expect send("ann", "steer {depth}").contains("ann steers for {depth} m.")
    expect listen("ann", 50).contains("The hunters seize the feast")
  })
}

// ## Building

test "look shows a chamber that's begun, and its food is lost if it's scrapped" {
  with_still_server(() => {
    _ = board("ann")
    _ = send("ann", "build vast thick")
    expect send("ann", "look").lines() == [
      "[0:00] depth 50 m of 750 m, steady | tilt 1 deg nose up | food 90",
      "  Weight  0 mg heavier than water: balanced",
      "  Trim    level enough",
      "  Jet     off",
      "  Prey    krill, worth 1 food a second (shrimp from 100 m down, worth 3)",
      "  Pumps   6 of 6 shares free",
      "  Shell   40% of full size, and chamber 8 needs 35 s more work",
    ]

    _ = send("ann", "scrap")
    expect send("ann", "build vast thick")
      == "There isn't enough food for that. Type plans to see what it costs.\n"
  })
}

test "two builders finish a chamber in half the time" {
  with_server(() => {
    board_all(["ann", "bo"])

    expect send("ann", "plans")
      .contains("roomy medium  0.31 ml  0.50 mm  460 m    89  25 s  pulls down at 5.9 m/s")
    expect send("ann", "build").contains("No chamber is being built.")
    expect send("ann", "build roomy medium")
      .contains("ann begins chamber 8: roomy, with a medium wall that bears 460 m.")
    expect send("bo", "build").contains("bo joins the builders.")
    expect not listen("ann", 11).contains("is sealed")
    expect listen("ann", 3).contains("Chamber 8 is sealed, full of liquid.")

    _ = send("bo", "hunt")
    expect send("bo", "who").contains("Aboard: ann (builder), bo (hunter).")
  })
}

test "the log's cutaway names a builder who has left, and not a hunter" {
  with_server(() => {
    board_all(["ann", "bo", "cy"])

    _ = send("bo", "build roomy medium")
    wait(3s)
    close("bo")
    _ = send("ann", "build")
    row = "      8        8  0.31 ml  0.50 mm  460 m  100%  bo, ann\n"
    expect listen("cy", 25).contains(row)
    expect send("cy", "shell").contains(row)

    _ = board("di")
    log = send("di", "log")
    expect log.contains("\n  bo leaves.\n") and log.contains(row)
    expect log.contains("of 460 m, sinking") and log.contains("deg nose up")
  })
}

test "a builder who stops just before a chamber is begun isn't named, even on a slow disk" {
  with_server(() => {
    board_all(["ann", "bo"])

    _ = send("bo", "build snug thin")
    _ = send("bo", "scrap")
    _ = receive("ann")
    set_disk_fault(:slow(700ms))
    wait(200ms * each(0..5))  // So that a second of the game falls due at each stage of saving.
    _ = write_bytes("bo", each("hunt\n", "quit\n"), 10ms)
    _ = write_bytes("ann", "build snug thin\n", 10ms)
    wait(5s)
    set_disk_fault(:ok)

    log = listen("ann", 15)
    expect log.starts_with("bo ") and log.contains("100%  ann\n")
  })
}

test "when two players begin a chamber at once, one is begun and paid for" {
  with_still_server(() => {
    players = ["ann", "bo"]
    board_all(players)

    replies = simulate(
      only: [],
      () => tasks.map(players, player => send_in_crowd(player, "build roomy medium")),
    )
    expect replies.count(reply => reply.contains("A chamber is already being built.")) == 1
    expect send("ann", "look").contains("food 111")
    expect send("ann", "who").count("builder") == 1
    expect send("ann", "scrap") == "ann scraps the unsealed chamber.\n"
  })
}

// Scenes of diving: the warnings, and the time that they give to act.
import tasks
import server/scenarios { close, kill, set_disk_fault, start, wait, write_bytes }
import ./helpers {
  back, board, board_all, board_in_stall, clock_seen_by, dive_to_the_brink, dive_toward_danger,
  held, listen, listen_for, Pause, receive, Regular, Regulars, saved_again, seconds_to_danger,
  seconds_to_rest, send, start_dive, with_server, with_still_server,
}

with scenarios

fn expect_time_to_save_it(player: Str) {
  expect not listen(player, 17).contains("!!")
  _ = send(player, "steer 600")
  expect listen(player, 30).contains("We're out of danger.")
}

test "the log shows depth and tilt as the nautilus dives" {
  with_server(() => {
    expect board("ann").contains("[0:00] depth 50 m of 750 m, steady | tilt 1 deg nose up")
    expect send("ann", "steer 300") == "ann steers for 300 m.\n"
    expect listen("ann", 10).contains("[0:10] depth 90 m of 750 m, sinking 4.0 m/s | tilt 1 deg")
  })
}

test "the answer to log leaves out the warning that came with an order to steer" {
  with_still_server(() => {
    start_dive(900)
    log = send("ann", "log")
    expect log.starts_with("Lately:\n  ann comes aboard.\n  ann steers for 900 m.\nCutaway of ")
    expect not log.contains("!!")
  })
}

test "everyone is warned before the shell implodes, even someone who boards late" {
  with_server(() => {
    _ = board("ann")
    expect send("ann", "hatch") == "This nautilus still needs its crew.\n"
    expect send("ann", "steer 800").contains("!! WARNING: that's past the 750 m")
    expect listen("ann", seconds_to_danger + 2)
      .contains("!! WARNING: chamber 1 bears only 750 m. That's 60 m below us.")
    expect board("bo").contains("!! WARNING: chamber 1 bears only 750 m.")
    expect not listen("ann", 10).contains("implodes")
    expect listen("bo", 10).contains("Chamber 1 gives way below 750 m, and the shell implodes.")

    expect send("bo", "steer 0") == "This voyage is over. Type hatch to begin the next.\n"
    expect send("bo", "hatch").starts_with("bo hatches nautilus 2.\n[0:00] depth 50 m")
    expect send("bo", "past").contains("Nautilus 1 imploded at 2:56, with 7 chambers.")
    expect send("bo", "past 1").contains("Cutaway of nautilus 1, with 7 chambers")
    expect send("bo", "past 2").contains("No earlier voyage has that number.")
  })
}

test "a seal that puts the course past the limit brings a warning, which ends a hush" {
  with_server(() => {
    board_all(["ann", "bo"])
    for line in ["steer 400", "build snug thin"] { _ = send("ann", line) }
    _ = receive("bo")
    expect send("ann", "hush") == held
    expect listen("ann", 13) == ""
    wait(2s)

    log = receive("bo")
    expect log.contains("\nCutaway of nautilus 1, with 8 chambers")
    expect log.contains(
      "100%  ann\n"
        + "Chamber 8 is sealed, full of liquid. Type balance 8, or trim to see the choices.\n"
        + "!! WARNING: we're steering for 400 m, past the 280 m that the shell can bear.\n"
        + "[0:15] depth 110 m of 280 m"
    )
    expect receive("ann") == back + log
    expect send("ann", "look").contains("steering for 400 m")
  })
}

test "players who all talk during a dive each get every warning, before the end" {
  with_server(() => {
    players = ["ann", "bo", "cy"]
    board_all(players)
    _ = send("ann", "steer 800")
    wait(1s * (seconds_to_danger - 5))

    // Each sends enough to be slowed down for the whole of the danger.
    logs = tasks.map(players, player => send(player, "say dive\n".repeat(70)) + listen(player, 25))
    for log in logs {
      (before, after) = log.cut_text("the shell implodes")
      expect after is not none
      expect [60, 48, 40, 28, 20, 8, 0].all(left => before.contains("That's {left} m below us."))
    }
  })
}

test "a player who is partway through a line, however long, is still warned" {
  with_server(() => {
    dive_toward_danger(seconds_left: 20)
    _ = write_bytes("ann", "say {"x".repeat(each(10, 500, 50_000))}", 200ms)
    expect listen("ann", 25).contains("That's 60 m below us.")
  })
}

test "someone who boards a nautilus that was left on the brink has time to save it" {
  with_server(() => {
    dive_to_the_brink()
    close("ann")
    wait(each(10ms, 1m))  // The first is so short that no second finds the nautilus empty.

    expect board("bo").contains("!! WARNING: chamber 1 bears only 750 m. That's 4 m below us.")
    expect listen("bo", 18) == ""
    _ = send("bo", "steer 600")
    expect listen("bo", 30).contains("We're out of danger.")
  })
}

test "time waits for 20 seconds aboard a nautilus in danger, and no longer" {
  with_server(() => {
    dive_to_the_brink()
    close("ann")
    wait(1m)

    _ = board("bo")
    wait(19.5s)
    expect receive("bo") == ""
    expect listen("bo", 1).contains("That's 0 m below us.")
  })
}

test "a slow disk doesn't use up a newcomer's time before they're warned" {
  with_server(() => {
    dive_to_the_brink()
    close("ann")
    wait(1m)
    set_disk_fault(:slow(25s))
    expect board_in_stall("bo").contains("That's 4 m below us.")
    expect_time_to_save_it("bo")
  })
}

test "a full disk doesn't use up a newcomer's time while their orders are refused" {
  with_server(() => {
    dive_to_the_brink()
    close("ann")
    wait(1m)
    set_disk_fault(:full)
    expect board("bo").contains("That's 4 m below us.")
    expect send("bo", "steer 600").starts_with("The game can't be saved just now")
    wait(30s)
    set_disk_fault(:ok)
    news = listen_for("bo", "That's 4 m below us.")
    expect news.starts_with("bo comes aboard.\n{saved_again}[2:54]") and news.count("!!") == 1
    expect_time_to_save_it("bo")
  })
}

test "a newcomer has time to act, even if the last player's leaving is still being saved" {
  with_server(() => {
    dive_to_the_brink()
    set_disk_fault(:slow(300ms))
    close("ann")
    expect board_in_stall("bo").contains("That's 4 m below us.")
    expect_time_to_save_it("bo")
  })
}

test "a newcomer has time to act if those who've had the warning leave" {
  with_server(() => {
    dive_to_the_brink()
    expect board("bo").contains("That's 4 m below us.")
    close("ann")
    expect_time_to_save_it("bo")
  })
}

type Happening = comes(Regular) | goes(Regular) | passes(Pause) | restart
type History = List<Happening> where it.size <= 6
type DiskTrouble = well | full(Pause) | stalls(Pause)

test "whatever came before, a player who's left alone in danger has time to act, and no more" (
  history: History,
  trouble: DiskTrouble,
  do_others_go_first: Bool,
) {
  set_time_limit(120s)
  with_server(() => {
    start_dive(700)
    wait(1s * seconds_to_rest)
    var others = Regulars { aboard: Set.of([Regular.ann]) }
    for happening in history {
      match happening {
        :comes(player) => others.come(player)
        :goes(player) => others.go(player)
        :passes(seconds) => wait(1s * seconds)
        :restart => {
          kill()
          others.all_go()
          start([])
        }
      }
    }

    if trouble is :full(_) { set_disk_fault(:full) }
    if trouble is :stalls(seconds) { set_disk_fault(:slow(1s * seconds)) }
    if do_others_go_first { others.all_go() }
    greeting = if trouble is :stalls(_) { board_in_stall("cy") } else { board("cy") }
    expect greeting.contains("!! WARNING: ")
    others.all_go()
    if trouble is :full(seconds) { wait(1s * seconds) }
    set_disk_fault(:ok)

    warned_at = clock_seen_by("cy")
    wait(17s)
    expect clock_seen_by("cy") == warned_at
    wait(5s)
    expect clock_seen_by("cy") != warned_at
  })
}

test "no time passes while nobody is aboard" {
  with_server(() => {
    start_dive(800)
    close("ann")
    wait(5m)
    expect board("bo").contains("[0:00] depth 50 m")
  })
}

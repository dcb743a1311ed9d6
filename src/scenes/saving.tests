// Scenes of crashes, failed saves and stopping.
import server/scenarios {
  checkpoint, close, kill, power_loss, send_sigterm, set_disk_fault, start, wait, write_bytes,
  write_bytes_until,
}
import ./helpers {
  board, board_all, clock_seen_by, dive_toward_danger, listen, listen_for, Pause, receive, Regular,
  Regulars, saved_again, seconds_to_end, seconds_to_rest, send, start_dive, with_server,
  with_still_server,
}

with scenarios

test "the voyage goes on from where the log left it when the power failed" {
  with_server(() => {
    start_dive(300)
    expect listen("ann", 10).contains("[0:10] depth 90 m")
    power_loss()
    close("ann")
    start([])
    greeting = board("ann")
    expect greeting.contains("[0:10] depth 90 m") and greeting.contains("steering for 300 m")
  })
}

// This runs many times, each with a different fault: a crash, a power loss, a full disk or a failed
// sync, at each write and sync in turn.
test "whatever fails, a chamber is paid for only if it's begun, and one in the log is kept" {
  with_still_server(() => {
    _ = board("ann")
    reply = simulate(() => send("ann", "build roomy medium"))

    greeting = board("bo")
    was_saved =
      greeting.contains("food 111") and greeting.contains("chamber 8 needs 25 s more work")
    was_dropped = greeting.contains("food 200") and greeting.contains("nothing is being built")
    expect was_saved or (was_dropped and not reply.contains("ann begins chamber 8"))
  })
}

test "a player who boards during a slow save is greeted with what it saved" {
  with_still_server(() => {
    _ = board("ann")
    set_disk_fault(:slow(700ms))
    expect send("ann", "build roomy medium") == ""
    set_disk_fault(:ok)
    expect board("bo").contains("chamber 8 needs 25 s more work")
  })
}

// This too runs with a fault at each write and sync, but here they're those of the game's seconds.
test "whatever fails, a chamber that an onlooker saw sealed is kept, with its builders" {
  set_time_limit(120s)
  with_server(() => {
    board_all(["ann", "bo"])
    _ = send("ann", "build snug thin")
    expect not listen("bo", 13).contains("is sealed")
    seen = simulate(() => write_bytes("bo", "", 3s).bytes().utf8_lossy())
    power_loss()
    start([])

    _ = board("cy")
    log = send("cy", "log")
    is_kept = log.contains("100%  ann\n")
    expect is_kept == log.contains("Chamber 8 is sealed")
    expect is_kept or not seen.contains("Chamber 8 is sealed")
    expect is_kept or send("cy", "look").contains("chamber 8 needs")
  })
}

test "a disk that stalls in danger doesn't use up the time that a warning gives" {
  with_server(() => {
    dive_toward_danger(seconds_left: 5)
    set_disk_fault(:slow(1m))
    wait(2m)
    set_disk_fault(:ok)
    _ = write_bytes_until("ann", "", 2m, reply => reply.bytes().contains("60 m below us"))
    log = listen("ann", 12)
    expect log.contains("20 m below us") and not log.contains("implodes")
  })
}

test "time stands still while it can't be saved" {
  with_server(() => {
    start_dive(800)
    set_disk_fault(:full)
    expect listen("ann", 300) == ""
    set_disk_fault(:ok)
    expect listen("ann", 12).contains("[0:10] depth 90 m")
  })
}

test "a crew in danger is told when saves work again, and has time to turn back" {
  with_server(() => {
    start_dive(900)
    _ = listen_for("ann", "That's 60 m below us.")
    set_disk_fault(each(:full, :error))
    wait(5s)
    expect send("ann", "steer 0") == "The game can't be saved just now, so that wasn't done.\n"

    set_disk_fault(:ok)
    news = listen_for("ann", "below us.")
    expect news.starts_with("{saved_again}[2:40] depth 690 m") and news.lines().size == 3
    expect news.ends_with("\n!! WARNING: chamber 1 bears only 750 m. That's 60 m below us.\n")
    wait(18s)
    expect send("ann", "steer 0") == "ann steers for 0 m.\n"
    wait(1s)
    expect send("ann", "look").starts_with("[2:40] depth 690 m")
    expect listen_for("ann", "danger") == "The creaking stops. We're out of danger.\n"
    expect send("ann", "look").starts_with("[2:41] depth 686 m")
  })
}

test "a crew that's safe is told once when saves work again, and time goes on at once" {
  with_server(() => {
    _ = board("ann")
    set_disk_fault(:full)
    wait(5s)
    set_disk_fault(:ok)
    expect listen_for("ann", "depth")
      == "{saved_again}[0:00] depth 50 m of 750 m, steady | tilt 1 deg nose up | food 200\n"
    expect clock_seen_by("ann") == "0:01"
    expect listen("ann", 5) == ""
    expect clock_seen_by("ann") == "0:06"
  })
}

// Saves fail for a while, and then work for a while.
data Outage { fails_for: Pause, works_for: Pause, is_ann_hushed: Bool, does_bo_come_or_go: Bool }

type Outages = List<Outage> where it.size <= 3

test "after any outage, the crew is told once, and has 20 seconds to act just if it's in danger" (
  outages: Outages,
  is_in_danger: Bool,
) {
  set_time_limit(120s)
  with_server(() => {
    start_dive(if is_in_danger { 690 } else { 689 })
    _ = listen("ann", seconds_to_rest)
    var others = Regulars {}
    for outage in outages {
      set_disk_fault(:full)
      stopped_at = clock_seen_by("ann")
      if outage.is_ann_hushed { _ = send("ann", "hush") }
      if outage.does_bo_come_or_go { others.come_or_go(:bo) }

      _ = listen("ann", outage.fails_for)
      set_disk_fault(:ok)
      news =
        listen_for("ann", "] depth", after_sending: if is_in_danger { "" } else { "hush off\n" })
      expect news.contains("{saved_again}[{stopped_at}] depth")
      expect news.contains("!! WARNING") == is_in_danger

      later = listen("ann", outage.works_for - 1)
      expect (news + later).count(saved_again) == 1
      expect (clock_seen_by("ann") == stopped_at) == (is_in_danger and outage.works_for <= 20)
    }
  })
}

test "what can't be saved isn't announced" {
  with_still_server(() => {
    _ = board("ann")
    set_disk_fault(:full)
    expect send("ann", "say one").starts_with("The game can't be saved just now")
    set_disk_fault(:ok)
    expect send("ann", "say two") == "<ann> two\n"
  })
}

test "those who came and went while nothing could be saved are logged once it can be" {
  with_server(() => {
    board_all(["ann", "bo"])
    set_disk_fault(:full)
    close("bo")
    _ = board("cy")
    expect send("ann", "who") == "Aboard: ann (hunter), cy (hunter).\n"
    set_disk_fault(:ok)
    expect listen("ann", 2) == "bo leaves.\ncy comes aboard.\n"
  })
}

test "once a voyage is over, the log still catches up on who came and went" {
  with_server(() => {
    board_all(["ann", "bo"])
    _ = send("bo", "steer 900")
    expect listen("ann", seconds_to_end).contains("implodes")
    set_disk_fault(:full)
    _ = send("bo", "quit")
    _ = board("cy")
    expect listen("ann", 5) == ""

    set_disk_fault(:ok)
    expect listen("ann", 2) == "bo leaves.\ncy comes aboard.\n"
    expect listen("ann", 30) == ""

    // No second of a voyage was lost, so the next one has nothing to announce.
    expect send("ann", "hatch").starts_with("ann hatches nautilus 2.\n")
    expect listen("ann", 5) == ""
  })
}

type Stage = safe | in_danger | imploded | hatched_again
type Visits = List<Regular> where it.size <= 5

// Each visit is a regular's coming or going. Cy only watches, and works out who's aboard from the
// log.
test "at any stage of a voyage, the log has the crew right within two seconds of an outage" (
  visits_before: Visits,
  visits_during: Visits,
  pause: Pause,
) {
  set_time_limit(120s)
  stage = each(Stage.all)
  with_server(() => {
    _ = board("cy")
    if stage is not :safe {
      _ = send("cy", if stage is :in_danger { "steer 700" } else { "steer 900" })
      wait(1s * seconds_to_end)
    }

    if stage is :hatched_again { _ = send("cy", "hatch") }
    var regulars = Regulars {}
    for player in visits_before { regulars.come_or_go(player) }
    set_disk_fault(:full, optional: true)
    for player in visits_during { regulars.come_or_go(player) }
    wait(1s * pause)
    set_disk_fault(:ok)

    log = listen("cy", 2)
    for player in Regular.all {
      stays = log.count("{player.name} comes aboard.") - log.count("{player.name} leaves.")
      expect stays == if regulars.aboard.has(player) { 1 } else { 0 }
    }
  })
}

test "a builder who was aboard at a crash does no more work" {
  with_server(() => {
    _ = board("ann")
    _ = send("ann", "build snug thin")
    kill()
    close("ann")
    start([])
    _ = board("ann")
    expect send("ann", "who") == "Aboard: ann (hunter).\n"
    expect not listen("ann", 20).contains("is sealed")
  })
}

test "whatever fails, a player's job is the one that the log last gave them" {
  with_still_server(() => {
    board_all(["ann", "bo"])
    _ = send("bo", "build snug thin")
    _ = simulate(() => send("bo", "hunt"))

    _ = board("cy")
    log = send("cy", "log")
    who = send("cy", "who")
    is_aboard = not log.contains("bo leaves.")
    expect who.contains("bo (hunter)") == (is_aboard and log.contains("bo goes hunting."))
    expect who.contains("bo (builder)") == (is_aboard and not log.contains("bo goes hunting."))
  })
}

test "a shutdown doesn't wait for an idle player" {
  with_still_server(() => {
    _ = board("ann")
    since = checkpoint()
    send_sigterm()
    expect since.exit_codes() == [0]
    expect checkpoint().at - since.at < 1_000
    expect receive("ann") == "The server is stopping. The game is saved.\n"
  })
}

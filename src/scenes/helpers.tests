// What the scenes share. A scene runs the real main on a simulated network, disk and clock.
import server/scenarios { close, set_disk_fault, wait, write_bytes, write_bytes_until }
import ../main

// ## The server

pub fn with_server(scenario: fn()) {
  scenarios.run(main.main, settings: ["--listen", "127.0.0.1:8090"], scenario)
}

// Here the game's time all but stands still, so that no readings come between the replies.
pub fn with_still_server(scenario: fn()) {
  scenarios.run(main.main, settings: ["--listen", "127.0.0.1:8090", "--tick", "24h"], scenario)
}

pub const held = "The log is held. Type hush off, or give an order, to catch up.\n"
pub const back = "The log is back.\n"
pub const not_held = "The log isn't held.\n"
pub const saved_again = "The game can be saved again, so orders work.\n"

// ## Sending and listening

// Sends a line on the named connection, which stays open, and returns what arrives soon after.
pub fn send(player: Str, line: Str) -> Text {
  write_bytes(player, "{line}\n", 500ms).bytes().utf8_lossy()
}

pub fn receive(player: Str) -> Text { write_bytes(player, "", 200ms).bytes().utf8_lossy() }

// Returns all that arrives in this many seconds.
pub fn listen(player: Str, seconds: Int) -> Text {
  wait(1s * seconds)
  receive(player)
}

// Returns what arrives, up to a moment after this text has.
pub fn listen_for(player: Str, text: Str, after_sending: Str = "") -> Text {
  reply = write_bytes_until(player, after_sending, 5m, reply => reply.bytes().contains(text))
  reply.bytes().utf8_lossy()
}

// Like `send`, for players who act at once. Their changes queue for the disk, so a reply may pause
// for longer than `send` waits. This reads for a whole second more.
pub fn send_in_crowd(player: Str, line: Str) -> Text { send(player, line) + listen(player, 1) }

// The time on the game's clock.
pub fn clock_seen_by(player: Str) -> Text {
  (_, shown) = send(player, "look").cut_last('[')
  (shown else "").cut(']').0
}

// ## Boarding

// Connects as this player, and returns the greeting, which waits for any save that's under way.
pub fn board(player: Str) -> Text { listen_for(player, "Welcome", after_sending: "{player}\n") }

// Boards these players in turn, and has each read the news of those who came later.
pub fn board_all(players: [Str]) {
  for player in players { _ = board(player) }
  for player in players[..players.size - 1] { _ = receive(player) }
}

// Boards while the disk is slow, and returns the greeting. Later saves aren't slowed.
pub fn board_in_stall(player: Str) -> Text {
  _ = write_bytes(player, "{player}\n", 10ms)
  set_disk_fault(:ok)
  listen_for(player, "Welcome")
}

// ## Coming and going

pub type Regular = ann | bo

// The regulars who are connected.
pub data Regulars { aboard: Set<Regular> = Set() }

pub fn Regulars.come(edit self, player: Regular) {
  if @aboard.add(player) { _ = board(player.name) }
}

pub fn Regulars.go(edit self, player: Regular) {
  if @aboard.swap_remove(player) { close(player.name) }
}

pub fn Regulars.come_or_go(edit self, player: Regular) {
  if @aboard.has(player) { @go(player) } else { @come(player) }
}

pub fn Regulars.all_go(edit self) {
  for player in @aboard.keys() { @go(player) }
}

// The seconds between one thing that happens and the next.
pub type Pause = Int where 1 <= it <= 30

// ## Diving
// A hatchling dives from 50 m at 4 m/s, and bears 750 m. These times are from the order to steer.

pub const seconds_to_danger = 160     // It comes to 690 m, and the first warning.
pub const seconds_to_implosion = 176  // It passes 750 m.

// These leave a little over, since each of the game's seconds runs a little late.
pub const seconds_to_rest = seconds_to_danger + 5    // A dive to 700 m or less has arrived.
pub const seconds_to_end = seconds_to_implosion + 4  // Any dive has arrived or imploded.

// Ann boards, and steers for this depth.
pub fn start_dive(meters: Int) {
  _ = board("ann")
  _ = send("ann", "steer {meters}")
}

// Ann boards and steers past the limit. This returns some seconds before the first warning.
pub fn dive_toward_danger(seconds_left: Int) {
  start_dive(800)
  wait(1s * (seconds_to_danger - seconds_left))
}

// Ann boards, and dives to two seconds from the end.
pub fn dive_to_the_brink() {
  start_dive(800)
  wait(1s * (seconds_to_implosion - 2) + 500ms)  // The half allows for seconds that run late.
}

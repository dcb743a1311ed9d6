import ./chamber { meter }
import ./crew { Hands }

test "a player who missed part of the log is still warned" {
  var state = State()
  state.nautilus.steer(:hold(700 * meter))
  for _ in 0..300 { _ = state.nautilus.tick(Hands { hunters: 1 }) }
  for _ in 0..1_001 { state.write_log("chatter") }

  expect news(state, 1).size == 1_000
  expect news(state, 0).join("\n").contains("!! WARNING: chamber 1 bears only 750 m.")
}

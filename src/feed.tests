import ./chamber { meter }
import ./crew { Hands }

type Burst = Int where 1 <= it <= 600
type Step = talk(Burst) | warn | hush | catch_up | send
type Steps = List<Step> where it.size <= 12

// The model keeps a queue of all that the player is owed, and never looks at the log.
test "a feed agrees with a plain queue" (steps: Steps) {
  var state = State(), owed = List<Text>(), is_hushed = false
  var log = Feed(state)
  for index, step in steps + [Step.catch_up, :send] {
    match step {
      :talk(count) => for number in 0..count {
        state.write_log("<bo> {index} {number}")
        owed.push("<bo> {index} {number}")
      }
      :warn => {
        state.write_log("!! WARNING: {index}")
        owed.push("!! WARNING: {index}")
      }
      :hush => {
        _ = log.hush()
        is_hushed = true
      }
      :catch_up => expect (log.end_hush() is not none) == replace(edit is_hushed, false)
      :send => {}
    }

    // Talk may pile up before it's sent. The next test has a warning that's buried in it.
    if step is not (:send | :warn) { continue }
    var expected = List<Text>()
    if step is :warn and replace(edit is_hushed, false) { expected.push("The log is back.") }
    if not is_hushed {
      if owed.size > 1_000 {
        owed = ["You fell behind, and missed some of the log.", report.readings(state.nautilus)]
      }

      expected.append(replace(edit owed, []))
    }

    expect log.take_news(state) == expected
  }
}

test "a hushed player who is too far behind for a warning's entry gets it with the readings" {
  var state = State()
  var log = Feed(state)
  _ = log.hush()
  state.nautilus.steer(:hold(700 * meter))
  for _ in 0..300 { _ = state.nautilus.tick(Hands { hunters: 1 }) }
  state.write_log(report.warning(state.nautilus))
  for _ in 0..1_000 { state.write_log("chatter") }

  news = log.take_news(state)
  expect news[..2] == ["The log is back.", "You fell behind, and missed some of the log."]
  expect news[2].ends_with("!! WARNING: chamber 1 bears only 750 m. That's 50 m below us.")
}

test "a warning that's still kept ends a hush, however many entries came with it" {
  var state = State()
  var log = Feed(state)
  _ = log.hush()
  for _ in 0..1_000 { state.write_log("chatter") }
  state.write_log(report.warning(state.nautilus))
  expect log.take_news(state).first() == "The log is back."
}

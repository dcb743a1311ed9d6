import ./chamber { meter }
import ./crew { Hands }
import ./entries { Entry }

type Burst = Int where 1 <= it <= 600
type Step = talk(Burst) | warn | hush | catch_up | order | send
type Steps = List<Step> where it.size <= 12

// Empties the model's queue, and returns what the player gets for it.
fn pay(edit owed: List<Text>, state: State) -> List<Text> {
  entries = replace(edit owed, [])
  if entries.size <= 1_000 { return entries }
  ["You fell behind, and missed some of the log.", report.readings(state.nautilus)]
}

// The model keeps a queue of all that the player is owed, and never looks at the log.
fn expect_as_plain_queue(steps: List<Step>) {
  var state = State(), owed = List<Text>(), is_hushed = false
  var feed = Feed(state)
  for index, step in steps + [Step.catch_up, :send] {
    match step {
      :talk(count) => for number in 0..count {
        state.write_log(Entry { text: "<bo> {index} {number}" })
        owed.push("<bo> {index} {number}")
      }
      :warn => {
        state.write_log(Entry { text: "!! WARNING: {index}", warning: :danger })
        owed.push("!! WARNING: {index}")
      }
      :hush => {
        _ = feed.hush()
        is_hushed = true
      }
      :catch_up => expect (feed.end_hush() is not none) == replace(edit is_hushed, false)
      :order => {
        before = copy state
        state.write_log(Entry { text: "<ann> {index}" })
        notice: List<Text> = if replace(edit is_hushed, false) { ["The log is back."] } else { [] }
        expect feed.take_news_of_order(before, state)
          == notice + pay(edit owed, before) + ["<ann> {index}"]
      }
      :send => {}
    }

    // Talk may pile up before it's sent. A test below has a warning that's buried in it.
    if step is not (:send | :warn) { continue }
    var expected = List<Text>()
    if step is :warn and replace(edit is_hushed, false) { expected.push("The log is back.") }
    if not is_hushed { expected.append(pay(edit owed, state)) }
    expect feed.take_news(state) == expected
  }
}

test "a feed agrees with a plain queue" (steps: Steps) { expect_as_plain_queue(steps) }

type Excess = Int where -5 <= it <= 5

test "a feed that's owed about as much as the log keeps agrees with a plain queue" (
  excess: Excess,
  is_hushed: Bool,
  steps: Steps,
) {
  start: List<Step> = [if is_hushed { :hush } else { :send }, :talk(500), :talk(500 + excess)]
  expect_as_plain_queue(start + steps)
}

test "a player who missed part of the log is still warned" {
  var state = State()
  state.nautilus.steer(:hold(700 * meter))
  for _ in 0..300 { _ = state.nautilus.tick(Hands { hunters: 1 }) }
  for _ in 0..1_001 { state.write_log(Entry { text: "chatter" }) }

  expect news_from(state, 1).size == 1_000
  expect news_from(state, 0).join("\n").contains("!! WARNING: chamber 1 bears only 750 m.")
}

test "a hushed player who is too far behind for a warning's entry gets it with the readings" {
  var state = State()
  var feed = Feed(state)
  _ = feed.hush()
  state.nautilus.steer(:hold(700 * meter))
  for _ in 0..300 { _ = state.nautilus.tick(Hands { hunters: 1 }) }
  state.write_log(entries.warning_of(:danger, state.nautilus))
  for _ in 0..1_000 { state.write_log(Entry { text: "chatter" }) }

  news = feed.take_news(state)
  expect news[..2] == ["The log is back.", "You fell behind, and missed some of the log."]
  expect news[2].ends_with("!! WARNING: chamber 1 bears only 750 m. That's 50 m below us.")
}

test "a warning that's still kept ends a hush, however many entries came with it" {
  var state = State()
  var feed = Feed(state)
  _ = feed.hush()
  for _ in 0..1_000 { state.write_log(Entry { text: "chatter" }) }
  state.write_log(entries.warning_of(:danger, state.nautilus))
  expect feed.take_news(state).first() == "The log is back."
}

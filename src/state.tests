import ./building { Plan, Thickness }
import ./crew { Hands }
import ./name { Name }

test "the log keeps its latest entries" {
  var state = State {}
  for number in 0..1_005 { state.write_log(Entry { text: "{number}" }) }
  expect state.log_start() == 5
  expect state.log_from(0).size == 1_000
  expect state.log_from(1_003) == ["1003", "1004"]
}

fn is_allowed(before: Nautilus, after: Nautilus) -> Bool {
  var tx = saved_state.fake_tx("", Moment.epoch())
  saved_state.run_rules(State { nautilus: before }, State { nautilus: after }, edit tx)
  tx.broken_rule is none
}

fn with_eighth_chamber(thickness: Thickness, builder: Name) -> Nautilus {
  var animal = nautilus.hatch(1)
  _ = animal.begin_chamber(Plan { room: :snug, thickness }) catch _ { panic("there's enough food") }
  while animal.site is not none { _ = animal.tick(Hands { hunters: 0, builders: [builder] }) }

  animal
}

test "the store refuses to change or lose a sealed chamber" {
  built = with_eighth_chamber(:thin, "ann")
  expect is_allowed(nautilus.hatch(1), built)
  expect not is_allowed(built, with_eighth_chamber(:thick, "ann"))
  expect not is_allowed(built, with_eighth_chamber(:thin, "bo"))
  expect not is_allowed(built, nautilus.hatch(each(1, 2)))
}

test "the store refuses to change a past shell" {
  var before = State {}, tx = saved_state.fake_tx("", Moment.epoch())
  before.past.insert(1, with_eighth_chamber(:thin, "ann"))
  var after = copy before
  after.past.put(1, with_eighth_chamber(:thin, "bo"))
  saved_state.run_rules(before, after, edit tx)
  expect tx.broken_rule is not none
}

test "the log keeps its latest entries" {
  var state = State {}
  for number in 0..1_005 { state.write_log("{number}") }
  expect state.log_start() == 5
  expect state.log_from(0).size == 1_000
  expect state.log_from(1_003) == ["1003", "1004"]
}

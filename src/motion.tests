test drift {
  100, 1_000  => 300
  -100, 1_000 => -300
  0, 1_000    => 0
}

test efficiency {
  5    => 100
  -6   => 98
  30   => 50
  -180 => 25
}

test "the jet cancels the drift when it can, and stops on its target" {
  expect thrust(:drift, 1_000, 150, 400) == 0
  expect thrust(:hold(1_000), 1_000, 150, 400) == -150
  expect thrust(:hold(1_000), 1_000, 450, 400) == -400
  expect thrust(:hold(1_030), 1_000, 0, 400) == 30
}

test "the jet adds nothing that drag would waste" {
  expect thrust(:hold(80_000), 1_000, 300, 400) == 200
  expect thrust(:hold(80_000), 1_000, 800, 400) == 0
  expect thrust(:hold(0), 1_000, 900, 400) == 0
  expect thrust(:hold(0), 1_000, 899, 400) == -400
}

test moved {
  1_000, 150, -50  => 1_100
  1_000, 900, 0    => 1_500
  1_000, 900, -400 => 1_500
  100, -300, 0     => 0
}

test power {
  0, 100  => 400
  30, 100 => 200
  0, 2    => 299
  0, 0    => 99
}

test haul {
  9_999, 1, 0   => 1
  10_000, 1, 0  => 3
  40_000, 0, 0  => 0
  40_000, 1, 0  => 10
  40_000, 3, 0  => 20
  40_000, 1, 30 => 5
  0, 1, 180     => 1
}

test feast_depth {
  5_000, 75_000, 0   => 0
  5_000, 75_000, 20  => 20_000
  5_000, 75_000, 21  => 0
  28_000, 28_000, 0  => 13_000
  28_000, 28_000, 14 => 27_000
  28_000, 28_000, 15 => 13_000
}

test "each prey begins at its depth" {
  depths = [0, 99, 100, 199, 200, 399, 400, 599, 600, 900]
  expect depths.map(depth => prey_at(depth * meter).food) == [1, 1, 3, 3, 5, 5, 10, 10, 16, 16]
}

test "a hatchling has seven rows, with a dash for each order that would move nothing" {
  expect of(nautilus.hatch(1)).lines()[2..] == [
    "N  hour  balance  takes  pull      tilt  level  takes  pull      tilt",
    "1     2        -                           30%    2 s  down 0.6  0",
    "2     1        -                           40%    3 s  down 1.0  0",
    "3    12        -                             -",
    "4    11        -                             -",
    "5    10        -                             -",
    "6     9        -                             -",
    "7     8      13%    1 s  balanced  1 up     7%    3 s  up 0.4    0",
  ]
}

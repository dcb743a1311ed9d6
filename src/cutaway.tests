import ./chamber { Shape }
import ./name { Name }

test "each chamber's row names its own builders" {
  var grown = shell.hatchling()
  grown.seal(Shape { radius: 1_070, wall: 500 }, ["bo", "ann"])
  grown.seal(Shape { radius: 1_187, wall: 321 }, ["cy"])
  rows = chamber_table(grown).lines()
  expect rows.size == 10
  expect rows[0] == "chamber  o'clock    holds     wall  bears  full  built by"
  expect rows[7] == "      7       10  0.25 ml  0.75 mm  750 m   13%  (the egg)"
  expect rows[8] == "      8        9  0.31 ml  0.50 mm  460 m  100%  bo, ann"
  expect rows[9] == "      9        8  0.42 ml  0.32 mm  270 m  100%  cy"
}

test "a row has every name, however many built the chamber" (first: Name, others: List<Name>) {
  var grown = shell.hatchling()
  names = [first] + others + List.filled(20, first)
  grown.seal(Shape { radius: 1_070, wall: 500 }, names)
  (_, shown) = chamber_table(grown).cut_text("100%  ")
  expect shown?.split_text(", ").list().map(name => "{name}") == names.map(name => "{name}")
}

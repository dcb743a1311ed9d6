test "say keeps the player's own spelling" {
  expect parse("  SAY  Dive, Bo!  ") == :order(:say("Dive, Bo!"))
  expect parse("say ça va") == :order(:say("ça va"))
}

test "a line that could disturb a terminal is refused" {
  expect parse(each("say a\rb", "say \u{1b}[2J", "say \u{202e}x")) fails Mistake { .. }
  expect parse([u8('s'), 'a', 'y', ' ', 255]) fails Mistake { .. }
}

test "any line is a command or gets advice" (line: List<u8>) {
  _ = parse(line) catch mistake { expect not mistake.advice.is_empty() }
}

test "steer takes a depth in meters, between the surface and the floor" {
  expect parse(each("steer 120", "Steer 120m")) == :order(:steer(:hold(12_000)))
  expect parse("steer off") == :order(:steer(:drift))
  expect parse("steer {each("", "901", "-1", "1 2", "9223372036854775807")}") fails Mistake { .. }
}

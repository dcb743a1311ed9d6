test "say keeps the player's own spelling" {
  expect parse("  SAY  Dive, Bo!  ") == :say("Dive, Bo!")
  expect parse("say ça va") == :say("ça va")
}

test "a line that could disturb a terminal is refused" {
  expect parse(each("say a\rb", "say \u{1b}[2J", "say \u{202e}x")) fails Mistake { .. }
  expect parse([u8('s'), 'a', 'y', ' ', 255]) fails Mistake { .. }
}

test "any line is a command or gets advice" (line: List<u8>) {
  _ = parse(line) catch mistake { expect not mistake.advice.is_empty() }
}

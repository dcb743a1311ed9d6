test "say keeps the player's own spelling" {
  expect parse("  SAY  Dive, Bo!  ") == :order(:say("Dive, Bo!"))
  expect parse("say ça va") == :order(:say("ça va"))
}

test "a line that could disturb a terminal is refused" {
  expect parse(each("say a\rb", "say \u{1b}[2J", "say \u{202e}x")) fails Mistake { .. }
  expect parse([u8('s'), 'a', 'y', ' ', 255]) fails Mistake { .. }
}

test "any line is a command or gets advice" (line: List<u8>) {
  _ = parse(line) catch mistake { expect not mistake.advice.is_empty() }
}

test "steer takes a depth in meters, between the surface and the floor" {
  expect parse(each("steer 120", "Steer 120m")) == :order(:steer(:hold(12_000)))
  expect parse("steer off") == :order(:steer(:drift))
  expect parse("steer {each("", "901", "-1", "1 2", "9223372036854775807")}") fails Mistake { .. }
}

test "a pump order's shares and level may each be left out" {
  usual = PumpOrder { index: 7, flow: :outward, shares: none, percent: 0 }
  expect parse("pump 8") == :order(:pump(usual))
  expect parse("pump 8 0") == :order(:pump(PumpOrder { ..usual, shares: 0 }))
  expect parse("pump 8 20%") == :order(:pump(PumpOrder { ..usual, percent: 20 }))
  expect parse("pump 8 3 20%") == :order(:pump(PumpOrder { ..usual, shares: 3, percent: 20 }))
  expect parse("flood 8") == :order(:pump(PumpOrder { ..usual, flow: :inward, percent: 100 }))
  expect parse(
    "pump {each("", "0", "8 7", "8 101%", "8 3 20", "8 3 2% 1", "99999999999999999999")}"
  ) fails Mistake { .. }
}

test "an order with a goal may have shares, but no percentage" {
  goal = each(Goal.all)
  usual = GoalOrder { index: 7, goal, shares: none }
  expect parse("{goal.name} 8") == :order(:goal(usual))
  expect parse("{goal.name} 8 2") == :order(:goal(GoalOrder { ..usual, shares: 2 }))
  expect parse("{goal.name} 8 0") == :order(:goal(GoalOrder { ..usual, shares: 0 }))
  expect parse("{goal.name} {each("", "0", "8 7", "7 30%", "8 2 30%", "8 2 2")}") fails Mistake {
    ..,
  }

  expect parse("{goal.name} 8") is :order(order) and order.job() is none
}

test "build takes a whole plan or none" {
  expect parse("build vast thin") == :order(:begin_chamber(Plan { room: :vast, thickness: :thin }))
  expect parse("build") == :order(:help_build)
  expect parse(each("build vast", "build thin vast", "build vast thin now")) fails Mistake { .. }
}

test "hush takes off, or nothing" {
  expect parse(each("hush", " HUSH ")) == :hush
  expect parse(each("hush off", "Hush  Off")) == :hush_off
  expect parse("hush {each("5", "on", "off now", "off off")}") fails Mistake {
    advice: "Type hush, or hush off.",
  }
}

test "only hunting and building change a player's job" {
  lines = ["hunt", "build", "build snug thin", "say hi", "steer 0", "pump 1", "scrap", "hatch"]
  jobs =
    lines.map(line => if parse(line) is :order(order) { order.job() } else { panic("an order") })
  expect jobs == [:hunt, :build, :build, none, none, none, none, none]
}

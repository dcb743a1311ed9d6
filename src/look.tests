// Players act on these words, so each has to point the right way.
import ./building { Plan }
import ./chamber { meter }
import ./crew { Hands }
import ./entries
import ./shell { Flow, Percent, PumpOrder }

// A hatchling, once these chambers have been pumped to this percentage.
fn pumped(indexes: [Size], flow: Flow, percent: Percent) -> Nautilus {
  var animal = nautilus.hatch(1)
  for index in indexes {
    _ = animal.assign_pump(PumpOrder { index, flow, shares: 3, percent })
  }

  while animal.shell.shares_in_use() > 0 { _ = animal.tick(Hands { hunters: 0 }) }

  animal
}

test "a light nautilus is shown as rising" {
  shown = of(pumped([6], :outward, 0))
  expect shown.contains("rising 0.9 m/s")
    and shown.contains("lighter than water: pulls up at 0.9 m/s")
}

test "liquid in front is shown as nose down, and the advice would lift the nose" {
  shown = of(pumped([0, 1], :inward, 100))
  expect shown.contains("sinking") and shown.contains("deg nose down")
  expect shown.contains("wants more liquid at 7-11 o'clock, or less at 1-5")
}

test "liquid behind is shown as nose up, and the advice would drop the nose" {
  shown = of(pumped([6], :inward, 100))
  expect shown.contains("deg nose up")
  expect shown.contains("wants less liquid at 7-11 o'clock, or more at 1-5")
}

test "the crew is told the depth at which a weak chamber can be sealed" {
  var animal = nautilus.hatch(1)
  animal.steer(:hold(300 * meter))
  for _ in 0..100 { _ = animal.tick(Hands { hunters: 1 }) }
  shape = animal.begin_chamber(Plan { room: :snug, thickness: :thin })
  for _ in 0..15 { _ = animal.tick(Hands { hunters: 0, builders: ["ann"] }) }

  expect entries.event(animal, :too_deep_to_seal(shape)).text
    == "The new chamber is built, but bears only 280 m. It will be sealed once we're above 220 m."
  expect of(animal).contains("chamber 8 can be sealed above 220 m")
}

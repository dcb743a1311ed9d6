import ./chamber { meter }
import ./crew { Hands }

test "time needs a crew, and in danger it waits for their first 20 seconds" {
  var animal = nautilus.hatch(1)
  expect not does_time_pass(animal, 0) and does_time_pass(animal, 1)

  animal.steer(:hold(690 * meter))
  for _ in 0..200 { _ = animal.tick(Hands { hunters: 1 }) }
  expect not does_time_pass(animal, 20) and does_time_pass(animal, 21)
}

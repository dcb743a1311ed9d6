// The words for the nautilus's condition, which the log and the answers to questions share.
import ./chamber { meter }
import ./hunting { Feast }
import ./motion
import ./nautilus { Nautilus }
import ./shell { Shell }
import ./units { clock, meters, meters_a_second, speed }
import ./warning { Warning }

const slowest_shown = 5  // In centimeters a second.

fn movement(rate: Int) -> Text {
  if rate.abs() <= slowest_shown { return "steady" }
  "{if rate > 0 { "sinking" } else { "rising" }} {speed(rate)}"
}

// What the jet would have to make up for. This can be more than the speed that drag allows.
type Pull = balanced | too_heavy | moves(direction: Text, meters_a_second: Text)

fn pull_of(shell: Shell) -> Pull {
  // A full-size shell that's called balanced is light enough to win, and only one that isn't is
  // called too heavy.
  claim if result is :balanced and shell.is_full_size() { shell.weight() <= 0 }
  claim if result is :too_heavy { shell.is_full_size() and shell.weight() > 0 }

  drift = motion.drift(shell.weight(), shell.volume())
  if drift.abs() > slowest_shown {
    return :moves(if drift > 0 { "down" } else { "up" }, meters_a_second(drift))
  }

  if shell.is_full_size() and shell.weight() > 0 { :too_heavy } else { :balanced }
}

// The brief form is for a table whose heading gives the units.
pub type Form = full | brief

pub fn pull(shell: Shell, form: Form = :full) -> Text {
  match pull_of(shell) {
    :balanced => "balanced"
    :too_heavy => "too heavy"
    :moves(direction, rate) if form is :brief => "{direction} {rate}"
    :moves(direction, rate) => "pulls {direction} at {rate} m/s"
  }
}

pub fn tilt(degrees: Int, form: Form = :full) -> Text {
  if degrees == 0 {
    return if form is :brief { "0" } else { "tilt 0 deg" }
  }

  (amount, direction) = (degrees.abs(), if degrees > 0 { "up" } else { "down" })
  if form is :brief { "{amount} {direction}" } else { "tilt {amount} deg nose {direction}" }
}

// The line that the log shows at regular times, followed in danger by its warning.
pub fn readings(animal: Nautilus) -> Text {
  claim if animal.fate is :alive and animal.headroom() <= 60 * meter {
    result.ends_with(Warning.danger.words(animal))
  }

  rate = if animal.fate is :alive { animal.next_depth() - animal.depth } else { 0 }
  parts = [
    "depth {meters(animal.depth)} of {meters(animal.shell.limit())}, {movement(rate)}",
    tilt(animal.shell.tilt()),
    "food {animal.food}",
  ]
  line = "[{clock(animal.age)}] {parts.join(" | ")}"
  if animal.is_in_danger() { "{line}\n{Warning.danger.words(animal)}" } else { line }
}

pub fn scent(feast: Feast, age: Int) -> Text {
  "a feast at {meters(feast.depth)}, worth {feast.food()} food, for {feast.until_age - age} s more"
}

// One line about a voyage that's over.
pub fn epitaph(animal: Nautilus) -> Text {
  ending = if animal.fate is :grown_up { "grew up" } else { "imploded" }
  "Nautilus {animal.generation} {ending} at {clock(animal.age)},"
    + " with {animal.shell.chambers.size} chambers."
}

// What the animal weighs in water.
part of shell

// The body grows with the shell, and its weight in water is this percentage of the shell's volume.
const body_percent = 47

fn Shell.body_weight(self) -> Int { @volume() * body_percent / 100 }

// What the whole animal weighs in water. It sinks if this is positive, and rises if it's negative.
pub fn Shell.weight(self) -> Int {
  // Every chamber counts: its shell and its liquid, less the water that it displaces.
  claim result
    == @body_weight()
      + @chambers.sum(chamber => chamber.shape.shell_weight())
      + @chambers.sum(chamber => chamber.liquid)
      - @volume()

  @body_weight() + @chambers.sum(chamber => chamber.weight())
}

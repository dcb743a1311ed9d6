// How deep the shell can go.
part of shell

// A nautilus is in danger within this distance of its limit.
pub const danger_zone = 60 * meter

// The index of the chamber that bears the least depth.
pub fn Shell.weakest(self) -> Int {
  @chambers.find_min_by(chamber => chamber.shape.bears()) else panic("a shell has a chamber")
}

// The depth that the weakest chamber can bear.
pub fn Shell.limit(self) -> Int {
  claim every chamber in @chambers { result <= chamber.shape.bears() }
  claim any chamber in @chambers { result == chamber.shape.bears() }

  @chambers[@weakest()].shape.bears()
}

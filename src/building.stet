// The choices for a new chamber, and the work of building one.
import ./chamber { Radius, Shape }
import ./name { Name }

// A nautilus stops building once its newest chamber is this large.
pub const adult_radius = 2_500

// `growth` is the radius, as a percentage of the last chamber's. `labor` is in seconds for one
// builder.
pub table Room | growth: Size | labor: Size {
  snug         | 104          | 5
  roomy        | 107          | 10
  vast         | 111          | 15
}

// `gauge` is the wall's thickness, in thousandths of the last chamber's radius. So the same gauge
// bears less depth in a larger room.
pub table Thickness | gauge: Size | labor: Size {
  thin              | 30          | 10
  medium            | 50          | 15
  thick             | 75          | 20
}

pub data Plan { room: Room, thickness: Thickness }

pub fn Plan.shape_after(self, last: Radius) -> Shape {
  require last < adult_radius

  Shape { radius: last * @room.growth / 100, wall: (last * @thickness.gauge).ceil_div(100) }
}

pub fn Plan.labor(self) -> Size { @room.labor + @thickness.labor }

// The food that it takes to make a chamber's shell.
pub fn cost(shape: Shape) -> Int { 30 + shape.shell_weight() / 2_000 }

// A chamber that isn't sealed yet. It's open to the sea, and counts for nothing until it's sealed.
pub data Site { shape: Shape, work_left: Size, builders: List<Name> = [] }

// Adds one second of each builder's work.
pub fn Site.work(edit self, builders: [Name]) {
  require @work_left > 0
  claim @shape == old @shape and @work_left == max(old @work_left - builders.size, 0)
  claim every name: Name {
    @builders.has(name) == ((old @builders).has(name) or builders.has(name))
  }

  for builder in builders { @builders.push_unique(builder) }
  @work_left = max(@work_left - builders.size, 0)
}

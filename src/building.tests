import ./chamber { meter }

type Growing = Radius where 1_000 <= it < adult_radius

test "a plan bears the same depth at every age" (last: Growing) {
  depths = Thickness.all.flat_map(
    thickness => Room.all.map(room => Plan { room, thickness }.shape_after(last).bears() / meter)
  )
  expect depths == [280, 280, 270, 480, 460, 450, 720, 700, 670]
}

test "a thicker wall is heavier and costs more" (last: Growing, room: Room) {
  shapes = Thickness.all.map(thickness => Plan { room, thickness }.shape_after(last))
  expect shapes[0].shell_weight() < shapes[1].shell_weight() < shapes[2].shell_weight()
  expect cost(shapes[0]) < cost(shapes[1]) < cost(shapes[2])
}

test "each builder is named once, in the order that they began" {
  var site = Site { shape: Shape { radius: 1_000, wall: 500 }, work_left: 4 }
  site.work(["bo"])
  site.work([])
  site.work(["ann", "bo"])
  expect site.builders == ["bo", "ann"] and site.work_left == 1
}

test "lines are one mark thick, and the picture has no margin" {
  var canvas = Canvas()
  canvas.curve(100, part => Point { x: 9.5 + 5.0 * part, y: 5.0 })
  canvas.curve(100, part => Point { x: 10.0, y: 5.5 + 2.0 * part })
  canvas.curve(100, part => Point { x: 12.5 + 2.0 * part, y: 5.5 + 2.0 * part })
  expect canvas.picture() == "  -----\n  |  \\\n  |   \\"
}

test "a label is cut off at the edge" {
  var canvas = Canvas()
  canvas.label(Point { x: 0.0, y: 0.0 }, "abc")
  canvas.label(Point { x: 0.0, y: -1.0 }, "def")
  expect canvas.picture() == "  bc"
}

// A grid of characters to draw on.

pub const width = 75
pub const height = 37

// A column and a row, counted from the top left. A cell's middle has whole numbers.
pub data Point { x: F64, y: F64 }

pub type Canvas { rows: List<List<u8>> }

pub fn Canvas.new() -> Canvas {
  Canvas { rows: List.filled(height, List.filled(width, u8(' '))) }
}

// Whatever falls outside the grid is cut off.
pub fn Canvas.put(edit self, at: Point, mark: u8) {
  column = at.x.round().to_int(0, width - 1) else return
  row = at.y.round().to_int(0, height - 1) else return
  @rows[row][column] = mark
}

// Writes a label, centered on a point.
pub fn Canvas.label(edit self, at: Point, text: Str) {
  left = (at.x - F64(text.size - 1) / 2.0).round()
  for offset, mark in text.bytes { @put(Point { x: left + F64(offset), y: at.y }, mark) }
}

// Draws the curve that `point_at` traces from 0 to 1. Each step has to be shorter than a cell.
pub fn Canvas.curve(edit self, steps: Size, point_at: fn(F64) -> Point) {
  var from = point_at(0.0)
  for step in 1..=steps {
    to = point_at(F64(step) / F64(steps))
    if stroke(from, to) is some(mark) { @put(to, mark) }
    from = to
  }
}

// To stay thin, a steep line gets one mark for each row that it crosses, and a flat one gets one
// for each column.
fn stroke(from: Point, to: Point) -> u8? {
  (across, down) = (to.x - from.x, to.y - from.y)
  if from.y.floor() != to.y.floor() and down.abs() > 0.5 * across.abs() {
    if down.abs() > 1.8 * across.abs() { return '|' }
    return if across * down > 0.0 { '\\' } else { '/' }
  }

  if from.x.floor() == to.x.floor() or down.abs() > 0.6 * across.abs() { return none }
  below_middle = to.y - to.y.round()
  if below_middle < -0.2 { '\'' } else if below_middle < 0.2 { '-' } else { '.' }
}

// The drawing, without its empty rows or the margin on its left.
pub fn Canvas.picture(self) -> Text {
  rows = @rows.filter(row => not row.trim().is_empty())
  margin = rows.map(row => row.skip(0, " ")).min() else return ""
  rows.map(row => "  {row[margin..].trim_end().utf8_lossy()}").join("\n")
}

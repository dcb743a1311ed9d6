// Draws the shell cut in half, turned by its tilt, with each chamber's liquid lying at its bottom.
//
// It's a diagram, so every shell has the same coil. A place along the coil is counted in chambers
// back from the body: the newest chamber is from 0 to 1, and the body is below 0.
import ./canvas { Canvas, Point }
import ./chamber { Chamber }
import ./shell { Shell }

const mouth = -2.5
const radius_behind_body = 11.5  // In rows. A column is half as wide as a row is high.
const growth_per_turn = 3.0
const middle = Point { x: F64(canvas.width - 1) / 2.0, y: F64(canvas.height - 1) / 2.0 }

// Older chambers than these lie under the next turn of the coil, and are too small to mark.
const max_labeled = 10

// The coil, turned by the shell's tilt in degrees.
data Coil { tilt: F64 }

// Clockwise from straight up, in degrees.
fn Coil.bearing(self, along: F64) -> F64 { (F64(shell.newest_hour) - 0.5 + along) * 30.0 - @tilt }

fn outer_radius(along: F64) -> F64 { radius_behind_body * growth_per_turn.pow(-along / 12.0) }

// `outward` is 0 at the inner wall and 1 at the outer one.
fn Coil.point(self, along: F64, outward: F64) -> Point {
  radius = outer_radius(along) * (outward + (1.0 - outward) / growth_per_turn)
  angle = @bearing(along).to_radians()
  Point { x: middle.x + 2.0 * radius * angle.sin(), y: middle.y - radius * angle.cos() }
}

// Where a point is along the coil, or none if it's outside.
fn Coil.locate(self, at: Point) -> F64? {
  (right, up) = ((at.x - middle.x) / 2.0, middle.y - at.y)
  along = mouth + (right.atan2(up).to_degrees() - @bearing(mouth)).floor_mod(360.0) / 30.0
  turns_inward = (outer_radius(along) / right.hypot(up)).ln() / growth_per_turn.ln()
  if turns_inward < 0.0 { none } else { along + 12.0 * turns_inward.floor() }
}

pub fn draw(shell: Shell) -> Text {
  coil = Coil { tilt: F64(shell.tilt()) }
  var sheet = Canvas()
  fill(edit sheet, coil, shell.chambers.reversed())
  draw_walls(edit sheet, coil, shell.chambers.size)
  draw_head(edit sheet, coil)
  for age in 0..min(shell.chambers.size, max_labeled) {
    sheet.label(coil.point(F64(age) + 0.5, 0.55), "{shell.chambers.size - age}")
  }

  sheet.picture()
}

fn fill(edit sheet: Canvas, coil: Coil, newest_first: [Chamber]) {
  // Each chamber's cells, from the bottom up.
  var cells = List.filled(newest_first.size, List<Point>())
  for row in reverse 0..canvas.height {
    for column in 0..canvas.width {
      at = Point { x: F64(column), y: F64(row) }
      along = coil.locate(at) else continue
      if along < 0.0 {
        sheet.put(at, ':')
      } else if along.floor().to_int(0, cells.size - 1) is some(age) {
        cells[age].push(at)
      } else {
        sheet.put(at, '#')
      }
    }
  }

  for age, chamber in newest_first {
    wet = (cells[age].size * chamber.percent_full()).ceil_div(100)
    for at in cells[age][..wet] { sheet.put(at, '~') }
  }
}

fn draw_walls(edit sheet: Canvas, coil: Coil, chambers: Size) {
  for age in 0..=min(chambers, max_labeled) { sheet.curve(100, part => coil.point(F64(age), part)) }

  sheet.curve(1_000, part => coil.point(mouth + 22.0 * part, 1.0))
}

fn draw_head(edit sheet: Canvas, coil: Coil) {
  for tentacle in 0..4 {
    root = coil.point(mouth, 0.25 + 0.2 * F64(tentacle))
    angle = (coil.tilt + 18.0 - 8.0 * F64(tentacle)).to_radians()
    sheet.curve(100, part => Point {
      x: root.x + 13.0 * part * angle.cos(),
      y: root.y - 6.5 * part * angle.sin() + 0.3 * (9.0 * part).sin(),
    })
  }

  sheet.label(coil.point(mouth + 0.45, 0.4), "(O)")
}

// The look of whatever marks the pointer or a handle. It's dark and light at once, so that it shows
// against any picture.
import ../rules/geometry { Point }
import ./pen { Pen }

const dark = "#1d3f45"
const light = "white"

// All the rims go first, so that none cuts through a line that it crosses.
pub fn paint_lines(pen: Pen, lines: [List<Point>]) {
  for line in lines { pen.line(line, light, 3.5) }
  for line in lines { pen.line(line, dark, 1.5) }
}

pub fn paint_dot(pen: Pen, at: Point) {
  pen.fill(pen.circle(at, 8.0), dark)
  pen.fill(pen.circle(at, 6.0), light)
}

// Paints what's printed besides the picture: the can's circle, the ruler and the instructions.
// Sizes here are millimeters on the sheet.
import browser
import ../rules/geometry { Point, origin }
import ../rules/measures { Unit }
import ../rules/printer
import ../rules/setup { Setup, true_size }
import ./pen { Pen }

const color = "#222222"
const line_width = 0.3

pub fn paint_marks(pen: Pen, setup: Setup, unit: Unit) {
  heading = setup.heading()
  zero = Point(heading.left + 2.0, heading.center().y - 1.0)
  paint_scale(pen, zero, :centimeters, count: 10, parts: 10, way: -1.0)
  paint_scale(pen, zero, :inches, count: 4, parts: 8, way: 1.0)
  paint_instructions(pen, setup, unit)
  paint_circle(pen, setup, unit)
}

// One edge of the ruler, with ticks that point up or down by the sign of `way`.
fn paint_scale(pen: Pen, zero: Point, unit: Unit, count: Int, parts: Int, way: F64) {
  end = zero + Point(F64(count) * unit.millimeters, 0.0)
  rule(pen, [zero, end])
  for tick in 0..=count * parts {
    foot = zero + Point(F64(tick) * unit.millimeters / F64(parts), 0.0)
    length = if tick % parts == 0 { 3.6 } else if tick % (parts / 2) == 0 { 2.5 } else { 1.5 }
    rule(pen, [foot, foot + Point(0.0, way * length)])
    if tick % parts == 0 {
      letter(pen, "{tick / parts}", foot + Point(0.0, way * 5.6), 2.8)
    }
  }

  letter(pen, unit.symbol, end + Point(2.6, way * 5.6), 2.8, align: :left)
}

fn paint_instructions(pen: Pen, setup: Setup, unit: Unit) {
  heading = setup.heading()
  for i, line in instructions(setup, unit) {
    letter(
      pen,
      line,
      Point(heading.right - 1.0, heading.top + 3.0 + 5.0 * F64(i)),
      3.3,
      align: :right,
    )
  }
}

fn instructions(setup: Setup, unit: Unit) -> List<Text> {
  advice = if setup.prints_at == true_size {
    "If they differ, print again at 100%."
  } else {
    "Corrected for a printer at {printer.percent(setup.prints_at)}%."
  }

  [
    "Check this ruler against a real one. {advice}",
    "Stand a shiny can on the circle, with the arrow pointing at you.",
    viewpoint(setup, unit),
  ]
}

pub fn viewpoint(setup: Setup, unit: Unit) -> Text {
  (height, distance) = (unit.show(setup.eye_height), unit.show(setup.eye_distance))
  "Look from {height} above the table and {distance} back from the can's middle."
}

// The arrow is inside the circle, where the can will hide it and not reflect it.
fn paint_circle(pen: Pen, setup: Setup, unit: Unit) {
  radius = setup.radius()
  rule(pen, geometry.ellipse(origin, Point(radius, radius), steps: 180))
  letter(pen, "Stand the can here", Point(0.0, -0.2) * radius, 0.18 * radius)
  letter(pen, "{unit.show(setup.can_width)} across", Point(0.0, 0.06) * radius, 0.15 * radius)
  rule(pen, [Point(0.0, 0.35), Point(0.0, 0.8)].map(point => point * radius))
  rule(pen, [Point(-0.12, 0.66), Point(0.0, 0.8), Point(0.12, 0.66)].map(point => point * radius))
}

fn rule(pen: Pen, points: [Point]) { pen.line(points, color, line_width / pen.pixel) }

fn letter(pen: Pen, text: Str, at: Point, size: F64, align: CanvasTextAlign = :center) {
  pen.write(text, at, size / pen.pixel, color, align)
}

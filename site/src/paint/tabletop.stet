// Paints the table and the sheet that lies on it.
import ../rules/geometry { Point, origin }
import ./pen { Pen }
import ./scene { Scene }

pub fn paint_table(pen: Pen, scene: Scene) {
  frame = scene.frame
  pen.blend(frame.corners(), Point(frame.left, frame.top), Point(frame.right, frame.bottom), [
    (0.0, "#2f5d62"), (1.0, "#1d3f45"),
  ])
  sheet = scene.on_sheet(scene.camera.setup.sheet().corners())
  pen.fill(sheet.map(corner => corner + Point(2.0, 3.0) * pen.pixel), "rgb(0 0 0 / 0.3)")
  pen.fill(sheet, "white")
}

// Shades all that isn't clipped, to say that nothing can be seen there.
pub fn shade(pen: Pen, scene: Scene) {
  pen.fill(scene.frame.corners(), "rgb(40 70 80 / 0.16)")
  pen.hatch("rgb(30 55 65 / 0.2)", 1.0, 8.0)
}

pub fn paint_paper_guides(pen: Pen, scene: Scene) {
  setup = scene.camera.setup
  can = geometry.ellipse(origin, Point(setup.radius(), setup.radius()))
  pen.inside(setup.sheet().corners(), () => pen.outside(scene.seen, () => shade(pen, scene)))
  pen.fill(can, "#dfe5e8")
  border = setup.ink_area().corners()
  pen.line(border + [border[0]], "#9db0b5", dash: 4.0)
  paint_eye(pen, scene)
}

fn paint_eye(pen: Pen, scene: Scene) {
  middle = Point(0.0, (scene.camera.setup.sheet().bottom + scene.frame.bottom) / 2.0)
  pen.fill(geometry.ellipse(middle, Point(10.0, 6.0) * pen.pixel), "white")
  pen.fill(pen.circle(middle - Point(0.0, 1.5 * pen.pixel), 3.8), "#1d3f45")
  pen.write(
    "Look from this side",
    middle + Point(17.0 * pen.pixel, 0.0),
    12.0,
    "#dcebec",
    align: :left,
  )
}

// Paints the can as the viewer sees it.
import math { pi }
import ../rules/geometry { Point, Rect }
import ../rules/optics { Place }
import ./pen { Pen }
import ./scene { Scene }
import ./tabletop

const steel: List<(F64, Str)> = [
  (0.0, "#3c5057"), (0.07, "#8fa3a9"), (0.2, "#f1f6f7"), (0.32, "#a9bbc0"), (0.62, "#8ba0a6"),
  (0.82, "#d5e0e3"), (1.0, "#364a50"),
]

// The sheet's reflection is white across the middle, and dims as the can turns away.
const reflected_paper: List<(F64, Str)> = [
  (0.0, "#73878e"), (0.06, "#c3cfd3"), (0.19, "#ffffff"), (0.27, "#e9eff1"), (0.55, "#f7fafb"),
  (0.8, "#dde5e8"), (0.87, "#f1f5f6"), (0.95, "#b4c2c7"), (1.0, "#6a7f86"),
]

const lid: List<(F64, Str)> = [(0.0, "#87979c"), (0.45, "#dfe7e9"), (1.0, "#a4b3b8")]

pub fn paint_can(pen: Pen, scene: Scene) {
  setup = scene.camera.setup
  for spread in [1.09, 1.06, 1.03] { pen.fill(hoop(scene, 0.0, spread), "rgb(10 30 35 / 0.09)") }
  edge = optics.outline_angle(setup)
  side = hoop(scene, 0.0, sweep: edge) + hoop(scene, setup.can_height, sweep: edge).reversed()
  polish(pen, side, steel)
  pen.inside(side, () => tabletop.shade(pen, scene))
  polish(pen, scene.usable, reflected_paper)
  pen.line(side + [side[0]], "#33474d")
  if setup.eye_height > setup.can_height { paint_lid(pen, scene) }
}

fn paint_lid(pen: Pen, scene: Scene) {
  top = scene.camera.setup.can_height
  polish(pen, hoop(scene, top), steel)
  polish(pen, hoop(scene, top, 0.93), lid)
  pen.line(hoop(scene, top), "#f4f8f9", 2.0)
  for size in [0.93, 0.74, 0.68, 0.4] {
    pen.line(hoop(scene, top, size), "rgb(50 70 78 / 0.35)", 1.5)
  }
}

fn polish(pen: Pen, polygon: [Point], stops: [(F64, Str)]) {
  box = Rect.around(polygon) else return
  pen.blend(polygon, Point(box.left, 0.0), Point(box.right, 0.0), stops)
}

// A level circle round the can's axis, which goes as far as `sweep` each way from the front.
fn hoop(scene: Scene, height: F64, size: F64 = 1.0, sweep: F64 = pi) -> List<Point> {
  radius = scene.camera.setup.radius() * size
  List.filled_by(81, i => {
    scene.shows(Place { over: optics.facing(sweep * (F64(i) / 40.0 - 1.0)) * radius, height })
  })
}

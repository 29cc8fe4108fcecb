// Paints the ray that goes through the pointer, and the mark that the brush would leave at each
// end.
import ../rules/camera { Camera, Ray }
import ../rules/geometry { Point }
import ../rules/optics { Place }
import ../rules/stroke { Side, Stroke, Width }
import ../rules/tracing { trace }
import ./cursor
import ./pen { Pen }
import ./scene { Scene }

const beam = "#ffb300"

// This is none where the can reflects nothing.
pub fn ray_through(camera: Camera, side: Side, point: Point) -> Ray? {
  ray = camera.cast(if side == :mirror { point } else { try camera.reflection_of(point) })
  if ray.fate == :unseen { none } else { ray }
}

pub fn paint_ray(pen: Pen, scene: Scene, ray: Ray, width: Width) {
  path = path_of(scene, ray)
  pen.line(path, "rgb(255 214 90 / 0.4)", 6.0)
  pen.line(path, beam, 1.5)
  for shape in trace(scene.camera, Stroke(:mirror, [ray.mirror], width: width)).shapes {
    cursor.paint_lines(pen, [shape.polygon(scene.side)])
  }
}

// This stands in for the mouse's cursor while the keys are pointing.
pub fn paint_crosshair(pen: Pen, at: Point) {
  arms = [Point(9.0, 0.0), Point(0.0, 9.0)].map(arm => arm * pen.pixel)
  cursor.paint_lines(pen, arms.map(arm => [at - arm, at + arm]))
}

fn path_of(scene: Scene, ray: Ray) -> List<Point> {
  setup = scene.camera.setup
  match scene.side {
    :paper => {
      bounce = optics.reflection_of(setup, ray.paper) else return []
      [optics.eye(setup), bounce.over, ray.paper]
    }
    // The viewer looks straight along the first leg, and so sees only the second.
    :mirror if setup.sheet().has(ray.paper) => [ray.mirror, scene.shows(Place { over: ray.paper })]
    :mirror => []
  }
}

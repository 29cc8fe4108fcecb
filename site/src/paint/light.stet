// Paints the ray that goes through the pointer, and the mark that the brush would leave at each
// end.
import ../rules/camera { Camera, Ray }
import ../rules/geometry { Point }
import ../rules/optics { Place }
import ../rules/stroke { Side, Stroke, Width }
import ../rules/tracing { trace }
import ./pen { Pen }
import ./scene { Scene }

const beam = "#ffb300"

// This is none where the can reflects nothing.
pub fn ray_through(camera: Camera, side: Side, point: Point) -> Ray? {
  ray = camera.cast(if side == :mirror { point } else { try camera.reflection_of(point) })
  if ray.fate == :unseen { none } else { ray }
}

pub fn paint_ray(pen: Pen, scene: Scene, ray: Ray, width: Width) {
  path = path_of(scene, ray)
  pen.line(path, "rgb(255 214 90 / 0.4)", 6.0)
  pen.line(path, beam, 1.5)
  for shape in trace(scene.camera, Stroke(:mirror, [ray.mirror], width: width)).shapes {
    pen.line(shape.polygon(scene.side), "white", 3.5)
    pen.line(shape.polygon(scene.side), "#1d3f45", 1.5)
  }
}

// This stands in for the mouse's cursor while the keys are pointing.
pub fn paint_crosshair(pen: Pen, at: Point) {
  for (color, width) in [("white", 3.5), ("#1d3f45", 1.5)] {
    for arm in [Point(9.0, 0.0), Point(0.0, 9.0)] {
      pen.line([at - arm * pen.pixel, at + arm * pen.pixel], color, width)
    }
  }
}

fn path_of(scene: Scene, ray: Ray) -> List<Point> {
  setup = scene.camera.setup
  match scene.side {
    :paper => {
      bounce = optics.reflection_of(setup, ray.paper) else return []
      [optics.eye(setup), bounce.over, ray.paper]
    }
    // The viewer looks straight along the first leg, and so sees only the second.
    :mirror if setup.sheet().has(ray.paper) => [ray.mirror, scene.shows(Place { over: ray.paper })]
    :mirror => []
  }
}

// Paints strokes, in either view.
import ../rules/stroke { Ink }
import ../rules/tracing { Pair, Shape }
import ../rules/zones
import ./pen { Pen }
import ./scene { Scene }

// The ink that's printed, and that the can shows.
pub fn paint_ink(pen: Pen, scene: Scene, pairs: [Frozen<Pair>]) {
  inside_usable(pen, scene, () => {
    for pair in pairs { fill_shapes(pen, scene, pair.value) }
  })
}

pub fn paint_shape(pen: Pen, scene: Scene, shape: Shape, ink: Ink) {
  inside_usable(pen, scene, () => pen.fill(shape.polygon(scene.side), ink.color))
}

// The usable zone is a fan of rays, which cuts across the sheet's corners. That's too small to see
// in the can, but on paper it would drop ink that wasn't flagged.
pub fn inside_usable(pen: Pen, scene: Scene, paint: fn()) {
  match scene.side {
    :mirror => pen.inside(scene.usable, paint)
    :paper =>
      pen.inside(scene.camera.setup.ink_area().corners(), () => pen.inside(scene.seen, paint))
  }
}

fn fill_shapes(pen: Pen, scene: Scene, pair: Pair) {
  for shape in pair.shapes { pen.fill(shape.polygon(scene.side), pair.stroke.ink.color) }
}

// The printed ink as the viewer sees it directly, on the sheet around the can.
pub fn paint_smear_in_perspective(pen: Pen, scene: Scene, pairs: [Frozen<Pair>]) {
  pen.inside(scene.on_sheet(zones.usable(scene.camera).paper), () => {
    for pair in pairs {
      for shape in pair.shapes {
        pen.fill(scene.on_sheet(shape.polygon(:paper)), pair.stroke.ink.color)
      }
    }
  })
}

// Paints strokes, in either view.
import ../rules/tracing { Pair }
import ../rules/zones
import ./pen { Pen }
import ./scene { Scene }

// The ink that's printed, and that the can shows.
pub fn paint_ink(pen: Pen, scene: Scene, pairs: [Frozen<Pair>]) {
  pen.inside(scene.usable, () => {
    for pair in pairs { fill_shapes(pen, scene, pair.value) }
  })
}

fn fill_shapes(pen: Pen, scene: Scene, pair: Pair) {
  for shape in pair.shapes { pen.fill(shape.polygon(scene.side), pair.stroke.ink.color) }
}

// The printed ink as the viewer sees it directly, on the sheet around the can.
pub fn paint_smear_in_perspective(pen: Pen, scene: Scene, pairs: [Frozen<Pair>]) {
  pen.inside(scene.on_sheet(zones.usable(scene.camera).paper), () => {
    for pair in pairs {
      for shape in pair.shapes {
        pen.fill(scene.on_sheet(shape.polygon(:paper)), pair.stroke.ink.color)
      }
    }
  })
}

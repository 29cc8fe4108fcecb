// Paints a whole view, from the back to the front.
import ../rules/draft { Draft }
import ../rules/measures { Unit }
import ../rules/tracing { Pair }
import ./can
import ./flags
import ./ink
import ./marks
import ./pen { Pen }
import ./photos { OpenPhoto }
import ./scene { Scene }
import ./tabletop

// The table, the sheet and the can. The sheet's words are in this unit.
pub data Scenery { unit: Unit }

// What one canvas has of the picture. It can leave any of these to another canvas.
pub data Layer {
  scenery: Scenery? = none,
  photo: OpenPhoto? = none,
  pairs: List<Frozen<Pair>>? = none,
}

pub fn paint_picture(pen: Pen, scene: Scene, layer: Layer) {
  if layer.scenery is some(scenery) { paint_ground(pen, scene, scenery.unit) }
  if scene.side == :mirror {
    if layer.photo is some(open) { photos.paint_smear_in_perspective(pen, scene, open) }
    if layer.pairs is some(pairs) { ink.paint_smear_in_perspective(pen, scene, pairs) }
    if layer.scenery is not none { can.paint_can(pen, scene) }
  }

  if layer.photo is some(open) {
    flags.paint_lost_photo(pen, scene, open.pair.value)
    photos.paint_photo(pen, scene, open)
  }

  if layer.pairs is some(pairs) {
    paint_strokes(pen, scene, pairs)
    flags.paint_badges(pen, scene, pairs)
  }

  if layer.photo is some(open) { flags.paint_photo_badges(pen, scene, open.pair.value) }
}

fn paint_ground(pen: Pen, scene: Scene, unit: Unit) {
  tabletop.paint_table(pen, scene)
  if scene.side == :paper {
    tabletop.paint_paper_guides(pen, scene)
    marks.paint_marks(pen, scene.camera.setup, unit)
  }
}

pub fn paint_strokes(pen: Pen, scene: Scene, pairs: [Frozen<Pair>]) {
  flags.paint_lost_parts(pen, scene, pairs)
  ink.paint_ink(pen, scene, pairs)
}

// The part of a stroke that's under way which has to be painted again at each move.
pub fn paint_unsettled(pen: Pen, scene: Scene, draft: Draft) {
  tip = draft.tip()
  last = tip.last() else return
  inside = draft.inside()
  if draft.is_flagged() { flags.paint_lost_part(pen, scene, inside) }
  paint_strokes(pen, scene, tip)
  ink.paint_shape(pen, scene, inside, last.stroke.ink)
}

pub fn paint_printout(
  pen: Pen,
  scene: Scene,
  photo: OpenPhoto?,
  pairs: [Frozen<Pair>],
  unit: Unit,
) {
  pen.fill(scene.frame.corners(), "white")
  if photo is some(open) { photos.paint_photo(pen, scene, open) }
  ink.paint_ink(pen, scene, pairs)
  marks.paint_marks(pen, scene.camera.setup, unit)
}

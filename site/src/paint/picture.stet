// Paints a whole view, from the back to the front.
import ../rules/draft { Draft }
import ../rules/measures { Unit }
import ../rules/tracing { Pair }
import ./can
import ./flags
import ./ink
import ./marks
import ./pen { Pen }
import ./photos { OpenPhoto }
import ./scene { Scene }
import ./tabletop

pub fn paint_picture(pen: Pen, scene: Scene, photo: OpenPhoto?, pairs: [Frozen<Pair>], unit: Unit) {
  tabletop.paint_table(pen, scene)
  match scene.side {
    :paper => {
      tabletop.paint_paper_guides(pen, scene)
      marks.paint_marks(pen, scene.camera.setup, unit)
    }
    :mirror => {
      if photo is some(open) { photos.paint_smear_in_perspective(pen, scene, open) }
      ink.paint_smear_in_perspective(pen, scene, pairs)
      can.paint_can(pen, scene)
    }
  }

  if photo is some(open) {
    flags.paint_lost_photo(pen, scene, open.pair.value)
    photos.paint_photo(pen, scene, open)
  }

  paint_strokes(pen, scene, pairs)
  flags.paint_badges(pen, scene, pairs)
  if photo is some(open) { flags.paint_photo_badges(pen, scene, open.pair.value) }
}

// All that `paint_picture` paints for its photo, while that's being dragged.
pub fn paint_held_photo(pen: Pen, scene: Scene, open: OpenPhoto) {
  if scene.side == :mirror { photos.paint_smear_in_perspective(pen, scene, open) }
  flags.paint_lost_photo(pen, scene, open.pair.value)
  photos.paint_photo(pen, scene, open)
  flags.paint_photo_badges(pen, scene, open.pair.value)
}

// And all that it paints for its strokes, to lie over that.
pub fn paint_over_photo(pen: Pen, scene: Scene, pairs: [Frozen<Pair>]) {
  if scene.side == :mirror { ink.paint_smear_in_perspective(pen, scene, pairs) }
  paint_strokes(pen, scene, pairs)
  flags.paint_badges(pen, scene, pairs)
}

pub fn paint_strokes(pen: Pen, scene: Scene, pairs: [Frozen<Pair>]) {
  flags.paint_lost_parts(pen, scene, pairs)
  ink.paint_ink(pen, scene, pairs)
}

// The part of a stroke that's under way which has to be painted again at each move.
pub fn paint_unsettled(pen: Pen, scene: Scene, draft: Draft) {
  tip = draft.tip()
  last = tip.last() else return
  inside = draft.inside()
  if draft.is_flagged() { flags.paint_lost_part(pen, scene, inside) }
  paint_strokes(pen, scene, tip)
  ink.paint_shape(pen, scene, inside, last.stroke.ink)
}

pub fn paint_printout(
  pen: Pen,
  scene: Scene,
  photo: OpenPhoto?,
  pairs: [Frozen<Pair>],
  unit: Unit,
) {
  pen.fill(scene.frame.corners(), "white")
  if photo is some(open) { photos.paint_photo(pen, scene, open) }
  ink.paint_ink(pen, scene, pairs)
  marks.paint_marks(pen, scene.camera.setup, unit)
}

// Paints the photo, in either view.
import browser
import math { pi }
import ../rules/geometry { Rect }
import ../rules/photo { Photo }
import ../rules/smearing { Grid }
import ../rules/tracing { PhotoPair }
import ../rules/zones
import ./cursor
import ./ink
import ./pen { Pen, scratch_canvas }
import ./scene { Scene }

// A photo and its partner, with the pixels to paint them from.
pub data OpenPhoto { pair: Frozen<PhotoPair>, bitmap: ImageBitmap }

// The part of the photo that's printed, and that the can shows.
pub fn paint_photo(pen: Pen, scene: Scene, open: OpenPhoto) {
  ink.inside_usable(pen, scene, () => match scene.side {
    :mirror => paint_flat(pen, open.pair.photo, open.bitmap)
    :paper => paint_smear(pen, scene, open)
  })
}

// The printed photo as the viewer sees it directly, on the sheet around the can.
pub fn paint_smear_in_perspective(pen: Pen, scene: Scene, open: OpenPhoto) {
  pen.inside(scene.on_sheet(zones.usable(scene.camera).paper), () => paint_smear(pen, scene, open))
}

// The photo as it's trimmed and placed, in the mirror's coordinates.
pub fn paint_flat(pen: Pen, photo: Photo, bitmap: ImageBitmap) {
  uncut = photo.uncut_box()
  (width, height) = if photo.trim.turns % 2 == 0 {
    (uncut.width(), uncut.height())
  } else {
    (uncut.height(), uncut.width())
  }

  pen.inside(photo.edge(), () => {
    pen.context.translate(uncut.center().x, uncut.center().y)
    pen.context.rotate(F64(photo.trim.turns) * pi / 2.0)
    pen.context.image_smoothing_quality = :medium
    pen.context.draw_image(bitmap, -width / 2.0, -height / 2.0, width, height)
  })
}

// The frame and corners that Move takes hold of.
pub fn paint_handles(pen: Pen, photo: Photo) {
  corners = photo.box().corners()
  cursor.paint_lines(pen, [corners + [corners[0]]])
  for corner in corners { cursor.paint_dot(pen, corner) }
}

// What's smeared is painted just as the can's view is, so the two can't disagree.
fn paint_smear(pen: Pen, scene: Scene, open: OpenPhoto) {
  setup = scene.camera.setup
  target = grid_under(pen, scene, open.pair.value) else return

  // Near the can's foot the smear is smaller than the picture, so this has twice the sheet's dots.
  dots_per_length = F64(target.across) / target.frame.width()
  dots_per_unit = 2.0 * dots_per_length
    * if scene.side == :paper { setup.can_width / 100.0 } else { 1.0 }
  usable = Rect.around(zones.usable(scene.camera).mirror) else return
  frame = (open.pair.photo.box().overlap(usable) else return).grown(2.0 / dots_per_unit)
  flat = Pen(scratch_canvas(), frame, frame.width() * dots_per_unit, 1.0) else return
  paint_flat(flat, open.pair.photo, open.bitmap)
  (source, colors) = flat.dots()
  pen.put_dots(
    target,
    smearing.smeared(scene.camera, source, colors, target, point => scene.on_table(point)),
  )
}

// The canvas's own dots, wherever the photo's smear might be. One that's flagged can have any
// shape.
fn grid_under(pen: Pen, scene: Scene, pair: PhotoPair) -> Grid? {
  area = scene.camera.setup.ink_area()
  paper = if pair.is_flagged() { area } else { try Rect.around(pair.shape.polygon(:paper)) }
  pen.grid_over(try Rect.around(scene.on_sheet(paper.grown(1.0).corners())))
}

// Marks the parts of strokes and photos that won't appear in the can.
import ../rules/geometry { Point }
import ../rules/tracing { Pair, PhotoPair, Shape }
import ./pen { Pen }
import ./scene { Scene }

pub const alarm = "#ff2d1a"
const faint_alarm = "rgb(255 45 26 / 0.35)"
const badge_radius = 9.0

pub fn paint_lost_parts(pen: Pen, scene: Scene, pairs: [Frozen<Pair>]) {
  pen.outside(scene.usable, () => {
    for pair in pairs {
      if pair.is_flagged() { paint_in_alarm(pen, scene, pair.value) }
    }
  })
}

pub fn paint_lost_part(pen: Pen, scene: Scene, shape: Shape) {
  pen.outside(scene.usable, () => {
    pen.inside(scene.seen, () => pen.fill(shape.polygon(scene.side), alarm))
  })
}

fn paint_in_alarm(pen: Pen, scene: Scene, pair: Pair) {
  pen.inside(scene.seen, () => {
    for shape in pair.shapes { pen.fill(shape.polygon(scene.side), alarm) }
  })

  // What the can doesn't reflect has no partner, so it's only shown where it was drawn.
  if pair.stroke.side == scene.side { pen.line(pair.stroke.line(), alarm, 2.5, dash: 4.0) }
}

// A photo is flagged in both views even where it's out of sight, by where it would have landed.
pub fn paint_lost_photo(pen: Pen, scene: Scene, pair: PhotoPair) {
  if not pair.is_flagged() { return }
  polygon = pair.shape.polygon(scene.side)
  pen.outside(scene.usable, () => {
    pen.fill(polygon, faint_alarm)
    pen.line(polygon, alarm, 2.5, dash: 4.0)
  })

  paint_lost_part(pen, scene, pair.shape)
}

pub fn paint_photo_badges(pen: Pen, scene: Scene, pair: PhotoPair) {
  rays = [pair.miss, pair.unseen].filter_map(ray => ray)
  paint_badges_at(pen, scene, Shape { corners: rays }.polygon(scene.side))
}

// Color alone is easy to miss, so each flagged stroke gets a badge, unless there's one close by.
pub fn paint_badges(pen: Pen, scene: Scene, pairs: [Frozen<Pair>]) {
  paint_badges_at(pen, scene, pairs.filter_map(pair => trouble_spot(scene, pair.value)))
}

fn paint_badges_at(pen: Pen, scene: Scene, spots: [Point]) {
  room = scene.frame.grown(-1.5 * badge_radius * pen.pixel)
  var placed = List<Point>()
  for spot in spots {
    at = room.nearest(spot - Point(0.0, 1.8 * badge_radius * pen.pixel))
    if placed.any(other => other.distance(at) < 6.0 * badge_radius * pen.pixel) { continue }
    placed.push(at)
    pen.fill(pen.circle(at, badge_radius + 2.0), "white")
    pen.fill(pen.circle(at, badge_radius), alarm)
    pen.write("!", at + Point(0.0, pen.pixel), 13.0, "white", weight: 800)
  }
}

fn trouble_spot(scene: Scene, pair: Pair) -> Point? {
  if pair.miss is some(ray) {
    return if scene.side == :mirror { ray.mirror } else { ray.paper }
  }

  if not pair.is_partly_unseen or pair.stroke.side != scene.side { return none }
  points = geometry.subdivided(pair.stroke.line(), 1.5)
    + pair.shapes.flat_map(shape => shape.polygon(scene.side))
  points.first_where(point => not geometry.covers(scene.seen, point))
}

// A whole picture, in both views.
import ./camera { Camera }
import ./geometry { Point }
import ./photo { Photo }
import ./setup { Setup }
import ./sight { Spot }
import ./stroke { Side, Stroke }
import ./tracing { Pair, PhotoPair, is_outlined, lands_whole, trace, trace_photo }

// All that a person has put in a drawing. This is what's saved, and the rest is traced from it. The
// photo is under the strokes.
pub data Picture { strokes: List<Stroke> = [], photo: Photo? = none }

pub fn Picture.is_blank(self) -> Bool { @strokes.is_empty() and @photo is none }

// The middle of each stroke, and then the photo's edge.
pub fn Picture.lines(self) -> List<List<Point>> {
  @strokes.map(stroke => stroke.line()) + [@photo?.edge() else []]
}

// A stroke and its partner are one item of one list, so neither can come or go without the other.
pub type Drawing {
  pub readonly camera: Camera,
  pub readonly pairs: List<Frozen<Pair>>,
  pub readonly photo_pair: Frozen<PhotoPair>?,
  // This says that it's just as starting over left it, with nothing drawn on it or erased from it.
  pub is_ready_made: Bool,
}
  // Each partner is the one that's traced from its stroke, for the measurements as they are now.
  claim every pair in @pairs { identical(pair.value, trace(@camera, pair.stroke)) }
  claim every pair in @pairs { pair.is_flagged() or is_on_sheet(@camera, pair.value) }
  claim every pair in @pairs { pair.is_flagged() or is_outlined(@camera, pair.value) }
  claim if @photo_pair is some(pair) { identical(pair.value, trace_photo(@camera, pair.photo)) }
  claim if @photo_pair is some(pair) { pair.is_flagged() or lands_whole(@camera, pair.photo) }

pub fn Drawing.new(setup: Setup, picture: Picture, is_ready_made: Bool = false) -> Drawing {
  claim identical(result.photo(), picture.photo)
  claim identical(result.camera, Camera(setup)) and result.is_ready_made == is_ready_made
  claim result.pairs.size == picture.strokes.size
  claim every i in 0..picture.strokes.size { identical(result.pairs[i].stroke, picture.strokes[i]) }

  camera = Camera(setup)
  pairs = picture.strokes.map(stroke => Frozen.of(trace(camera, stroke)))
  Drawing { camera, pairs, photo_pair: traced(camera, picture.photo), is_ready_made }
}

fn traced(camera: Camera, photo: Photo?) -> Frozen<PhotoPair>? {
  Frozen.of(trace_photo(camera, try photo))
}

pub fn Drawing.is_blank(self) -> Bool { @pairs.is_empty() and @photo_pair is none }

// Whether it's someone's own picture, and not just a sample or a message.
pub fn Drawing.is_own(self) -> Bool {
  @photo_pair is not none or (not @pairs.is_empty() and not @is_ready_made)
}

pub fn Drawing.picture(self) -> Picture { Picture { strokes: @strokes(), photo: @photo() } }

pub fn Drawing.photo(self) -> Photo? { (try @photo_pair).photo }

// The strokes stay put, and aren't traced again.
pub fn Drawing.with_photo(self, photo: Photo?) -> Drawing {
  claim identical(result.photo(), photo) and result.is_ready_made == @is_ready_made
  claim identical(result.camera, @camera) and identical(result.pairs, @pairs)

  Drawing { ..self, photo_pair: traced(@camera, photo) }
}

pub fn Drawing.strokes(self) -> List<Stroke> {
  claim result.size == @pairs.size
  claim every i, pair in @pairs { identical(result[i], pair.stroke) }

  @pairs.map(pair => pair.stroke)
}

// Returns false for a stroke that would have no partner, since the can shows none of it.
pub fn Drawing.add(edit self, stroke: Stroke) -> Bool {
  claim result == not trace(@camera, stroke).is_wholly_unseen
  claim identical(@camera, old @camera) and identical(@photo_pair, old @photo_pair)
  claim if result {
    identical(@pairs, old @pairs + [Frozen.of(trace(@camera, stroke))])
  }

  claim if not result { identical(self, old self) }

  pair = trace(@camera, stroke)
  if pair.is_wholly_unseen { return false }
  @pairs.push(Frozen.of(pair))
  @is_ready_made = false
  true
}

pub fn Drawing.without(self, positions: [Int]) -> Drawing {
  claim identical(result.camera, @camera) and identical(result.photo_pair, @photo_pair)
  claim identical(result.pairs, spared(@pairs, positions))

  // No stroke is lost that the eraser didn't touch.
  claim every i, pair in @pairs {
    positions.has(i) or any kept in result.pairs { identical(kept, pair) }
  }

  var pairs = List<Frozen<Pair>>()
  for i, pair in @pairs {
    if not positions.has(i) { pairs.push(pair) }
  }

  Drawing { ..self, pairs, is_ready_made: @is_ready_made and pairs.size == @pairs.size }
}

// The pairs that aren't at any of these positions, in their order.
pub spec fn spared(pairs: [Frozen<Pair>], positions: [Int]) -> [Frozen<Pair>] {
  last = pairs.last() else return []
  earlier = spared(pairs[..pairs.size - 1], positions)
  if positions.has(pairs.size - 1) { earlier } else { earlier + [last] }
}

// The position of the topmost stroke that shows within `slack` of a point.
pub fn Drawing.stroke_at(self, side: Side, point: Point, slack: F64) -> Int? {
  @pairs.find_last_where(pair => touches(@camera, pair.value, side, point, slack))
}

fn touches(camera: Camera, pair: Pair, side: Side, point: Point, slack: F64) -> Bool {
  for shape in pair.shapes {
    polygon = shape.polygon(side)
    var touched = points_near(polygon, point, slack, is_closed: true)
    if geometry.covers(polygon, point) { touched.push(point) }

    // A shape goes on beyond the can's sight, but isn't painted there.
    if touched.any(near => is_in_sight(camera, side, near)) { return true }
  }

  // An unseen part has no ink, but it can still be rubbed out where it was drawn.
  pair.stroke.side == side and not points_near(pair.stroke.line(), point, slack).is_empty()
}

fn is_in_sight(camera: Camera, side: Side, point: Point) -> Bool {
  match side {
    :mirror => camera.cast(point).fate != :unseen
    :paper => Spot(camera.setup, point).is_seen()
  }
}

// The nearest point of each of a chain's steps that passes within `slack` of the target.
fn points_near(chain: [Point], target: Point, slack: F64, is_closed: Bool = false) -> List<Point> {
  var near = List<Point>()
  for i, from in chain {
    to = chain.get(i + 1) else if is_closed { chain[0] } else { from }
    nearest = target.nearest_between(from, to)
    if nearest.distance(target) <= slack { near.push(nearest) }
  }

  near
}

// How many strokes have a part that misses the paper, and how many a part that the can can't show,
// and whether the photo has each.
pub data Flags {
  missing: Size,
  unseen: Size,
  is_photo_missing: Bool = false,
  is_photo_unseen: Bool = false,
}

pub fn Flags.is_clear(self) -> Bool {
  @missing == 0 and @unseen == 0 and not @is_photo_missing and not @is_photo_unseen
}

pub fn Drawing.flags(self) -> Flags {
  // Nobody is told that all is well while any ink lies off the printed part of the sheet.
  claim if result.is_clear() {
    every pair in @pairs { is_on_sheet(@camera, pair.value) }
  }

  // Nor while any stroke's outline is missing, in whole or in part.
  claim if result.is_clear() {
    every pair in @pairs { is_outlined(@camera, pair.value) }
  }

  // Nor while any of the photo's edge is out of sight or off the printed part of the sheet.
  claim if result.is_clear() and @photo() is some(photo) { lands_whole(@camera, photo) }

  Flags {
    missing: @pairs.count(pair => pair.miss is not none),
    unseen: @pairs.count(pair => pair.is_partly_unseen),
    is_photo_missing: @photo_pair is some(pair) and pair.miss is not none,
    is_photo_unseen: @photo_pair is some(pair) and pair.unseen is not none,
  }
}

spec fn is_on_sheet(camera: Camera, pair: Pair) -> Bool {
  every shape in pair.shapes {
    every ray in shape.corners { camera.setup.ink_area().has(ray.paper) }
  }
}

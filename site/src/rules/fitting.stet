// Moves and shrinks a picture until all of it lands on the paper.
import ./camera { Camera }
import ./drawing { Drawing, Picture }
import ./geometry { Point, Rect }
import ./optics { Place }
import ./photo { Image, Photo }
import ./setup { Setup }
import ./sight { Spot, spots_along }
import ./stroke { Stroke }
import ./trim { Trim }
import ./zones

// A picture is never flipped, nor shrunk to nothing.
const smallest = 0.005
pub type Scale = F64 where smallest <= it <= 2.0

// Returns none if it finds no place for the picture, at `largest` times its size or less.
pub fn fitted(setup: Setup, picture: Picture, largest: Scale = 1.0) -> Drawing? {
  claim if result is some(drawing) { drawing.flags().is_clear() and drawing.camera.setup == setup }
  claim if result is some(drawing) { not drawing.is_blank() }

  // It's the whole picture as it looks in the can, in its order, with one scale and one shift.
  claim if result is some(drawing) {
    any scale: F64 {
      any shift: Point {
        smallest <= scale <= largest
          and is_moved(drawing, all_in_mirror(Camera(setup), picture.strokes), scale, shift)
          and identical(drawing.photo(), moved_photo(picture.photo, scale, shift))
      }
    }
  }

  // A picture that was drawn on the can comes back stroke for stroke.
  claim if result is some(drawing) and picture.strokes.all(stroke => stroke.side == :mirror) {
    drawing.pairs.size == picture.strokes.size
      and every i, stroke in picture.strokes { is_drawn_like(drawing.pairs[i].stroke, stroke) }
  }

  // From either view, no stroke is lost unless all of it is under or behind the can.
  claim if result is some(drawing) {
    every stroke in picture.strokes {
      if is_reflected(Camera(setup), stroke) {
        any pair in drawing.pairs { is_drawn_like(pair.stroke, stroke) }
      }
    }
  }

  claim if result is some(drawing) {
    drawing.pairs.size >= picture.strokes.count(stroke => is_reflected(Camera(setup), stroke))
  }

  camera = Camera(setup)
  in_can = seen_in_can(camera, picture)
  points = in_can.lines().flat_map(line => geometry.subdivided(line, 5.0))
  middle = (try Rect.around(points)).center()
  centers = centers_on(camera)
  var scale: F64 = largest

  // A quick search by a few of the points proposes each place, and a full trace decides.
  while scale >= smallest {
    invariant scale <= largest

    probes = points.chunks(points.size / 400 + 1).map(chunk => (chunk[0] - middle) * scale)
    var roomy = with_room_for(camera, probes, centers)
    while not roomy.is_empty() {
      center = roomy.remove(best_of(roomy))
      shift = center - middle * scale
      drawing = Drawing(setup, moved_picture(in_can, scale, shift))
      if drawing.flags().is_clear() { return drawing }

      // The probes missed some ink, which may still land from another place.
      roomy = with_room_for(camera, lost_ink(drawing).map(point => point - center), roomy)
    }

    scale *= 0.95
  }

  none
}

// How a sample or a message is sized. The nearer a picture comes to the can's edges, the further
// its smear wraps around.
pub fn enlarged(setup: Setup, artwork: [Stroke]) -> List<Stroke> {
  fitted(setup, Picture { strokes: artwork }, largest: 1.2)?.strokes() else artwork
}

// Where a new photo starts. It's fitted from the largest size that the can could possibly show.
pub fn placed(setup: Setup, image: Image, trim: Trim) -> Photo {
  claim identical(result.image, image) and identical(result.trim, trim)

  room = Rect.around(zones.usable(Camera(setup)).mirror) else panic("the can shows nothing")
  shape = Photo(image, trim, room.center(), 1.0).box()
  length = min(room.width() / shape.width(), room.height() / shape.height())
  largest = Photo(image, trim, room.center(), length)
  fitted(setup, Picture { photo: largest })?.photo() else largest
}

// A new rectangle or turn is placed afresh. Changing only to or from an oval moves nothing.
pub fn trimmed(setup: Setup, photo: Photo, trim: Trim) -> Photo {
  claim identical(result.image, photo.image) and identical(result.trim, trim)
  claim if trim.crop == photo.trim.crop and trim.turns == photo.trim.turns {
    identical(result, Photo { ..photo, trim })
  } else {
    identical(result, placed(setup, photo.image, trim))
  }

  is_same_part = Trim { ..trim, is_oval: photo.trim.is_oval } == photo.trim
  if is_same_part { Photo { ..photo, trim } } else { placed(setup, photo.image, trim) }
}

// Whether any of the picture is under or behind the can, where a fit can't take it along.
pub fn leaves_some_out(setup: Setup, picture: Picture) -> Bool {
  claim result or every stroke in picture.strokes {
    stroke.path.is_empty() or is_reflected(Camera(setup), stroke)
  }

  picture.strokes.any(stroke => {
    stroke.side == :paper and spots_along(setup, stroke.line()).any(spot => spot.place is none)
  })
}

spec fn is_moved(drawing: Drawing, strokes: [Stroke], scale: F64, shift: Point) -> Bool {
  drawing.pairs.size == strokes.size and every i, stroke in strokes {
    identical(drawing.pairs[i].stroke, moved(stroke, scale, shift))
  }
}

spec fn is_drawn_like(stroke: Stroke, original: Stroke) -> Bool {
  stroke.ink == original.ink
    and stroke.is_filled == original.is_filled
    and stroke.path.is_empty() == original.path.is_empty()
}

spec fn is_reflected(camera: Camera, stroke: Stroke) -> Bool {
  stroke.side == :mirror
    or any spot in spots_along(camera.setup, stroke.line()) { spot.place is not none }
}

// The places to try for a picture's middle, from the can's foot to the top of what can be printed.
// They're closer together where the front of the can has little room.
fn centers_on(camera: Camera) -> List<Point> {
  setup = camera.setup
  front = optics.bounce(setup, optics.facing(0.0))
  reach = min(front.top_reach(setup), setup.ink_area().bottom - setup.radius())
  step = min(-camera.sees(front.place(setup, reach)).y / 40.0, 2.0)
  top = zones.usable(camera).mirror.map(point => -point.y).max() else return []
  List.filled_by((top / step).ceil().to_int_clamped(), i => Point(0.0, -step * F64(i)))
}

// The middle one leaves room both above and below. A picture only goes far up the can if it must.
fn best_of(centers: [Point]) -> Size { centers.count(center => center.y > -160.0) / 2 }

fn with_room_for(camera: Camera, probes: [Point], centers: [Point]) -> List<Point> {
  centers.filter(center => probes.all(probe => camera.cast(center + probe).fate == :lands))
}

// The corners in the mirror that don't land on the paper.
fn lost_ink(drawing: Drawing) -> List<Point> {
  corners = drawing.pairs.flat_map(pair => pair.shapes.flat_map(shape => shape.corners))
    + (drawing.photo_pair?.shape.corners else [])
  corners.filter(ray => ray.fate != :lands).map(ray => ray.mirror)
}

fn moved_picture(picture: Picture, scale: F64, shift: Point) -> Picture {
  Picture {
    strokes: picture.strokes.map(stroke => moved(stroke, scale, shift)),
    photo: moved_photo(picture.photo, scale, shift),
  }
}

fn moved(stroke: Stroke, scale: F64, shift: Point) -> Stroke {
  claim is_drawn_like(result, stroke) and result.path.size >= stroke.path.size

  points = stroke.line().map(point => point * scale + shift)
  Stroke(:mirror, points, stroke.ink, (stroke.width * scale).clamp(0.5, 20.0), stroke.is_filled)
}

fn moved_photo(photo: Photo?, scale: F64, shift: Point) -> Photo? {
  (try photo).moved(scale, shift)
}

// A photo is always placed in the can, so only the strokes can differ.
pub fn seen_in_can(camera: Camera, picture: Picture) -> Picture {
  Picture { ..picture, strokes: all_in_mirror(camera, picture.strokes) }
}

fn all_in_mirror(camera: Camera, strokes: [Stroke]) -> List<Stroke> {
  claim if strokes.all(stroke => stroke.side == :mirror) { identical(result, strokes) }
  claim result.size >= strokes.count(stroke => is_reflected(camera, stroke))
  claim every stroke in strokes {
    if is_reflected(camera, stroke) {
      any piece in result { is_drawn_like(piece, stroke) }
    }
  }

  strokes.flat_map(stroke => in_mirror(camera, stroke))
}

// The picture has to move as one, so a stroke on the paper is exchanged for its reflection. What's
// under or behind the can has none, and is left out.
fn in_mirror(camera: Camera, stroke: Stroke) -> List<Stroke> {
  claim if stroke.side == :mirror { identical(result, [stroke]) }
  claim if is_reflected(camera, stroke) { not result.is_empty() }
  claim every piece in result { is_drawn_like(piece, stroke) }

  if stroke.side == :mirror { return [stroke] }
  spots = spots_along(camera.setup, stroke.line())
  var runs: List<List<Point>> = if stroke.is_filled {
    [reflected_edge(camera, spots)]
  } else {
    reflected_runs(camera, spots)
  }

  runs.retain(run => not run.is_empty())
  runs.map(run => Stroke(:mirror, run, stroke.ink, stroke.width, stroke.is_filled))
}

// A line breaks wherever it's hidden.
fn reflected_runs(camera: Camera, spots: [Spot]) -> List<List<Point>> {
  claim every run in result { run.size <= spots.size }
  claim every spot in spots {
    if spot.place is some(place) {
      any run in result { holds(run, camera.sees(place)) }
    }
  }

  var runs: List<List<Point>> = [[]]
  for spot in spots {
    match spot.place {
      some(place) => runs[runs.size - 1].push(camera.sees(place))
      none => runs.push([])
    }
  }

  runs
}

// Where a patch's edge is hidden, its color reaches down to the can's foot. So the edge follows the
// foot there, since a straight line across could turn the patch inside out.
fn reflected_edge(camera: Camera, spots: [Spot]) -> List<Point> {
  claim every spot in spots {
    if spot.place is some(place) { holds(result, camera.sees(place)) }
  }

  places = spots.filter_map(spot => spot.place)
  var edge = List<Point>()
  for i, place in places {
    invariant every done in places[..i] { holds(edge, camera.sees(done)) }

    edge.push(camera.sees(place))
    edge.extend(foot_between(camera, place, places[(i + 1) % places.size]))
  }

  edge
}

// This is empty for places that are close enough round the can to be joined directly, unless the
// edge went under the can between them.
fn foot_between(camera: Camera, from: Place, to: Place) -> List<Point> {
  start = from.over.x.atan2(from.over.y)
  sweep = to.over.x.atan2(to.over.y) - start
  are_at_foot = max(from.height, to.height) < 0.02
  if sweep.abs() < 0.25 and not are_at_foot { return [] }
  steps = (sweep.abs() / 0.04).ceil().to_int_clamped(1, 100)
  List.filled_by(steps + 1, i => {
    normal = optics.facing(start + sweep * F64(i) / F64(steps))
    camera.sees(Place { over: normal * camera.setup.radius() })
  })
}

spec fn holds(points: [Point], wanted: Point) -> Bool {
  any point in points { identical(point, wanted) }
}

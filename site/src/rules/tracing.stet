// Finds a stroke's or a photo's partner in the other view.
//
// A line is always thickened in the mirror, and it's the edge of that mark that's traced to the
// paper. So it looks even in the can, however much it has to swell on the sheet.
import ./camera { Camera, Ray }
import ./geometry { Point }
import ./outline { outline }
import ./photo { Photo }
import ./sight { Spot, spots_along }
import ./stroke { Side, Stroke }
import ./zones

// How far a printed edge may stray from the true curve, in millimeters.
const tolerance = 0.05

// A polygon that's in both views at once, since each of its corners is a ray.
pub data Shape { corners: List<Ray> }

pub fn Shape.polygon(self, side: Side) -> List<Point> {
  @corners.map(ray => if side == :mirror { ray.mirror } else { ray.paper })
}

// A stroke together with its partner.
pub data Pair {
  stroke: Stroke,
  shapes: List<Shape>,
  // This is one of its rays that miss the paper, if any do, and is where a flag goes.
  miss: Ray?,
  is_partly_unseen: Bool,
  is_wholly_unseen: Bool,
}

pub fn Pair.is_flagged(self) -> Bool { @miss is not none or @is_partly_unseen }

pub fn trace(camera: Camera, stroke: Stroke) -> Pair {
  claim identical(result.stroke, stroke)

  // Ink that the can would show is never left off the sheet without a flag.
  claim if result.miss is none {
    every shape in result.shapes {
      every ray in shape.corners {
        ray.fate == :unseen or camera.setup.ink_area().has(ray.paper)
      }
    }
  }

  claim if not result.is_partly_unseen {
    every shape in result.shapes {
      every ray in shape.corners { ray.fate != :unseen }
    }
  }

  // A stroke can't escape a flag by having no outline, nor by leaving out part of it.
  claim result.is_partly_unseen or is_outlined(camera, result)

  // A flag for missing the paper points at a ray that does miss it.
  claim if result.miss is some(ray) { not camera.setup.ink_area().has(ray.paper) }

  // A stroke isn't given up on while the can shows any corner of it.
  claim if result.is_wholly_unseen {
    every shape in result.shapes {
      every ray in shape.corners { ray.fate == :unseen }
    }
  }

  sketch = Sketch(camera, stroke)
  shapes = sketch.polygons(stroke).map(polygon => cast_polygon(camera, polygon))
  var rays = shapes.flat_map(shape => shape.corners)

  // A filled shape can cover the far edge of what's seen, though its own edge is nowhere near.
  if stroke.is_filled {
    rays.extend(zones.far_edge(camera).filter(ray => geometry.covers(sketch.whole, ray.mirror)))
  }

  misses = rays.filter(ray => ray.fate == :misses_paper)
  Pair {
    stroke,
    shapes,
    miss: misses.get(misses.size / 4),
    is_partly_unseen: sketch.has_gaps or rays.any(ray => ray.fate == :unseen),
    is_wholly_unseen: rays.all(ray => ray.fate == :unseen),
  }
}

// A photo together with its partner. `miss` and `unseen` are rays that are lost in each of those
// ways, if any are, and are where its flags go.
pub data PhotoPair { photo: Photo, shape: Shape, miss: Ray?, unseen: Ray? }

pub fn PhotoPair.is_flagged(self) -> Bool { @miss is not none or @unseen is not none }

// Only its edge is traced, since what lands has no holes. So a transparent part counts as any
// other.
pub fn trace_photo(camera: Camera, photo: Photo) -> PhotoPair {
  claim identical(result.photo, photo)
  claim result.is_flagged() or lands_whole(camera, photo)

  // A flag for missing the paper points at a ray that misses it, or all but.
  claim if result.miss is some(ray) { not camera.setup.ink_area().grown(-tolerance).has(ray.paper) }

  edge = photo.edge()
  shape = cast_polygon(camera, geometry.subdivided(edge, photo_step))

  // It can cover the far edge of what's seen, though its own edge is nowhere near.
  rays = shape.corners + zones.far_edge(camera).filter(ray => geometry.covers(edge, ray.mirror))

  // Between two rays, the true edge may bulge by the tolerance.
  safe = camera.setup.ink_area().grown(-tolerance)
  misses = rays.filter(ray => ray.fate != :unseen and not safe.has(ray.paper))
  unseen = rays.filter(ray => ray.fate == :unseen)
  PhotoPair { photo, shape, miss: misses.get(misses.size / 2), unseen: unseen.get(unseen.size / 4) }
}

const photo_step = 1.0

// At each step round a photo's edge, the ray is in sight and lands where ink is printed.
pub spec fn lands_whole(camera: Camera, photo: Photo) -> Bool {
  opaque
  every point in geometry.subdivided(photo.edge(), photo_step) {
    camera.cast(point).fate == :lands and camera.setup.ink_area().has(camera.cast(point).paper)
  }
}

// The corners that the inside of a patch has along one piece of its line.
pub fn edge_of(camera: Camera, piece: Stroke) -> List<Ray> {
  ends = geometry.subdivided(Sketch(camera, piece).whole, 2.0).map(point => camera.cast(point))
  var corners = List<Ray>()
  for i, end in ends {
    if i > 0 { cast_between(camera, ends[i - 1], end, 5, edit corners) }
    corners.push(end)
  }

  corners
}

// The stroke's whole line is thickened into one shape, and a patch has a second for its inside.
pub spec fn is_outlined(camera: Camera, pair: Pair) -> Bool {
  opaque
  stroke = pair.stroke
  if stroke.path.is_empty() { return true }
  line = whole_reflection(camera, stroke) else return false
  pair.shapes.size == (if stroke.is_filled { 2 } else { 1 })
    and pair.shapes[0].corners.size >= 3
    and is_cast_from(camera, pair.shapes[0], outline(line, stroke.width))
    and if stroke.is_filled {
      is_cast_from(camera, pair.shapes[1], geometry.subdivided(line, 2.0))
    }
}

// A stroke's line in the mirror, unless it's on the paper and partly out of sight.
fn whole_reflection(camera: Camera, stroke: Stroke) -> List<Point>? {
  if stroke.side == :mirror { return stroke.line() }
  spots = spots_along(camera.setup, stroke.line())
  if spots.any(spot => not spot.is_seen()) { return none }
  spots.map(spot => passes_at(camera, spot))
}

spec fn is_cast_from(camera: Camera, shape: Shape, polygon: [Point]) -> Bool {
  every point in polygon {
    any ray in shape.corners { identical(ray, camera.cast(point)) }
  }
}

// A stroke's line as it lies in the mirror: in the `runs` that are reflected, and as a `whole`.
type Sketch { runs: List<List<Point>> = [[]], whole: List<Point> = [], has_gaps: Bool = false }

fn Sketch.new(camera: Camera, stroke: Stroke) -> Sketch {
  if stroke.side == :mirror { Sketch.of_mirror(stroke) } else { Sketch.of_paper(camera, stroke) }
}

fn Sketch.of_mirror(stroke: Stroke) -> Sketch {
  Sketch { runs: [stroke.line()], whole: stroke.line() }
}

fn Sketch.of_paper(camera: Camera, stroke: Stroke) -> Sketch {
  proved require stroke.side == :paper
  claim if not result.has_gaps {
    identical(whole_reflection(camera, stroke), some(result.whole))
      and result.runs.size == 1
      and identical(result.runs[0], result.whole)
  }

  spots = spots_along(camera.setup, stroke.line())
  var sketch = Sketch {}
  for i, spot in spots {
    invariant if not sketch.has_gaps {
      sketch.runs.size == 1
        and identical(sketch.runs[0], sketch.whole)
        and sketch.whole.size == i
        and every j in 0..i {
          spots[j].is_seen() and identical(sketch.whole[j], passes_at(camera, spots[j]))
        }
    }

    sketch.add(passes_at(camera, spot), spot.is_seen())
  }

  sketch
}

fn Sketch.add(edit self, mirror: Point, is_seen: Bool) {
  @whole.push(mirror)
  if is_seen {
    @runs[@runs.size - 1].push(mirror)
  } else {
    @runs.push([])
    @has_gaps = true
  }
}

// Where a line on the paper passes in the mirror. Where a filled shape's edge is behind or under
// the can, it goes round below the reflection.
fn passes_at(camera: Camera, spot: Spot) -> Point {
  claim if spot.place is some(place) { identical(result, camera.sees(place)) }

  camera.sees(spot.place else return Point(80.0.copysign(spot.paper.x), 10.0))
}

fn Sketch.polygons(self, stroke: Stroke) -> List<List<Point>> {
  var polygons = @runs.filter(run => not run.is_empty()).map(run => outline(run, stroke.width))
  if stroke.is_filled { polygons.push(geometry.subdivided(@whole, 2.0)) }
  polygons
}

fn cast_polygon(camera: Camera, polygon: [Point]) -> Shape {
  claim every ray in result.corners { is_truthful(camera, ray) }
  claim is_cast_from(camera, result, polygon) and result.corners.size >= polygon.size

  ends = polygon.map(point => camera.cast(point))
  var corners = List<Ray>()
  for i, from in ends {
    corners.push(from)
    cast_between(camera, from, ends[(i + 1) % ends.size], 5, edit corners)
  }

  Shape { corners }
}

// A straight edge in the mirror is a curve on the paper, so it's halved until the halves are flat.
fn cast_between(camera: Camera, from: Ray, to: Ray, halvings: Size, edit corners: List<Ray>) {
  proved require every ray in corners { is_truthful(camera, ray) }
  claim every ray in corners { is_truthful(camera, ray) }
  claim corners.size >= old corners.size
  claim every i, ray in old corners { identical(corners[i], ray) }

  if halvings == 0 { return }
  middle = camera.cast(from.mirror.mix(to.mirror, 0.5))
  if middle.paper.distance(from.paper.mix(to.paper, 0.5)) < tolerance { return }
  cast_between(camera, from, middle, halvings - 1, edit corners)
  corners.push(middle)
  cast_between(camera, middle, to, halvings - 1, edit corners)
}

spec fn is_truthful(camera: Camera, ray: Ray) -> Bool {
  ray.fate == :unseen or (ray.fate == :lands) == camera.setup.ink_area().has(ray.paper)
}

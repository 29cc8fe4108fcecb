// Moves and shrinks a picture until all of it lands on the paper.
import ./camera { Camera }
import ./drawing { Drawing }
import ./geometry { Point, Rect }
import ./optics { Place }
import ./setup { Setup }
import ./stroke { Stroke }

// Returns none if it finds no place for the picture, at `largest` times its size or less.
pub fn fitted(setup: Setup, strokes: [Stroke], largest: F64 = 1.0) -> Drawing? {
  claim if result is some(drawing) { drawing.flags().is_clear() and drawing.camera.setup == setup }

  camera = Camera(setup)
  picture = strokes.flat_map(stroke => in_mirror(camera, stroke))
  points = picture.flat_map(stroke => geometry.subdivided(stroke.line(), 5.0))
  middle = (try Rect.around(points)).center()
  var scale = largest

  // A quick search by a few of the points proposes each size, and a full trace decides.
  for _ in 0..100 {
    probes = points.chunks(points.size / 400 + 1).map(chunk => (chunk[0] - middle) * scale)
    if room_for(camera, probes) is some(center) {
      drawing = Drawing(setup, picture.map(stroke => moved(stroke, scale, center - middle * scale)))
      if drawing.flags().is_clear() { return drawing }
    }

    scale *= 0.95
  }

  none
}

// Where to put the picture's middle, so that it has room both above and below.
fn room_for(camera: Camera, probes: [Point]) -> Point? {
  centers = List.filled_by(80, i => Point(0.0, -2.0 * F64(i)))
  roomy = centers.filter(center => probes.all(probe => camera.cast(center + probe).fate == :lands))
  roomy.get(roomy.size / 2)
}

fn moved(stroke: Stroke, scale: F64, shift: Point) -> Stroke {
  points = stroke.line().map(point => point * scale + shift)
  Stroke(:mirror, points, stroke.ink, (stroke.width * scale).clamp(0.5, 20.0), stroke.is_filled)
}

// The picture has to move as one, so a stroke on the paper is exchanged for its reflection. What's
// under or behind the can has none, and is left out.
fn in_mirror(camera: Camera, stroke: Stroke) -> List<Stroke> {
  if stroke.side == :mirror { return [stroke] }
  points = geometry.subdivided(stroke.line(), 1.5)
  var runs: List<List<Point>> = if stroke.is_filled {
    [reflected_edge(camera, points)]
  } else {
    reflected_runs(camera, points)
  }

  runs.retain(run => not run.is_empty())
  runs.map(run => Stroke(:mirror, run, stroke.ink, stroke.width, stroke.is_filled))
}

// A line breaks wherever it's hidden.
fn reflected_runs(camera: Camera, points: [Point]) -> List<List<Point>> {
  var runs: List<List<Point>> = [[]]
  for point in points {
    match camera.reflection_of(point) {
      some(mirror) => runs[runs.size - 1].push(mirror)
      none => runs.push([])
    }
  }

  runs
}

// Where a patch's edge is hidden, its color reaches down to the can's foot. So the edge follows the
// foot there, since a straight line across could turn the patch inside out.
fn reflected_edge(camera: Camera, points: [Point]) -> List<Point> {
  places = points.filter_map(point => optics.reflection_of(camera.setup, point))
  var edge = List<Place>()
  for i, place in places {
    edge.push(place)
    edge.extend(foot_between(camera.setup, place, places[(i + 1) % places.size]))
  }

  edge.map(place => camera.sees(place))
}

// This is empty for places that are close enough round the can to be joined directly.
fn foot_between(setup: Setup, from: Place, to: Place) -> List<Place> {
  start = from.over.x.atan2(from.over.y)
  sweep = to.over.x.atan2(to.over.y) - start
  if sweep.abs() < 0.25 { return [] }
  List.filled_by(21, i => Place {
    over: optics.facing(start + sweep * F64(i) / 20.0) * setup.radius(),
  })
}

// Moves and shrinks a picture until all of it lands on the paper.
import ./camera { Camera }
import ./drawing { Drawing }
import ./geometry { Point, Rect }
import ./setup { Setup }
import ./stroke { Stroke }

// Returns none if it finds no place for the picture, at `largest` times its size or less.
pub fn fitted(setup: Setup, strokes: [Stroke], largest: F64 = 1.0) -> Drawing? {
  claim if result is some(drawing) { drawing.flags().is_clear() and drawing.camera.setup == setup }

  camera = Camera(setup)
  picture = strokes.flat_map(stroke => in_mirror(camera, stroke))
  points = picture.flat_map(stroke => geometry.subdivided(stroke.line(), 5.0))
  middle = (try Rect.around(points)).center()
  var scale = largest

  // A quick search by a few of the points proposes each size, and a full trace decides.
  for _ in 0..100 {
    probes = points.chunks(points.size / 400 + 1).map(chunk => (chunk[0] - middle) * scale)
    if room_for(camera, probes) is some(center) {
      drawing = Drawing(setup, picture.map(stroke => moved(stroke, scale, center - middle * scale)))
      if drawing.flags().is_clear() { return drawing }
    }

    scale *= 0.95
  }

  none
}

// Where to put the picture's middle, so that it has room both above and below.
fn room_for(camera: Camera, probes: [Point]) -> Point? {
  centers = List.filled_by(80, i => Point(0.0, -2.0 * F64(i)))
  roomy = centers.filter(center => probes.all(probe => camera.cast(center + probe).fate == :lands))
  roomy.get(roomy.size / 2)
}

fn moved(stroke: Stroke, scale: F64, shift: Point) -> Stroke {
  points = stroke.line().map(point => point * scale + shift)
  Stroke(:mirror, points, stroke.ink, (stroke.width * scale).clamp(0.5, 20.0), stroke.is_filled)
}

// The picture has to move as one, so a stroke on the paper is exchanged for its reflection. What's
// under or behind the can has none, and is left out.
fn in_mirror(camera: Camera, stroke: Stroke) -> List<Stroke> {
  if stroke.side == :mirror { return [stroke] }
  var runs: List<List<Point>> = [[]]
  for point in geometry.subdivided(stroke.line(), 1.5) {
    match camera.reflection_of(point) {
      some(mirror) => runs[runs.size - 1].push(mirror)
      none => if not stroke.is_filled { runs.push([]) }
    }
  }

  runs.retain(run => not run.is_empty())
  runs.map(run => Stroke(:mirror, run, stroke.ink, stroke.width, stroke.is_filled))
}

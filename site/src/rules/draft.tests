import ./geometry { Point }
import ./gesture { Brush, Sketch, Tool }
import ./model { Corners, Percent, around_can, between }
import ./setup { Setup }
import ./stroke { Side }

type DrawingTool = Tool where it != :eraser and it != :move

// A hand that wobbles as it goes round the corners, in steps of about `stride`.
fn wander(setup: Setup, corners: Corners, stride: F64) -> List<Point> {
  points = geometry.subdivided(around_can(setup, corners), stride)
  List.filled_by(
    min(points.size, 120),
    i => points[i] + Point(0.4 * stride, 0.0).turned(F64(i * i)),
  )
}

fn is_inked(shapes: [Shape], point: Point) -> Bool {
  shapes.any(shape => geometry.covers(shape.polygon(:mirror), point))
}

test "a stroke that's under way looks as it will when it's finished" (
  setup: Setup,
  side: Side,
  tool: DrawingTool,
  corners: Corners,
  pace: Percent,
) {
  set_time_limit(120s)
  (camera, points) = (Camera(setup), wander(setup, corners, between(1.0, 12.0, pace)))
  var sketch = Sketch(Brush { tool, thickness: :bold }, side, points[0], camera)
  for point in points[1..] { sketch.move_to(point, camera, 0.3) }
  finished = trace(camera, sketch.stroke())
  draft = sketch.draft
  shapes = (draft.settled() + draft.tip()).flat_map(pair => pair.shapes) + [draft.inside()]

  // Round ends and corners are polygons, so the two may differ by a hair at the ink's very edge.
  for probe in List.filled_by(
    150,
    i => Point(F64(i % 10) * 10.0 - 44.9, F64(i / 10) * -7.0 - 1.1),
  ) {
    around = [probe] + geometry.ellipse(probe, Point(0.2, 0.2), steps: 8)
    is_drafted = is_inked(shapes, probe)
    expect around.any(near => is_inked(finished.shapes, near) == is_drafted)
  }

  if tool == :patch {
    (inside, wanted) = (draft.inside(), finished.shapes[finished.shapes.size - 1])
    for probe in List.filled_by(
      150,
      i => Point(F64(i % 15) * 13.0 - 90.1, F64(i / 15) * 17.0 - 40.1),
    ) {
      if model.shown_at(setup, probe) is none { continue }
      expect geometry.covers(inside.polygon(:paper), probe)
        == geometry.covers(wanted.polygon(:paper), probe)
    }
  }
}

test "a move only adds to what's settled, and leaves a short tip" (
  side: Side,
  is_patch: Bool,
  corners: Corners,
  pace: Percent,
) {
  set_time_limit(120s)
  (camera, points) = (Camera(Setup {}), wander(Setup {}, corners, between(1.0, 12.0, pace)))
  var sketch = Sketch(Brush { tool: if is_patch { :patch } else { :pen } }, side, points[0], camera)
  for point in points {
    settled = sketch.draft.settled()
    sketch.move_to(point, camera, 0.3)
    expect sketch.draft.settled().starts_with(settled)
    expect sketch.draft.tip().sum(pair => pair.stroke.path.size) <= 66
  }
}

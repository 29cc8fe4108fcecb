import ./geometry { covers }
import ./model { Percent, between }
import ./setup { Setup }

// A zone's edge is made of short straight lines, so it's only exact a little way from them.
fn is_near_an_edge(camera: Camera, point: Point) -> Bool {
  around = List.filled_by(8, i => point + Point(1.5, 0.0).turned(F64(i) * 0.785))
  around.any(near => camera.cast(near).fate != camera.cast(point).fate)
}

test "what's left unshaded is just where rays land" (setup: Setup, x: Percent, y: Percent) {
  camera = Camera(setup)
  ray = camera.cast(Point(between(-55.0, 55.0, x), between(-150.0, 5.0, y)))
  if is_near_an_edge(camera, ray.mirror) { return }
  clear = usable(camera)
  expect covers(clear.mirror, ray.mirror) == (ray.fate == :lands)
  expect covers(clear.paper, ray.paper) == (ray.fate == :lands)
}

test "a short can sees only so far across the paper" {
  // From the rim, a ray that has fallen 300 mm in 270 falls the last 50 in 45.
  paper = seen(Camera(Setup { can_width: 60.0, can_height: 50.0 })).paper
  expect covers(paper, Point(0.0, 31.0)) and covers(paper, Point(0.0, 74.0))
  expect not covers(paper, Point(0.0, 29.0)) and not covers(paper, Point(0.0, 76.0))
  expect not covers(paper, Point(0.0, -35.0))
}

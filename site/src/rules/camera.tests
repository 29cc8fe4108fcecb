import ./model { Percent, between }

test "a ray that bounces a fifth of the way up to the eye goes on a quarter as far" {
  // It comes 270 mm while it falls 280, so it goes 67.5 mm more while it falls the last 70.
  camera = Camera(Setup { can_width: 60.0 })
  ray = camera.cast(camera.sees(Place { over: Point(0.0, 30.0), height: 70.0 }))
  expect ray.fate == :lands and ray.paper.distance(Point(0.0, 97.5)) < 1e-6
}

test "the picture's parts land, miss the paper or miss the can" {
  camera = Camera(Setup {})
  expect camera.cast(Point(30.0, -40.0)).fate == :lands
  expect camera.cast(Point(0.0, -115.0)).fate == :misses_paper
  for point in [Point(60.0, -40.0), Point(-60.0, -40.0), Point(0.0, 5.0), Point(0.0, -170.0)] {
    expect camera.cast(point).fate == :unseen
  }
}

test "a ray that bounces above the eye never lands" {
  camera = Camera(Setup { can_height: 250.0, eye_height: 150.0 })
  for height in [150.0, 200.0] {
    expect camera.cast(camera.sees(Place { over: Point(0.0, 33.0), height })).fate == :misses_paper
  }
}

test "what's under the can or behind it has no reflection" {
  for point in [origin, Point(20.0, 20.0), Point(0.0, -50.0), Point(-30.0, -60.0)] {
    expect Camera(Setup {}).reflection_of(point) is none
  }
}

test "rays land where a plain ray tracer says" (setup: Setup, x: Percent, y: Percent) {
  point = Point(between(-60.0, 60.0, x), between(-300.5, 10.5, y))
  ray = Camera(setup).cast(point)
  landing = model.seen_at(setup, point)
  match ray.fate {
    :lands => expect landing is some(paper) and paper.distance(ray.paper) < 1e-4
    :misses_paper => expect not (landing is some(paper) and setup.ink_area().has(paper))
    // Only a graze may be given up on, and that lands behind the can.
    :unseen => if landing is some(paper) { expect paper.y < setup.radius() * 0.55 }
  }
}

test "a point of the paper is seen at its reflection" (setup: Setup, x: Percent, y: Percent) {
  tall = Setup { ..setup, can_height: 250.0, eye_height: min(setup.eye_height, 400.0) }
  paper = Point(between(-140.0, 140.0, x), between(0.5, 140.5, y))
  if paper.length() <= tall.radius() + 5.0 { return }
  mirror = Camera(tall).reflection_of(paper) else panic("it has no reflection")
  expect model.seen_at(tall, mirror) is some(seen) and seen.distance(paper) < 1e-3
}

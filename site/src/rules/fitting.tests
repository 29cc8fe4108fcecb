test "a picture from both views keeps its shape as it's fitted" {
  camera = Camera(Setup {})
  post = Stroke(:mirror, [Point(10.0, -20.0), Point(10.0, -180.0)], width: 4.0)
  knot = Stroke(:paper, [camera.cast(Point(10.0, -60.0)).paper], :pink)
  strokes = fitted(Setup {}, [post, knot])?.strokes() else panic("it didn't fit")
  [foot, top] = strokes[0].line() else panic("the post has changed")
  expect foot.x == top.x and 90.0 < foot.y - top.y < 115.0
  expect strokes[0].width.is_near((foot.y - top.y) / 40.0, 0.01)
  expect strokes[1].line()[0].distance(foot.mix(top, 0.25)) < 0.05 and strokes[1].ink == :pink
}

expect fitted(Setup {}, []) is none
expect fitted(Setup {}, [Stroke(:paper, [geometry.origin])]) is none

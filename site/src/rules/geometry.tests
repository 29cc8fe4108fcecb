const box = Rect { left: -1.0, top: -2.0, right: 3.0, bottom: 8.0 }

expect Rect.around(box.corners()) == box
expect Rect.around([]) is none

test "the distance to the edge is to the first side that's met" {
  expect box.distance_to_edge(origin, Point(-1.0, 0.0)) == 1.0
  expect box.distance_to_edge(origin, Point(0.0, 1.0)) == 8.0
  expect box.distance_to_edge(origin, Point(0.6, 0.8)) == 5.0
  expect box.distance_to_edge(origin, Point(0.6, -0.8)) == 2.5
}

test "subdividing splits long steps and drops empty ones" {
  chain = subdivided([origin, origin, Point(3.0, 0.0)], 2.0)
  expect chain == [origin, Point(1.5, 0.0), Point(3.0, 0.0)]
}

test "a polygon covers its inside, whichever way and however often it winds" {
  for polygon in [box.corners(), box.corners().reversed(), box.corners() + box.corners()] {
    expect covers(polygon, origin)
    expect not covers(polygon, Point(-2.0, 0.0)) and not covers(polygon, Point(0.0, 9.0))
  }
}

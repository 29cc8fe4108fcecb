const box = Rect { left: -1.0, top: -2.0, right: 3.0, bottom: 8.0 }

expect Rect.around(box.corners()) == box
expect Rect.around([]) is none

test "the distance to the edge is to the first side that's met" {
  expect box.distance_to_edge(origin, Point(-1.0, 0.0)) == 1.0
  expect box.distance_to_edge(origin, Point(0.0, 1.0)) == 8.0
  expect box.distance_to_edge(origin, Point(0.6, 0.8)) == 5.0
  expect box.distance_to_edge(origin, Point(0.6, -0.8)) == 2.5
}

test "subdividing splits long steps and drops empty ones" {
  chain = subdivided([origin, origin, Point(3.0, 0.0)], 2.0)
  expect chain == [origin, Point(1.5, 0.0), Point(3.0, 0.0)]
}

type Tenths = Int where -200 <= it <= 200

test "subdividing keeps a chain's corners and its length" (corners: List<(Tenths, Tenths)>) {
  chain = [origin] + corners.map(((x, y)) => Point(F64(x), F64(y)) / 10.0)
  points = subdivided(chain, 1.5)
  expect steps_of(points).all(step => 0.0 < step < 1.500001)
  expect steps_of(points).sum().is_near(steps_of(chain).sum(), 1e-6)
  var reached = 0
  for corner in chain {
    ahead = points[reached..].find_where(point => point.distance(corner) < 1e-9)
    reached += ahead else panic("a corner is missing, or out of order")
  }
}

fn steps_of(chain: [Point]) -> List<F64> {
  List.filled_by(chain.size - 1, i => chain[i].distance(chain[i + 1]))
}

test "a polygon covers its inside, whichever way and however often it winds" {
  for polygon in [box.corners(), box.corners().reversed(), box.corners() + box.corners()] {
    expect covers(polygon, origin)
    expect not covers(polygon, Point(-2.0, 0.0)) and not covers(polygon, Point(0.0, 9.0))
  }
}

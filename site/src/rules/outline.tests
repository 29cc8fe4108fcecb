type Step = Int where -12 <= it <= 12

test "a mark is all that's within half its width of its line" (steps: List<(Step, Step)>) {
  chain =
    [geometry.origin] + steps[..min(steps.size, 6)].map(((x, y)) => Point(F64(x), F64(y)) / 2.0)
  mark = outline(chain, 6.0)
  line = geometry.subdivided(chain, 0.2)
  for x in -10..=10 {
    for y in -10..=10 {
      point = Point(F64(x) + 0.013, F64(y) + 0.029)
      if covers_within(line, point, 2.85) { expect geometry.covers(mark, point) }
      if not covers_within(line, point, 3.1) { expect not geometry.covers(mark, point) }
    }
  }
}

fn covers_within(line: [Point], point: Point, distance: F64) -> Bool {
  line.any(near => near.distance(point) <= distance)
}

test "a tiny ring that's drawn with a thick brush has no hole" {
  ring = List.filled_by(61, i => Point(1.0, 0.0).turned(F64(i) * pi / 30.0))
  expect geometry.covers(outline(ring, 6.0), Point(0.01, 0.02))
}

test "a line that doubles straight back has a round tip" {
  for tip in [Point(0.0, 1.0), Point(0.0, -1.0), Point(1.0, 0.0), Point(-1.0, 0.0)] {
    expect geometry.covers(outline([geometry.origin, tip, geometry.origin], 6.0), tip * 3.5)
  }
}

import math { tau }
import ./model { Percent, between }
import ./setup { Setup }

const usual = Camera(Setup {})

fn is_inked(pair: Pair, side: Side, point: Point) -> Bool {
  pair.shapes.any(shape => geometry.covers(shape.polygon(side), point))
}

// Looks at the printed ink in the can, by way of the plain ray tracer.
fn looks_inked(setup: Setup, pair: Pair, picture: Point) -> Bool {
  model.seen_at(setup, picture) is some(paper) and is_inked(pair, :paper, paper)
}

test "a printed line looks evenly thick in the can" (setup: Setup, x: Percent, turn: Percent) {
  camera = Camera(setup)
  middle = Point(between(-30.0, 30.0, x), -30.0)
  along = Point(1.0, 0.0).turned(between(0.0, tau, turn))
  across = Point(along.y, -along.x)
  pair = trace(camera, Stroke(:mirror, [middle - along * 40.0, middle + along * 40.0], width: 4.0))
  for step in -8..=8 {
    for offset in [-2.3, -1.7, 0.0, 1.7, 2.3] {
      point = middle + along * (F64(step) * 4.9) + across * offset
      if camera.cast(point).fate != :lands { continue }
      expect looks_inked(setup, pair, point) == (offset.abs() < 2.0)
    }
  }
}

test "a line that's drawn on paper stays where it was drawn, and looks as thick as any other" {
  pair = trace(usual, Stroke(:paper, [Point(0.0, 45.0), Point(0.0, 125.0)], width: 4.0))
  expect not pair.is_flagged()
  for y in [-20.0, -50.0, -80.0] {
    expect looks_inked(Setup {}, pair, Point(1.9, y))
    expect not looks_inked(Setup {}, pair, Point(2.1, y))
  }

  // For that it has to swell. At the far end its edge is seen 0.036 radians from head-on, which is
  // 1.1 mm round the can, and the ray spreads 6.2 mm more on its way.
  expect is_inked(pair, :paper, Point(0.0, 45.0)) and not is_inked(pair, :paper, Point(3.0, 45.0))
  expect is_inked(pair, :paper, Point(7.0, 124.0)) and not is_inked(pair, :paper, Point(7.7, 124.0))
}

test "a stroke is flagged if it's too high to land on the sheet, even by only its thickness" {
  edge = usual.reflection_of(Point(0.0, 136.0)) else panic("the sheet's edge is in sight")
  dot = [edge + Point(0.0, 2.0)]
  expect not trace(usual, Stroke(:mirror, dot, width: 3.0)).is_flagged()
  thick = trace(usual, Stroke(:mirror, dot, width: 5.0))
  expect thick.miss is some(ray) and ray.paper.y > 136.0 and not thick.is_partly_unseen
}

test "a stroke that passes behind the can shows at both edges, and not in between" {
  pair = trace(usual, Stroke(:paper, [Point(-90.0, -20.0), Point(90.0, -20.0)]))
  expect pair.shapes.size == 2 and pair.is_partly_unseen and not pair.is_wholly_unseen
  expect pair.shapes.all(shape => shape.corners.all(ray => ray.mirror.x.abs() > 35.0))
}

test "a stroke beside the can or under it is wholly unseen" {
  expect trace(usual, Stroke(:mirror, [Point(70.0, -30.0), Point(70.0, -60.0)])).is_wholly_unseen
  expect trace(usual, Stroke(:paper, [Point(5.0, 5.0)])).is_wholly_unseen
}

test "a filled ring round the can fills the foot of the reflection" {
  ring = List.filled_by(60, i => Point(70.0, 0.0).turned(F64(i) * tau / 60.0))
  pair = trace(usual, Stroke(:paper, ring, is_filled: true))
  for point in [Point(0.0, 35.0), Point(0.0, 65.0), Point(-55.0, -10.0), Point(55.0, -10.0)] {
    expect is_inked(pair, :paper, point) and not is_inked(pair, :paper, point * 2.5)
  }

  expect is_inked(pair, :mirror, Point(0.0, -10.0))
    and not is_inked(pair, :mirror, Point(0.0, -60.0))
}

test "a filled shape that covers the whole can is flagged, though its edge is off the can" {
  box = geometry.Rect { left: -70.0, top: -220.0, right: 70.0, bottom: 15.0 }
  pair = trace(usual, Stroke(:mirror, box.corners(), is_filled: true))
  expect pair.miss is not none and not pair.is_wholly_unseen
  expect is_inked(pair, :paper, Point(100.0, 100.0))
}

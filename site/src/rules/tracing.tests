import math { tau }
import ./gesture { Thickness }
import ./model { Corners, Percent, around_can, between }
import ./optics
import ./setup { Setup }

const usual = Camera(Setup {})

fn is_inked(pair: Pair, side: Side, point: Point) -> Bool {
  pair.shapes.any(shape => geometry.covers(shape.polygon(side), point))
}

// Looks at the printed ink in the can, by way of the plain ray tracer.
fn looks_inked(setup: Setup, pair: Pair, picture: Point) -> Bool {
  model.seen_at(setup, picture) is some(paper) and is_inked(pair, :paper, paper)
}

test "a printed line looks evenly thick in the can" (setup: Setup, x: Percent, turn: Percent) {
  camera = Camera(setup)
  middle = Point(between(-30.0, 30.0, x), -30.0)
  along = Point(1.0, 0.0).turned(between(0.0, tau, turn))
  across = Point(along.y, -along.x)
  pair = trace(camera, Stroke(:mirror, [middle - along * 40.0, middle + along * 40.0], width: 4.0))
  for step in -8..=8 {
    for offset in [-2.3, -1.7, 0.0, 1.7, 2.3] {
      point = middle + along * (F64(step) * 4.9) + across * offset
      if camera.cast(point).fate != :lands { continue }
      expect looks_inked(setup, pair, point) == (offset.abs() < 2.0)
    }
  }
}

test "a line that's drawn on paper stays where it was drawn, and looks as thick as any other" {
  pair = trace(usual, Stroke(:paper, [Point(0.0, 45.0), Point(0.0, 125.0)], width: 4.0))
  expect not pair.is_flagged()
  for y in [-20.0, -50.0, -80.0] {
    expect looks_inked(Setup {}, pair, Point(1.9, y))
    expect not looks_inked(Setup {}, pair, Point(2.1, y))
  }

  // For that it has to swell. At the far end its edge is seen 0.036 radians from head-on, which is
  // 1.1 mm round the can, and the ray spreads 6.2 mm more on its way.
  expect is_inked(pair, :paper, Point(0.0, 45.0)) and not is_inked(pair, :paper, Point(3.0, 45.0))
  expect is_inked(pair, :paper, Point(7.0, 124.0)) and not is_inked(pair, :paper, Point(7.7, 124.0))
}

test "a stroke is flagged if it's too high to land on the sheet, even by only its thickness" {
  edge = usual.reflection_of(Point(0.0, 136.0)) else panic("the sheet's edge is in sight")
  dot = [edge + Point(0.0, 2.0)]
  expect not trace(usual, Stroke(:mirror, dot, width: 3.0)).is_flagged()
  thick = trace(usual, Stroke(:mirror, dot, width: 5.0))
  expect thick.miss is some(ray) and ray.paper.y > 136.0 and not thick.is_partly_unseen
}

test "a stroke that passes behind the can shows at both edges, and not in between" {
  pair = trace(usual, Stroke(:paper, [Point(-90.0, -20.0), Point(90.0, -20.0)]))
  expect pair.shapes.size == 2 and pair.is_partly_unseen and not pair.is_wholly_unseen
  expect pair.shapes.all(shape => shape.corners.all(ray => ray.mirror.x.abs() > 35.0))
}

test "a stroke beside the can or under it is wholly unseen" {
  expect trace(usual, Stroke(:mirror, [Point(70.0, -30.0), Point(70.0, -60.0)])).is_wholly_unseen
  expect trace(usual, Stroke(:paper, [Point(5.0, 5.0)])).is_wholly_unseen
}

test "a filled ring round the can fills the foot of the reflection" {
  ring = List.filled_by(60, i => Point(70.0, 0.0).turned(F64(i) * tau / 60.0))
  pair = trace(usual, Stroke(:paper, ring, is_filled: true))
  for point in [Point(0.0, 35.0), Point(0.0, 65.0), Point(-55.0, -10.0), Point(55.0, -10.0)] {
    expect is_inked(pair, :paper, point) and not is_inked(pair, :paper, point * 2.5)
  }

  expect is_inked(pair, :mirror, Point(0.0, -10.0))
    and not is_inked(pair, :mirror, Point(0.0, -60.0))
}

test "a filled shape that covers the whole can is flagged, though its edge is off the can" {
  box = geometry.Rect { left: -70.0, top: -220.0, right: 70.0, bottom: 15.0 }
  pair = trace(usual, Stroke(:mirror, box.corners(), is_filled: true))
  expect pair.miss is not none and not pair.is_wholly_unseen
  expect is_inked(pair, :paper, Point(100.0, 100.0))
}

// How far the edge of a mark may stray, where the can is 100 wide.
const leeway = 0.2

// A grid over the can, a row along its foot, and points on both sides of the edge of a mark.
fn probes(setup: Setup, middle: [Point], width: F64) -> List<Point> {
  grid = List.filled_by(300, i => Point(F64(i % 15) * 7.0 - 48.9, F64(i / 15) * -7.0 - 1.1))
  foot = geometry.ellipse(geometry.origin, Point(1.0, 1.0) * (setup.radius() + 0.2), steps: 101)
  edge = middle.chunks(middle.size / 40 + 1).map(chunk => chunk[0]).flat_map(point => {
    List.filled_by(12, i => {
      reach = width / 2.0 + if i % 2 == 0 { 1.1 * leeway } else { -1.1 * leeway }
      point + Point(reach, 0.0).turned(F64(i / 2) + point.x)
    })
  })

  grid + foot.filter_map(point => model.shown_at(setup, point)) + edge
}

// In the can, a stroke from the paper is all that's within half its width of its line's reflection,
// and for a patch, all that shows the inside.
fn expect_even_in_can(setup: Setup, stroke: Stroke) {
  pair = trace(Camera(setup), stroke)
  middle = geometry.subdivided(stroke.line(), 0.05).filter_map(it => model.shown_at(setup, it))
  for probe in probes(setup, middle, stroke.width) {
    paper = model.seen_at(setup, probe) else continue
    if not setup.ink_area().has(paper) or model.shown_at(setup, paper) is none { continue }
    is_inside = stroke.is_filled and geometry.covers(stroke.line(), paper)
    if is_inside or middle.any(point => point.distance(probe) < stroke.width / 2.0 - leeway) {
      expect is_inked(pair, :paper, paper) and is_inked(pair, :mirror, probe)
    } else if middle.all(point => point.distance(probe) > stroke.width / 2.0 + leeway) {
      expect not is_inked(pair, :paper, paper) and not is_inked(pair, :mirror, probe)
    }
  }
}

test "any line on the paper looks evenly thick" (setup: Setup, corners: Corners, pen: Thickness) {
  set_time_limit(120s)
  expect_even_in_can(setup, Stroke(:paper, around_can(setup, corners), width: pen.width))
}

test "any patch on the paper is filled and evenly edged" (
  setup: Setup,
  corners: Corners,
  pen: Thickness,
) {
  set_time_limit(120s)
  patch = Stroke(:paper, around_can(setup, corners), width: pen.width, is_filled: true)
  expect_even_in_can(setup, patch)
}

test "any patch on the can is printed so as to fill just its inside" (
  setup: Setup,
  corners: Corners,
) {
  set_time_limit(120s)
  patch = Stroke(:mirror, around_can(setup, corners), width: 0.5, is_filled: true)
  pair = trace(Camera(setup), patch)
  edge = geometry.subdivided(patch.line(), 0.5)
  for probe in probes(setup, [], patch.width) {
    paper = model.seen_at(setup, probe) else continue
    if not setup.ink_area().has(paper) or model.shown_at(setup, paper) is none { continue }
    if edge.any(point => point.distance(probe) < 0.6) { continue }
    expect is_inked(pair, :paper, paper) == geometry.covers(patch.line(), probe)
  }
}

test "a ring that passes behind any can looks even" (
  setup: Setup,
  start: Percent,
  is_filled: Bool,
) {
  set_time_limit(120s)
  first = Point(setup.radius() + 8.0, 0.0).turned(between(0.0, tau, start))
  ring =
    Stroke(:paper, List.filled_by(25, i => first.turned(F64(i) * tau / 24.0)), is_filled: is_filled)
  expect_even_in_can(setup, ring)
  pair = trace(Camera(setup), ring)
  expect pair.is_partly_unseen and is_inked(pair, :paper, Point(0.0, setup.radius() + 7.8))
}

test "a line on the paper goes right up to the can's foot" {
  line = Stroke(:paper, [Point(3.0, 40.1), Point(3.0, 10.1)], width: 1.2)
  expect_even_in_can(Setup { can_width: 30.0 }, line)
}

test "a patch that goes under the front of the can leaves no streak along its foot" {
  corners = [Point(6.2, 19.9), Point(-6.2, 10.2), Point(30.0, 10.0)]
  expect_even_in_can(
    Setup { can_width: 30.0 },
    Stroke(:paper, corners, width: 1.2, is_filled: true),
  )
}

test "a line that skims the narrowest can keeps to its curve" {
  setup = Setup { can_width: 30.0, eye_height: 420.0, eye_distance: 239.0 }
  expect_even_in_can(setup, Stroke(:paper, [Point(-30.55, -5.05), Point(42.46, 12.56)], width: 6.0))
}

test "a line that comes out from under the can, and goes straight into the shade, shows there" {
  setup = Setup { can_width: 75.0, can_height: 50.0, eye_height: 203.0, eye_distance: 209.0 }
  line = Stroke(:paper, [Point(-15.65, 103.22), Point(84.46, -72.95)], width: 6.0)
  expect_even_in_can(setup, line)
}

// The places where a straight line can be in sight for as short a way as one likes.
type Sliver = beside_foot | far_corner | along_far_edge

test "however briefly a line is in sight, it shows there" (
  setup: Setup,
  sliver: Sliver,
  round: Percent,
  lead: Percent,
) {
  share = between(-0.99, 0.98, round)
  angle = if sliver == :along_far_edge { share } else { 0.9999.copysign(share) }
  ray = optics.bounce(setup, optics.facing(angle * optics.widest_angle(setup)))
  nearer = optics.bounce(setup, optics.facing(0.9999 * angle * optics.widest_angle(setup)))
  far = ray.landing(ray.top_reach(setup) - 0.001)
  (point, way) = match sliver {
    :beside_foot => (ray.landing(0.1), ray.onward.turned(1.5))
    :far_corner => (far, ray.onward.turned(0.8.copysign(share)))
    :along_far_edge => (far, far.toward(nearer.landing(nearer.top_reach(setup) - 0.001)))
  }

  reflection = model.shown_at(setup, point) else panic("that's out of sight")
  ends = [point - way * between(2.0, 4.0, lead), point + way * 3.0]
  line = Stroke { side: :paper, path: ends.map(end => (end.x, end.y)), ink: :black, width: 1.2 }
  pair = trace(Camera(setup), line)
  expect not pair.is_wholly_unseen and is_inked(pair, :mirror, reflection)
}

// Whether all that's `reach` from a line in the mirror shows the printed area, going by the model.
fn lands_around(setup: Setup, line: [Point], reach: F64) -> Bool {
  line.flat_map(point => geometry.ellipse(point, Point(reach, reach), steps: 16)).all(point => {
    model.seen_at(setup, point) is some(paper)
      and setup.ink_area().has(paper)
      and model.shown_at(setup, paper) is not none
  })
}

test "a line is flagged just when some of it is lost" (
  setup: Setup,
  side: Side,
  x: Percent,
  y: Percent,
) {
  set_time_limit(120s)
  (start, end) = match side {
    :mirror => (Point(0.0, -6.0), Point(between(-55.0, 55.0, x), between(-6.0, -150.0, y)))
    :paper =>
      (Point(0.0, setup.radius() + 9.0), Point(between(-150.0, 150.0, x), between(0.0, 150.0, y)))
  }

  stroke = Stroke(side, [start, end], width: 4.0)
  points = geometry.subdivided(stroke.line(), 0.5)
  line = if side == :mirror { points } else { points.filter_map(it => model.shown_at(setup, it)) }
  pair = trace(Camera(setup), stroke)
  if line.size < points.size or not lands_around(setup, line, 2.0 - leeway) {
    expect pair.is_flagged()
  } else if lands_around(setup, line, 2.0 + leeway) {
    expect not pair.is_flagged() and not pair.is_wholly_unseen
  }
}

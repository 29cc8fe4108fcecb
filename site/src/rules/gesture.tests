import math { tau }
import ./drawing { Picture }
import ./model { Corners, Percent, around_can, between }
import ./setup { Setup }
import ./tracing { trace }

const bend = [Point(0.0, -50.0), Point(20.0, -50.0), Point(6.0, -42.0)]

fn dragged(brush: Brush, side: Side, points: [Point], drawing: Drawing, pixel: F64) -> Gesture {
  var gesture = Gesture(brush, side, points[0], drawing, pixel)
  for point in points[1..] { gesture.move_to(point, drawing, pixel) }
  gesture
}

fn drawn(brush: Brush, points: [Point], side: Side = :mirror, pixel: F64 = 0.3) -> Stroke? {
  :drawing(sketch) =
    dragged(brush, side, points, Drawing(Setup {}, Picture {}), pixel) else return none
  sketch.stroke()
}

fn erased(drawing: Drawing, side: Side, path: [Point], pixel: F64) -> List<Int> {
  :erasing(sweep) =
    dragged(Brush { tool: :eraser }, side, path, drawing, pixel) else panic("it isn't erasing")
  sweep.erased
}

fn line_of(tool: Tool) -> List<Point> { drawn(Brush { tool }, bend)?.line() else [] }

test "each tool makes its own line from the same drag" {
  expect line_of(:line) == [bend[0], bend[2]]
  expect line_of(:pen).first() == bend[0] and line_of(:pen).last() == bend[2]
  expect line_of(:pen).any(point => point.x > 15.0)
  expect line_of(:patch) == line_of(:pen) + [bend[0]]
  expect line_of(:circle).count(point => (point.distance(bend[0]) - 10.0).abs() < 0.01) == 61
  expect line_of(:eraser).is_empty()
}

test "a click leaves a dot, whatever the tool that draws" {
  for tool in [Tool.pen, Tool.line, Tool.circle, Tool.patch] {
    dot = drawn(Brush { tool }, [bend[0]]) else panic("there's no stroke")
    expect Drawing(Setup {}, Picture { strokes: [dot] }).stroke_at(:mirror, bend[0], 0.1) == 0
  }
}

test "a quick sweep of the eraser takes each stroke that it crosses, but not one that's covered" {
  posts = [-20.0, 0.0, 0.0, 35.0].map(x => Stroke(:mirror, [Point(x, -30.0), Point(x, -70.0)]))
  path = [Point(-30.0, -50.0), Point(20.0, -50.0)]
  expect erased(Drawing(Setup {}, Picture { strokes: posts }), :mirror, path, 0.3) == [0, 2]
}

fn is_erased_by(drawing: Drawing, side: Side, path: [Point], pixel: F64) -> Bool {
  not erased(drawing, side, path, pixel).is_empty()
}

test "the eraser can't slip through a fine line's smear" {
  fine = Stroke(:mirror, [Point(-30.0, -60.0), Point(30.0, -60.0)], width: 1.2)
  drawing = Drawing(Setup {}, Picture { strokes: [fine] })
  for x in 0..40 {
    expect is_erased_by(drawing, :paper, [Point(F64(x), 50.0), Point(F64(x), 130.0)], 0.37)
  }
}

test "the eraser takes what's shown under it, and not a stroke that can't be seen there" {
  dashed = Stroke(:paper, [Point(-40.0, 50.0), Point(0.0, 120.0)])
  over_the_rim = Stroke(:mirror, [Point(0.0, -20.0), Point(0.0, -110.0)])
  drawing = Drawing(Setup { can_height: 60.0 }, Picture { strokes: [dashed, over_the_rim] })
  expect drawing.stroke_at(:paper, Point(0.0, 120.0), 2.0) == 0
}

fn is_shown(setup: Setup, side: Side, point: Point) -> Bool {
  paper = if side == :paper { point } else { model.seen_at(setup, point) else return false }
  model.shown_at(setup, paper) is not none
}

test "a sweep through any point of a line erases it, from either view" (
  setup: Setup,
  side: Side,
  corners: Corners,
  turn: Percent,
  zoom: Percent,
) {
  set_time_limit(120s)
  stroke = Stroke(:paper, around_can(setup, corners), width: 0.5)
  drawing = Drawing(setup, Picture { strokes: [stroke] })
  pixel = between(0.1, 1.0, zoom)
  for i, paper in geometry.subdivided(stroke.line(), 7.3) {
    mirror = model.shown_at(setup, paper) else continue
    point = if side == :mirror { mirror } else { paper }
    way = Point(1.0, 0.0).turned(between(0.0, tau, turn) + F64(i))

    // At the very tip of the can's sight, the ink that shows can be less than a pixel wide.
    if not [4.0, -4.0].any(n => is_shown(setup, side, point + way * (n * pixel))) { continue }
    path = [point - way * (5.0 + F64(i) / 7.0), point + way * 5.0]
    expect is_erased_by(drawing, side, path, pixel)
  }
}

test "where the can shows nothing, only the line that was drawn there can be erased" (
  setup: Setup,
  drawn_on: Side,
  side: Side,
  corners: Corners,
  is_filled: Bool,
) {
  set_time_limit(120s)
  stroke = Stroke(drawn_on, around_can(setup, corners), width: 6.0, is_filled: is_filled)
  drawing = Drawing(setup, Picture { strokes: [stroke] })
  dashes = geometry.subdivided(stroke.line(), 0.5)
  for point in List.filled_by(400, i => Point(F64(i % 20) - 9.5, F64(i / 20) - 11.5) * 9.0) {
    if not is_erased_by(drawing, side, [point], 0.02) { continue }
    is_by_dashes = side == drawn_on and dashes.any(dash => dash.distance(point) < 0.5)
    around = geometry.ellipse(point, Point(0.5, 0.5), steps: 200)
    expect is_by_dashes or around.any(near => is_shown(setup, side, near))
  }
}

fn scribbled(moves: [Point]) -> Stroke {
  drawn(Brush { thickness: :fine }, moves, side: :paper, pixel: 0.5) else panic("there's no stroke")
}

test "each end of a long scribble is drawn and printed as it would be by itself, at any speed" {
  set_time_limit(120s)
  pace = each(0.03, 0.4)
  moves = List.filled_by(1500, i => Point(70.0 * (F64(i) * pace).sin(), 45.0 + F64(i) / 20.0))
  camera = Camera(Setup {})
  long = scribbled(moves)
  corners =
    Set.of(trace(camera, long).shapes[0].polygon(:paper).map(at => (at.x.bits(), at.y.bits())))
  for short in [scribbled(moves[..40]), scribbled(moves[1460..])] {
    // The two differ only where the short one starts and stops.
    inner = short.path[4..short.path.size - 4]
    expect any i in 0..long.path.size { long.path[i..].starts_with(inner) }
    edge = trace(camera, short).shapes[0].polygon(:paper)
    expect edge.count(at => corners.has((at.x.bits(), at.y.bits()))) > edge.size * 2 / 3
  }
}

import ./gesture { Thickness }
import ./model { Corners, Percent, around_can, between, clearly_seen_at, lands }
import ./photo { card, points_over, usual_card }
import ./setup { Paper }

test "a picture from both views keeps its shape as it's fitted" {
  camera = Camera(Setup {})
  post = Stroke(:mirror, [Point(10.0, -20.0), Point(10.0, -180.0)], width: 4.0)
  knot = Stroke(:paper, [camera.cast(Point(10.0, -60.0)).paper], :pink)
  strokes =
    fitted(Setup {}, Picture { strokes: [post, knot] })?.strokes() else panic("it didn't fit")
  [foot, top] = strokes[0].line() else panic("the post has changed")
  expect foot.x == top.x and 90.0 < foot.y - top.y < 115.0
  expect strokes[0].width.is_near((foot.y - top.y) / 40.0, 0.01)
  expect strokes[1].line()[0].distance(foot.mix(top, 0.25)) < 0.05 and strokes[1].ink == :pink
}

expect fitted(Setup {}, Picture {}) is none
expect fitted(Setup {}, Picture { strokes: [Stroke(:paper, [geometry.origin])] }) is none

test "a patch that goes round behind the can stays filled on the same side as it's fitted" {
  // The ring may start in sight or out of it, and go either way.
  (start, way) = (each(Point(0.0, 60.0), Point(0.0, -60.0)), each(1.0, -1.0))
  ring = List.filled_by(63, i => start.turned(F64(i) * way / 10.0))
  dots = [Point(0.0, 38.0), Point(36.0, 20.0), Point(0.0, 66.0)].map(at => Stroke(:paper, [at]))
  drawing = fitted(Setup {}, Picture { strokes: dots + [Stroke(:paper, ring, is_filled: true)] })
    else panic("it didn't fit")

  // The patch still covers the two dots that were inside it, and not the third.
  topmost = drawing.strokes()[..3].map(dot => drawing.stroke_at(:mirror, dot.line()[0], 0.01))
  expect topmost == [some(3), some(3), some(2)]
}

test "a patch that only dips behind one side of the can grows no tail as it's fitted" {
  camera = Camera(Setup {})
  corners = [Point(70.0, -35.0), Point(20.0, -35.0), Point(70.0, -20.0)]
  [patch] = in_mirror(camera, Stroke(:paper, corners, is_filled: true)) else panic("it's in pieces")
  expect patch.line().all(point => point.x > 40.0 and point.y < -55.0)
}

test "on any table, a fit loses only what was under or behind the can" (setup: Setup) {
  set_time_limit(120s)
  radius = setup.radius()
  drawing = fitted(setup, Picture {
    strokes: [
      Stroke(:mirror, [Point(70.0, -20.0), Point(70.0, -180.0)], :blue),
      Stroke(:paper, [geometry.origin], :pink),
      Stroke(:paper, [Point(-2.0, -0.3) * radius, Point(2.0, -0.3) * radius], :green),
      Stroke(:paper, [Point(0.0, radius + 20.0)], :orange),
    ],
  }) else panic("it didn't fit")

  expect drawing.strokes().map(stroke => stroke.ink) == [:blue, :green, :green, :orange]
}

test "a line that goes under the can is fitted right up to where it met the foot" {
  setup = Setup { can_width: 30.0 }
  line = Stroke(:paper, [Point(0.0, 40.4), Point(0.0, 10.4)])
  dot_at_foot = Stroke(:paper, [Point(0.0, 15.01)])
  strokes =
    fitted(setup, Picture { strokes: [line, dot_at_foot] })?.strokes() else panic("it didn't fit")
  expect strokes[0].line().any(point => point.distance(strokes[1].line()[0]) < 0.2)
}

// How far a fitted line may stray, where the can is 100 wide.
const leeway = 0.3

// The lines that a stroke is fitted as, taken back to the place and size that it had. Two dots are
// fitted along with it, to show how it was moved.
fn fitted_and_put_back(setup: Setup, stroke: Stroke) -> List<List<Point>> {
  dots = [0.0, -100.0].map(y => Stroke(:mirror, [Point(0.0, y)]))
  strokes =
    fitted(setup, Picture { strokes: dots + [stroke] })?.strokes() else panic("it didn't fit")
  (foot, top) = (strokes[0].line()[0], strokes[1].line()[0])
  scale = foot.distance(top) / 100.0
  strokes[2..].map(piece => piece.line().map(point => (point - foot) / scale))
}

fn is_near(points: [Point], target: Point) -> Bool {
  points.any(point => point.distance(target) < leeway)
}

// The foot curves up at the sides, so there it's beside a point and not below it.
fn is_at_foot(setup: Setup, point: Point) -> Bool {
  steps = [Point(0.0, leeway), Point(leeway.copysign(point.x), 0.0)]
  steps.any(step => model.seen_at(setup, point + step) is none)
}

test "any stroke from the paper is fitted as it looked in the can" (
  setup: Setup,
  corners: Corners,
  is_filled: Bool,
) {
  set_time_limit(120s)
  stroke = Stroke(:paper, around_can(setup, corners), is_filled: is_filled)
  points = geometry.subdivided(stroke.line(), 0.05)
  seen = points.filter_map(it => model.shown_at(setup, it))
  lines = fitted_and_put_back(setup, stroke)
  kept = lines.flat_map(line => geometry.subdivided(line, 0.2))
  expect seen.all(point => is_near(kept, point))

  // No line is added either, apart from a patch's edge along the can's foot.
  reflection = points.filter_map(it => model.reflected_at(setup, it))
  for point in kept {
    if clearly_seen_at(setup, point) is none { continue }
    expect is_near(reflection, point) or (is_filled and is_at_foot(setup, point))
  }

  if not is_filled { return }
  for point in List.filled_by(300, i => Point(F64(i % 15) * 7.0 - 48.9, F64(i / 15) * -7.0 - 1.1)) {
    paper = clearly_seen_at(setup, point) else continue
    if is_near(reflection, point) or is_at_foot(setup, point) { continue }
    expect lines.any(line => geometry.covers(line, point)) == geometry.covers(stroke.line(), paper)
  }
}

fn bounds_of(strokes: [Stroke]) -> Rect {
  Rect.around(strokes.flat_map(stroke => stroke.line())) else panic("there's no picture")
}

fn fitted_bounds(setup: Setup, strokes: [Stroke]) -> Rect {
  bounds_of(fitted(setup, Picture { strokes })?.strokes() else panic("it didn't fit"))
}

// An outline that's centered, with its bottom 20 above the can's foot.
fn box(width: F64, height: F64, pen: Thickness) -> Stroke {
  corners =
    Rect { left: -width / 2.0, top: -20.0 - height, right: width / 2.0, bottom: -20.0 }.corners()
  Stroke(:mirror, corners + [corners[0]], width: pen.width)
}

test "a square that's too large is fitted to at least 80% of the 90 that would land" {
  square = [box(100.0, 100.0, :fine)]
  expect not Drawing(Setup {}, Picture { strokes: square }).flags().is_clear()
  expect 72.0 <= fitted_bounds(Setup {}, square).width() <= 91.0
}

test "a tall picture that a tall, narrow can has room for is hardly shrunk" {
  setup = Setup { can_width: 30.0, can_height: 250.0, eye_distance: 200.0, paper: :a3 }
  tower = [box(10.0, 390.0, :fine)]
  lowered = Picture { strokes: [moved(tower[0], 1.0, Point(0.0, 18.0))] }
  expect Drawing(setup, lowered).flags().is_clear()
  expect fitted_bounds(setup, [box(10.0, 400.0, :fine)]).height() >= 0.8 * 390.0
}

// A scribble has most of the points, and a stray dot far above it has one.
fn scribble_and_dot() -> List<Stroke> {
  zigzag =
    List.filled_by(120, i => Point(if i % 2 == 0 { -15.0 } else { 15.0 }, -5.0 - F64(i) / 9.0))
  [Stroke(:mirror, zigzag), Stroke(:mirror, [Point(0.0, -125.0)]), Stroke(:mirror, zigzag)]
}

test "a stray dot above a scribble doesn't shrink it more than it has to" {
  shrunk = Picture { strokes: scribble_and_dot().map(it => moved(it, 0.88, Point(0.0, 1.0))) }
  expect Drawing(Setup {}, shrunk).flags().is_clear()
  expect fitted_bounds(Setup {}, scribble_and_dot()).height() >= 0.8 * 0.88 * 120.0
}

// Whether a picture of this size lands at any height when it's centered, going by the model.
fn has_room(setup: Setup, strokes: [Stroke], scale: F64, photo: Photo? = none) -> Bool {
  edge = photo?.edge() else []
  bounds = Rect.around(strokes.flat_map(it => it.line()) + edge) else panic("there's no picture")
  foot = Point(bounds.center().x, bounds.bottom)
  var ink = geometry.subdivided(edge.map(point => (point - foot) * scale), 0.5)
  for stroke in strokes {
    // A hair is added, so that this never finds room where a true trace wouldn't.
    reach = Point(1.0, 1.0) * (max(stroke.width * scale, 0.5) / 2.0 + 0.05)
    for point in geometry.subdivided(stroke.line().map(point => (point - foot) * scale), 2.0) {
      ink.extend(geometry.ellipse(point, reach, steps: 12))
    }
  }

  lands_at_some_height(setup, ink)
}

fn lands_at_some_height(setup: Setup, ink: [Point]) -> Bool {
  // A point that didn't land at one height seldom does at the next, so it's tried first.
  var suspect = ink[0]
  for step in 0..600 {
    lift = Point(0.0, 1.0 - 1.011.pow(F64(step)))
    if not lands(setup, suspect + lift) { continue }
    suspect = ink.first_where(point => not lands(setup, point + lift)) else return true
  }

  false
}

// A curved picture might land at one size and not at a smaller, so this tries the larger ones too.
fn is_fitted_too_small(setup: Setup, strokes: [Stroke]) -> Bool {
  (before, after) = (bounds_of(strokes), fitted_bounds(setup, strokes))
  var scale = (after.width() + after.height()) / (before.width() + before.height()) / 0.8
  while scale < 1.0 {
    if has_room(setup, strokes, scale) { return true }
    scale *= 1.1
  }

  false
}

test "on any can, a fit is at least 80% of the largest size that lands" (
  setup: Setup,
  corners: Corners,
  tallness: Percent,
  pen: Thickness,
  is_filled: Bool,
) {
  set_time_limit(120s)
  height = 5.0 * 1.05.pow(F64(tallness))
  points = corners.map(((x, y)) => Point(between(-70.0, 70.0, x), between(0.0, -height, y)))
  stroke = Stroke(:mirror, [Point(0.5, 3.0)] + points, width: pen.width, is_filled: is_filled)
  expect not is_fitted_too_small(setup, [stroke])
}

test "so it is on the most extreme cans, for pictures that are tall, flat, thick or lopsided" {
  set_time_limit(120s)
  setup = Setup {
    can_width: each(30.0, 120.0),
    can_height: each(50.0, 250.0),
    eye_height: each(150.0, 800.0),
    eye_distance: each(200.0, 800.0),
    paper: each(Paper.a4, Paper.a3),
  }

  vee = Stroke(:mirror, [Point(-50.0, -100.0), Point(0.0, 0.0), Point(50.0, -100.0)], width: 6.0)
  for stroke in [box(80.0, 400.0, :fine), box(100.0, 10.0, :bold), box(8.0, 8.0, :bold), vee] {
    expect not is_fitted_too_small(setup, [stroke])
  }

  expect not is_fitted_too_small(setup, scribble_and_dot())
}

test "on the usual can, a new photo starts centered and nearly as wide as would land" {
  for (width, height, least) in [(200, 200, 73.0), (4000, 3000, 78.0), (3000, 4000, 60.0)] {
    photo = placed(Setup {}, Image { id: "", width, height }, Trim {})
    expect photo.x.abs() < 1e-9 and least <= photo.box().width() <= least / 0.79
    expect Drawing(Setup {}, Picture { photo }).flags().is_clear()
  }
}

fn expect_well_placed(setup: Setup, image: Image, trim: Trim) {
  photo = placed(setup, image, trim)
  expect photo.x.abs() < 1e-9 and Drawing(setup, Picture { photo }).flags().is_clear()
  expect points_over(photo, reach: 0.999).all(point => lands(setup, point))
  expect [1.25, 1.4, 1.7, 2.5].all(scale => not has_room(setup, [], scale, photo))
}

test "on any can, a new photo lands, at 80% or more of the largest size that would" (
  setup: Setup,
  tallness: Percent,
  is_oval: Bool,
) {
  set_time_limit(120s)
  height = (20.0 * 1.05.pow(F64(tallness))).to_int_clamped(1)
  expect_well_placed(setup, Image { id: "", width: 200, height }, Trim { is_oval })
}

test "so it does on the most extreme cans, even if it's a sliver" {
  set_time_limit(120s)
  setup = Setup {
    can_width: each(30.0, 120.0),
    can_height: each(50.0, 250.0),
    eye_height: each(150.0, 800.0),
    eye_distance: each(200.0, 800.0),
    paper: each(Paper.a4, Paper.a3),
  }

  for (width, height) in [(1, 1), (1, 9000), (9000, 1)] {
    expect_well_placed(setup, Image { id: "", width, height }, Trim {})
  }
}

test "on any can, a photo and its strokes are fitted as one, to 80% or more of what would land" (
  setup: Setup,
  x: Percent,
  y: Percent,
) {
  set_time_limit(120s)
  tip = Point(between(-90.0, 90.0, x), between(30.0, -250.0, y))
  line = Stroke(:mirror, [usual_card.center(), tip])
  drawing =
    fitted(setup, Picture { strokes: [line], photo: usual_card }) else panic("it didn't fit")
  photo = drawing.photo() else panic("the photo has gone")
  [from, to] = drawing.strokes()[0].line() else panic("the line has changed")
  scale = photo.length / usual_card.length
  expect photo.image == card and from.distance(photo.center()) < 0.01
  expect to.distance(photo.center() + (tip - usual_card.center()) * scale) < 0.01
  expect scale >= 0.8 or not has_room(setup, [line], scale / 0.8, usual_card)
}

// Points, rectangles and chains of points on a plane. As on a canvas, y grows downward.
import math { tau }

pub data Point { x: F64, y: F64 }
pub Point is vector

pub const origin = Point { x: 0.0, y: 0.0 }

pub fn Point.new(x: F64, y: F64) -> Point { Point { x, y } }

pub fn Point.dot(self, other: Point) -> F64 { @x * other.x + @y * other.y }

pub fn Point.cross(self, other: Point) -> F64 { @x * other.y - @y * other.x }

pub fn Point.length(self) -> F64 { @dot(self).sqrt() }

pub fn Point.distance(self, other: Point) -> F64 { (other - self).length() }

// The direction to another point, with a length of 1. The two must differ.
pub fn Point.toward(self, other: Point) -> Point { (other - self) / @distance(other) }

pub fn Point.mix(self, other: Point, share: F64) -> Point { self + (other - self) * share }

// The closest point to this one on the straight line from one end to the other.
pub fn Point.nearest_between(self, from: Point, to: Point) -> Point {
  along = to - from
  if along.dot(along) == 0.0 { return from }
  from.mix(to, ((self - from).dot(along) / along.dot(along)).clamp(0.0, 1.0))
}

pub fn Point.turned(self, angle: F64) -> Point {
  (cos, sin) = (angle.cos(), angle.sin())
  Point(@x * cos - @y * sin, @x * sin + @y * cos)
}

pub data Rect { left: F64, top: F64, right: F64, bottom: F64 }

pub fn Rect.around(points: [Point]) -> Rect? {
  first = try points.first()
  var low = first, high = first
  for point in points {
    low = Point(min(low.x, point.x), min(low.y, point.y))
    high = Point(max(high.x, point.x), max(high.y, point.y))
  }

  Rect { left: low.x, top: low.y, right: high.x, bottom: high.y }
}

pub fn Rect.width(self) -> F64 { @right - @left }

pub fn Rect.height(self) -> F64 { @bottom - @top }

pub fn Rect.center(self) -> Point { Point(@left + @right, @top + @bottom) / 2.0 }

pub fn Rect.has(self, point: Point) -> Bool {
  @left <= point.x <= @right and @top <= point.y <= @bottom
}

pub fn Rect.nearest(self, point: Point) -> Point {
  Point(min(max(point.x, @left), @right), min(max(point.y, @top), @bottom))
}

pub fn Rect.grown(self, gap: F64) -> Rect {
  Rect { left: @left - gap, top: @top - gap, right: @right + gap, bottom: @bottom + gap }
}

pub fn Rect.overlap(self, other: Rect) -> Rect? {
  (left, right) = (max(@left, other.left), min(@right, other.right))
  (top, bottom) = (max(@top, other.top), min(@bottom, other.bottom))
  if left < right and top < bottom { Rect { left, top, right, bottom } } else { none }
}

pub fn Rect.corners(self) -> List<Point> {
  [Point(@left, @top), Point(@right, @top), Point(@right, @bottom), Point(@left, @bottom)]
}

// How far it is to the edge, from a point inside and in a direction of length 1.
pub fn Rect.distance_to_edge(self, from: Point, direction: Point) -> F64 {
  across = if direction.x < 0.0 { from.x - @left } else { @right - from.x }
  down = if direction.y < 0.0 { from.y - @top } else { @bottom - from.y }
  min(across / direction.x.abs(), down / direction.y.abs())
}

// A chain that goes once round, and ends where it began.
pub fn ellipse(center: Point, radii: Point, steps: Size = 60) -> List<Point> {
  List.filled_by(steps + 1, step => {
    angle = tau * F64(step % steps) / F64(steps)
    center + Point(radii.x * angle.cos(), radii.y * angle.sin())
  })
}

// The same chain with no step longer than `longest`, and with no point twice in a row.
pub fn subdivided(chain: [Point], longest: F64) -> List<Point> {
  claim result.is_empty() == chain.is_empty()

  var points: List<Point> = [chain.first() else return []]
  for i in 1..chain.size {
    steps = (chain[i - 1].distance(chain[i]) / longest).ceil().to_int_clamped()
    for step in 1..=steps {
      points.push(chain[i - 1].mix(chain[i], F64(step) / F64(steps)))
    }
  }

  points
}

// Whether a polygon covers a point, by the nonzero rule that a canvas fills with.
pub fn covers(polygon: [Point], point: Point) -> Bool {
  var winding = 0
  for i, from in polygon {
    to = polygon[(i + 1) % polygon.size]
    side = (to - from).cross(point - from)
    if from.y <= point.y < to.y and side > 0.0 { winding += 1 }
    if to.y <= point.y < from.y and side < 0.0 { winding -= 1 }
  }

  winding != 0
}

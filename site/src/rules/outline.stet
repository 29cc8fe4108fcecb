// The edge of the mark that a round brush leaves.
import math { pi }
import ./geometry { Point }

// A round corner is drawn in steps of no more than this angle.
const arc_step = 0.3

// One closed polygon, to be filled by the nonzero rule. It may cross itself.
pub fn outline(chain: [Point], width: F64) -> List<Point> {
  claim chain.is_empty() or result.size >= 3

  points = geometry.subdivided(chain, 2.0)
  radius = width / 2.0
  if points is [dot] { return arc(dot, Point(radius, 0.0), 2.0 * pi) }
  one_side(points, radius) + one_side(points.reversed(), radius)
}

// Goes along one side of the chain, and round its far end.
fn one_side(points: [Point], radius: F64) -> List<Point> {
  var side = List<Point>()
  for i in 1..points.size {
    side.extend(match points.get(i + 1) {
      some(next) => corner(points[i - 1], points[i], next, radius)
      none => arc(points[i], spoke(points[i - 1], points[i], radius), pi)
    })
  }

  side
}

fn corner(previous: Point, point: Point, next: Point, radius: F64) -> List<Point> {
  (inward, outward) = (point - previous, next - point)
  turn = inward.cross(outward).atan2(inward.dot(outward))
  offset = spoke(previous, point, radius)
  is_gentle = turn.abs() < arc_step and turn.abs() * radius < min(inward.length(), outward.length())
  if is_gentle { return [point + offset.turned(turn / 2.0)] }
  if turn > 0.0 { return arc(point, offset, turn) }

  // A line that doubles straight back could be read as turning either way, and its tip is round.
  if turn < 1e-9 - pi { return arc(point, offset, pi) }

  // Inside a tight turn, a short cut would leave a hole. Going by way of the middle doesn't.
  [point + offset, point, point + offset.turned(turn)]
}

// From the middle of a line to its side.
fn spoke(from: Point, to: Point, radius: F64) -> Point {
  along = from.toward(to)
  Point(along.y, -along.x) * radius
}

fn arc(center: Point, start: Point, sweep: F64) -> List<Point> {
  steps = (sweep / arc_step).ceil().to_int_clamped(1, 100)
  List.filled_by(steps + 1, step => center + start.turned(sweep * F64(step) / F64(steps)))
}

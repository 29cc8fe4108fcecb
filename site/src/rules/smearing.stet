// Carries the dots of a picture in the mirror over to where they lie on the table.
//
// The table is covered by a net of small triangles, whose corners are true rays. Each dot there
// looks up its own color, so the smear has no gaps, and a dot that two triangles share has no seam.
import ./camera { Camera }
import ./geometry { Point, Rect }
import ./zones

const steps_per_ray = 48

// Rows of dots that fill a frame. Each has four bytes: red, green, blue and opacity.
pub data Grid { frame: Rect, across: Size, down: Size }

// The middle of the top left dot is at the origin, and that of the next is 1 away.
fn Grid.in_dots(self, point: Point) -> Point {
  Point(
    (point.x - @frame.left) / @frame.width() * F64(@across) - 0.5,
    (point.y - @frame.top) / @frame.height() * F64(@down) - 0.5,
  )
}

// A corner of the net, in the dots of both grids.
data Knot { from: Point, to: Point }

// `shown_at` says where a point of the table is, in the target's frame.
pub fn smeared(
  camera: Camera,
  source: Grid,
  colors: [u8],
  target: Grid,
  shown_at: fn(Point) -> Point,
) -> List<u8> {
  require colors.size == 4 * source.across * source.down

  (setup, sheet) = (camera.setup, camera.setup.sheet())
  var smear = List.filled(4 * target.across * target.down, u8(0))
  var previous = List<Knot>()
  for ray in zones.fan(camera) {
    longest = min(ray.top_reach(setup), sheet.distance_to_edge(ray.at, ray.onward))
    knots = List.filled_by(steps_per_ray + 1, step => {
      reach = longest * F64(step) / F64(steps_per_ray)
      Knot {
        from: source.in_dots(camera.sees(ray.place(setup, reach))),
        to: target.in_dots(shown_at(ray.landing(reach))),
      }
    })

    for i in 1..previous.size {
      fill_triangle(previous[i - 1], previous[i], knots[i], source, colors, target, edit smear)
      fill_triangle(previous[i - 1], knots[i], knots[i - 1], source, colors, target, edit smear)
    }

    previous = knots
  }

  smear
}

fn fill_triangle(
  a: Knot,
  b: Knot,
  c: Knot,
  source: Grid,
  colors: [u8],
  target: Grid,
  edit smear: [u8],
) {
  are_all_beside = dots_between(a.from.x, b.from.x, c.from.x, source.across, slack: 1.0) is none
    or dots_between(a.from.y, b.from.y, c.from.y, source.down, slack: 1.0) is none
  if are_all_beside { return }
  (left, right) = dots_between(a.to.x, b.to.x, c.to.x, target.across) else return
  (top, bottom) = dots_between(a.to.y, b.to.y, c.to.y, target.down) else return
  (to_b, to_c) = (b.to - a.to, c.to - a.to)
  (from_b, from_c) = (b.from - a.from, c.from - a.from)
  area = to_b.cross(to_c)
  for row in top..=bottom {
    y = F64(row) - a.to.y
    for column in left..=right {
      x = F64(column) - a.to.x

      // These say how far the dot is toward b and toward c. One on an edge counts as inside.
      toward_b = (x * to_c.y - y * to_c.x) / area
      toward_c = (y * to_b.x - x * to_b.y) / area
      if toward_b >= -1e-9 and toward_c >= -1e-9 and toward_b + toward_c <= 1.0 + 1e-9 {
        across = a.from.x + from_b.x * toward_b + from_c.x * toward_c
        down = a.from.y + from_b.y * toward_b + from_c.y * toward_c
        blend(source, colors, across, down, edit smear, 4 * (row * target.across + column))
      }
    }
  }
}

// The first and last of a line of dots that lie between the least and greatest of three places.
fn dots_between(a: F64, b: F64, c: F64, count: Size, slack: F64 = 1e-6) -> (Int, Int)? {
  first = max((min(a, min(b, c)) - slack).ceil(), 0.0)
  last = min((max(a, max(b, c)) + slack).floor(), F64(count) - 1.0)
  if first > last { return none }
  (try first.to_int(), try last.to_int())
}

// Mixes the four dots around a place. Each counts by its opacity, so a clear one lends no color.
fn blend(source: Grid, colors: [u8], x: F64, y: F64, edit smear: [u8], at: Int) {
  if not (0.0 <= x < F64(source.across) - 1.0 and 0.0 <= y < F64(source.down) - 1.0) { return }
  above = 4 * (y.to_int_clamped() * source.across + x.to_int_clamped())
  below = above + 4 * source.across
  rightward = x - x.floor()
  downward = y - y.floor()
  top_left = (1.0 - rightward) * (1.0 - downward) * F64(colors[above + 3])
  top_right = rightward * (1.0 - downward) * F64(colors[above + 7])
  bottom_left = (1.0 - rightward) * downward * F64(colors[below + 3])
  bottom_right = rightward * downward * F64(colors[below + 7])
  opacity = top_left + top_right + bottom_left + bottom_right
  if opacity == 0.0 { return }
  for i in 0..3 {
    sum = top_left * F64(colors[above + i])
      + top_right * F64(colors[above + 4 + i])
      + bottom_left * F64(colors[below + i])
      + bottom_right * F64(colors[below + 4 + i])
    smear[at + i] = nearest_byte(sum / opacity)
  }

  smear[at + 3] = nearest_byte(opacity)
}

fn nearest_byte(level: F64) -> u8 { u8((level + 0.5).to_int_clamped(0, 255)) }

// A plain ray tracer in three dimensions, for tests to compare with. It shares no optics with the
// page.
import vectors { Vec3, vec3 }
import ./geometry { Point }
import ./setup { Setup }

fn unit(vector: Vec3<F64>) -> Vec3<F64> { vector.normalize_or_zero() }

// The direction from the eye through a point of the picture.
fn line_of_sight(setup: Setup, picture: Point) -> Vec3<F64> {
  radius = setup.can_width / 2.0
  eye = vec3<F64>(0.0, setup.eye_distance, setup.eye_height)
  forward = unit(vec3(0.0, radius, radius) - eye)
  down = vec3(0.0, -forward.z, forward.y)
  to_foot = vec3(0.0, radius, 0.0) - eye
  one_unit = (radius / setup.eye_distance).asin().tan() * -forward.y / 50.0
  drop = picture.y * one_unit + to_foot.dot(down) / to_foot.dot(forward)
  forward + vec3(picture.x * one_unit, 0.0, 0.0) + down * drop
}

// The point of the table that's seen in the can at a point of the picture.
pub fn seen_at(setup: Setup, picture: Point) -> Point? {
  radius = setup.can_width / 2.0
  eye = vec3<F64>(0.0, setup.eye_distance, setup.eye_height)
  ray = line_of_sight(setup, picture)
  (a, b) = (ray.x * ray.x + ray.y * ray.y, 2.0 * eye.y * ray.y)
  discriminant = b * b - 4.0 * a * (eye.y * eye.y - radius * radius)
  if discriminant < 0.0 { return none }

  hit = eye + ray * ((-b - discriminant.sqrt()) / (2.0 * a))
  if hit.z < 0.0 or hit.z > setup.can_height or ray.z >= 0.0 { return none }
  normal = unit(vec3(hit.x, hit.y, 0.0))
  onward = ray - normal * (2.0 * ray.dot(normal))
  landing = hit - onward * (hit.z / onward.z)
  Point(landing.x, landing.y)
}

// The point of the picture whose line of sight goes through a place.
fn picture_of(setup: Setup, place: Vec3<F64>) -> Point {
  start = line_of_sight(setup, Point(0.0, 0.0))
  right = line_of_sight(setup, Point(1.0, 0.0)) - start
  down = line_of_sight(setup, Point(0.0, 1.0)) - start
  forward = right.cross(down)
  ray = place - vec3(0.0, setup.eye_distance, setup.eye_height)
  offset = ray * (start.dot(forward) / ray.dot(forward)) - start
  Point(offset.dot(right) / right.dot(right), offset.dot(down) / down.dot(down))
}

// Where the can shows a point of the table.
pub fn shown_at(setup: Setup, paper: Point) -> Point? {
  reflected_at(setup, paper, widest_degrees: 75.0, highest: setup.can_height)
}

// The same for a can that's tall enough, right out to its edges. Light takes the shortest way by
// the mirror, so this searches for that, and uses no law of reflection.
pub fn reflected_at(
  setup: Setup,
  paper: Point,
  widest_degrees: F64 = 90.0,
  highest: F64 = 1000.0,
) -> Point? {
  radius = setup.can_width / 2.0
  eye = Point(0.0, setup.eye_distance)
  var hit = Point(0.0, radius), turn = 1.0
  for _ in 0..24 {
    nearby = [hit, hit.turned(turn), hit.turned(-turn)]
    hit = nearby.min_by(at => eye.distance(at) + at.distance(paper)) else hit
    turn /= 2.0
  }

  height = setup.eye_height * hit.distance(paper) / (eye.distance(hit) + hit.distance(paper))
  is_in_sight =
    [eye, paper].all(end => hit.toward(end).dot(hit / radius) > widest_degrees.to_radians().cos())
  if not is_in_sight or height > highest { return none }
  picture_of(setup, vec3(hit.x, hit.y, height))
}

pub fn clearly_seen_at(setup: Setup, point: Point) -> Point? {
  paper = try seen_at(setup, point)
  shown_at(setup, paper).map(_ => paper)
}

pub fn lands(setup: Setup, point: Point) -> Bool {
  clearly_seen_at(setup, point) is some(paper) and setup.ink_area().has(paper)
}

test "the model's two directions agree" (setup: Setup, x: Percent, y: Percent) {
  paper = Point(between(-140.1, 140.0, x), between(-60.1, 140.0, y))
  picture = shown_at(setup, paper) else return
  expect seen_at(setup, picture) is some(seen) and seen.distance(paper) < 1e-3
}

pub type Percent = Int where 0 <= it <= 100

pub fn between(low: F64, high: F64, percent: Percent) -> F64 {
  low + (high - low) * F64(percent) / 100.0
}

// A corner is how many radians round the can it lies, and how far out.
pub type Corners = List<(Percent, Percent)> where 1 <= it.size <= 4

// These keep near the can, so that a line through them often passes under it or behind it.
pub fn around_can(setup: Setup, corners: Corners) -> List<Point> {
  corners.map(((round, out)) => {
    Point(0.0, between(0.6, 3.0, out) * setup.radius()).turned(F64(round))
  })
}

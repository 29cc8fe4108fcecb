// A plain ray tracer in three dimensions, for tests to compare with. It shares no optics with the
// page.
import vectors { Vec3, vec3 }
import ./geometry { Point }
import ./setup { Setup }

fn unit(vector: Vec3<F64>) -> Vec3<F64> { vector.normalize_or_zero() }

// The direction from the eye through a point of the picture.
fn line_of_sight(setup: Setup, picture: Point) -> Vec3<F64> {
  radius = setup.can_width / 2.0
  eye = vec3<F64>(0.0, setup.eye_distance, setup.eye_height)
  forward = unit(vec3(0.0, radius, radius) - eye)
  down = vec3(0.0, -forward.z, forward.y)
  to_foot = vec3(0.0, radius, 0.0) - eye
  one_unit = (radius / setup.eye_distance).asin().tan() * -forward.y / 50.0
  drop = picture.y * one_unit + to_foot.dot(down) / to_foot.dot(forward)
  forward + vec3(picture.x * one_unit, 0.0, 0.0) + down * drop
}

// The point of the table that's seen in the can at a point of the picture.
pub fn seen_at(setup: Setup, picture: Point) -> Point? {
  radius = setup.can_width / 2.0
  eye = vec3<F64>(0.0, setup.eye_distance, setup.eye_height)
  ray = line_of_sight(setup, picture)
  (a, b) = (ray.x * ray.x + ray.y * ray.y, 2.0 * eye.y * ray.y)
  discriminant = b * b - 4.0 * a * (eye.y * eye.y - radius * radius)
  if discriminant < 0.0 { return none }

  hit = eye + ray * ((-b - discriminant.sqrt()) / (2.0 * a))
  if hit.z < 0.0 or hit.z > setup.can_height or ray.z >= 0.0 { return none }
  normal = unit(vec3(hit.x, hit.y, 0.0))
  onward = ray - normal * (2.0 * ray.dot(normal))
  landing = hit - onward * (hit.z / onward.z)
  Point(landing.x, landing.y)
}

pub type Percent = Int where 0 <= it <= 100

pub fn between(low: F64, high: F64, percent: Percent) -> F64 {
  low + (high - low) * F64(percent) / 100.0
}

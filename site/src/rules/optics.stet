// Follows light between the eye, the can and the paper.
//
// An upright mirror doesn't change how steeply a ray falls. So each ray is worked out from above,
// where the can is a circle, and its height then follows from how far it has traveled.
import ./geometry { Point, origin }
import ./setup { Setup }

// Past this angle from head-on, a can squeezes its reflection too thin to make out.
const widest_incidence = 75.0.to_radians()

// A ray that goes this far has left the largest sheet, so it's followed no further.
pub const longest_reach = 400.0

// A ray from the eye, seen from above. It has come `run` millimeters when it meets the can.
pub data Bounce { at: Point, onward: Point, run: F64 }

// A place on or above the table.
pub data Place { over: Point, height: F64 = 0.0 }

pub fn eye(setup: Setup) -> Point { Point(0.0, setup.eye_distance) }

pub fn reflected(direction: Point, normal: Point) -> Point {
  // The part of a ray that runs into the mirror is reversed, and the part along it is kept.
  claim if is_unit(direction) and is_unit(normal) {
    (result.dot(normal) + direction.dot(normal)).abs() <= 1e-9
  }

  claim if is_unit(direction) and is_unit(normal) {
    (result.cross(normal) - direction.cross(normal)).abs() <= 1e-9
  }

  direction - normal * (2.0 * direction.dot(normal))
}

spec fn is_unit(point: Point) -> Bool {
  point.x.abs() <= 1.001 and point.y.abs() <= 1.001 and (point.dot(point) - 1.0).abs() <= 1e-12
}

// The ray that meets the can where its side faces along `normal`.
pub fn bounce(setup: Setup, normal: Point) -> Bounce {
  at = normal * setup.radius()
  Bounce { at, onward: reflected(eye(setup).toward(at), normal), run: eye(setup).distance(at) }
}

// The way that the can's side faces, at an angle from its front toward the viewer's right.
pub fn facing(angle: F64) -> Point { Point(angle.sin(), angle.cos()) }

// How far round the can the eye sees, each way.
pub fn outline_angle(setup: Setup) -> F64 { (setup.radius() / setup.eye_distance).acos() }

// How far round the can a reflection can be made out, each way.
pub fn widest_angle(setup: Setup) -> F64 {
  widest_incidence - (widest_incidence.sin() * setup.radius() / setup.eye_distance).asin()
}

pub fn Bounce.is_grazing(self) -> Bool { @onward.dot(origin.toward(@at)) < widest_incidence.cos() }

pub fn Bounce.landing(self, reach: F64) -> Point { @at + @onward * reach }

// Where on the can the ray has to bounce, to land `reach` further on.
pub fn Bounce.place(self, setup: Setup, reach: F64) -> Place {
  Place { over: @at, height: setup.eye_height * reach / (@run + reach) }
}

// How far the ray goes if it bounces at the very top of the can.
pub fn Bounce.top_reach(self, setup: Setup) -> F64 {
  drop = setup.eye_height - setup.can_height
  if drop <= 0.0 { return longest_reach }
  min(@run * setup.can_height / drop, longest_reach)
}

// Where a point of the paper would show on the can, if the can were tall enough. It's none for a
// point that's under the can or hidden behind it.
pub fn reflection_of(setup: Setup, point: Point) -> Place? {
  if point.length() <= setup.radius() { return none }

  // The ray meets the arc that's in sight of both the eye and the point.
  bearing = point.x.atan2(point.y)
  spread = (setup.radius() / point.length()).acos()
  var low = max(bearing - spread, -outline_angle(setup))
  var high = min(bearing + spread, outline_angle(setup))
  if low > high { return none }

  // Rays fan out in order along that arc, so halving it finds the one that's wanted.
  for _ in 0..30 {
    middle = (low + high) / 2.0
    ray = bounce(setup, facing(middle))
    if ray.onward.cross(point - ray.at) < 0.0 { low = middle } else { high = middle }
  }

  found = bounce(setup, facing(low))
  found.place(setup, found.at.distance(point))
}

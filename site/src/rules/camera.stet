// The picture that the eye sees, as a camera would take it.
//
// Whatever the setup, the can looks about 100 units wide in the picture, and the front of its foot
// is at the origin. So a drawing keeps its shape when a measurement changes.
import ./geometry { Point, origin }
import ./optics { Place }
import ./setup { Setup }

const can_half_width = 50.0

pub type Camera {
  pub readonly setup: Setup,
  // This is the direction of the gaze, with x forward and y down.
  gaze: Point,
  focal_length: F64,
  foot: Point,
}

// What becomes of a point of the picture.
pub type Fate = lands | misses_paper | unseen

// The two ends of a ray: where it's seen in the picture, and where it lands on the table.
pub data Ray { mirror: Point, paper: Point, fate: Fate }

pub fn Camera.new(setup: Setup) -> Camera {
  (radius, distance) = (setup.radius(), setup.eye_distance)

  // The eye looks at the front of the can, one radius up, where a picture's middle tends to be.
  gaze = origin.toward(Point(distance - radius, setup.eye_height - radius))
  spread = radius / (distance * distance - radius * radius).sqrt()
  centered = Camera { setup, gaze, focal_length: can_half_width / (spread * gaze.x), foot: origin }
  Camera { ..centered, foot: centered.sees(Place { over: Point(0.0, radius) }) }
}

// Where a place appears in the picture.
pub fn Camera.sees(self, place: Place) -> Point {
  offset = Point(@setup.eye_distance - place.over.y, @setup.eye_height - place.height)
  Point(place.over.x, @gaze.cross(offset)) * (@focal_length / @gaze.dot(offset)) - @foot
}

// Where in the picture a point of the paper is reflected, on a can that's tall enough.
pub fn Camera.reflection_of(self, paper: Point) -> Point? {
  @sees(try optics.reflection_of(@setup, paper))
}

// Follows the ray through a point of the picture, off the can and down to the table.
//
// A ray that passes the can is bent to land just outside what the can shows. That way a shape that
// crosses the can's edge is still one closed shape on the paper, and is right wherever it's seen.
pub fn Camera.cast(self, mirror: Point) -> Ray {
  claim identical(result.mirror, mirror)
  claim if result.fate == :lands { @setup.ink_area().has(result.paper) }
  claim if result.fate == :misses_paper { not @setup.ink_area().has(result.paper) }

  (heading, slope) = @direction_through(mirror)
  bounce = optics.bounce(@setup, @normal_met_by(heading))
  reach = @setup.eye_height / max(slope, 1e-6) - bounce.run
  paper = bounce.landing(reach.clamp(-1.0, optics.longest_reach))
  height = @setup.eye_height - slope * bounce.run
  if bounce.is_grazing() or not (0.0 <= height <= @setup.can_height) {
    return Ray { mirror, paper, fate: :unseen }
  }

  Ray { mirror, paper, fate: if @setup.ink_area().has(paper) { :lands } else { :misses_paper } }
}

// A ray's heading across the table, and how far it falls for each millimeter of that.
fn Camera.direction_through(self, mirror: Point) -> (Point, F64) {
  aside = (mirror + @foot) / @focal_length
  across = Point(aside.x, -max(@gaze.x - aside.y * @gaze.y, 1e-3))
  (origin.toward(across), (@gaze.y + aside.y * @gaze.x) / across.length())
}

// Which way the can faces where a ray meets it. One that would pass by is made to graze it.
fn Camera.normal_met_by(self, heading: Point) -> Point {
  ratio = @setup.radius() / @setup.eye_distance
  incidence_sine = (heading.x / ratio).clamp(-0.985, 0.985)
  optics.facing(incidence_sine.asin() - (incidence_sine * ratio).asin())
}

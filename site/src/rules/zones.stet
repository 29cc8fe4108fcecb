// The areas that the can shows, as polygons in both views.
import ./camera { Camera, Ray }
import ./geometry { Point }
import ./optics { Bounce }

const fan_size = 240

pub data Zone { mirror: List<Point>, paper: List<Point> }

// All of the table that's reflected, however far the sheet goes.
pub fn seen(camera: Camera) -> Zone { zone(camera, ray => ray.top_reach(camera.setup)) }

// The part of that where ink can be printed.
pub fn usable(camera: Camera) -> Zone {
  area = camera.setup.ink_area()
  zone(camera, ray => min(ray.top_reach(camera.setup), area.distance_to_edge(ray.at, ray.onward)))
}

// Rays from just inside the far edge of what's seen.
pub fn far_edge(camera: Camera) -> List<Ray> {
  claim every ray in result {
    ray.fate != :misses_paper or not camera.setup.ink_area().has(ray.paper)
  }

  setup = camera.setup
  fan(camera).map(ray => camera.cast(camera.sees(ray.place(setup, ray.top_reach(setup) - 0.01))))
}

// Rays from one side of what can be made out to the other.
pub fn fan(camera: Camera) -> List<Bounce> {
  widest = optics.widest_angle(camera.setup)
  List.filled_by(fan_size + 1, i => {
    optics.bounce(camera.setup, optics.facing(widest * (2.0 * F64(i) / F64(fan_size) - 1.0)))
  })
}

// Goes along the foot of the can, and comes back along the rays' far ends.
fn zone(camera: Camera, reach_of: fn(Bounce) -> F64) -> Zone {
  rays = fan(camera)
  edge = rays.map(ray => (ray, 0.0)) + rays.reversed().map(ray => (ray, reach_of(ray)))
  Zone {
    mirror: edge.map(((ray, reach)) => camera.sees(ray.place(camera.setup, reach))),
    paper: edge.map(((ray, reach)) => ray.landing(reach)),
  }
}

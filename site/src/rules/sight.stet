// Follows a line across the paper, into the can's sight and out of it.
import ./geometry { Point }
import ./optics { Place }
import ./setup { Setup }

// Whether the can shows a point of the paper, and if not, why not.
type Sight = seen | under | behind | grazing | barely_too_far | too_far

// A step can only dip inside the far edge of what's seen if its ends are this close to that edge.
const barely = 0.1

// `place` is where the point would show on a can that was tall enough.
pub type Spot { pub readonly paper: Point, pub readonly place: Place?, sight: Sight }

pub fn Spot.new(setup: Setup, paper: Point) -> Spot {
  claim identical(result.place, optics.reflection_of(setup, paper))
  claim if result.is_seen() { result.place is not none }

  place = optics.reflection_of(setup, paper)
  Spot { paper, place, sight: sight_of(setup, paper, place) }
}

pub fn Spot.is_seen(self) -> Bool { @sight == :seen }

fn sight_of(setup: Setup, paper: Point, reflection: Place?) -> Sight {
  place = reflection else return if paper.length() <= setup.radius() { :under } else { :behind }
  ray = optics.bounce(setup, place.over / setup.radius())
  if ray.is_grazing() { return :grazing }
  excess = ray.at.distance(paper) - ray.top_reach(setup)
  if excess <= 0.0 { :seen } else if excess <= barely { :barely_too_far } else { :too_far }
}

// The narrower the can, the more sharply a line bends in it.
fn longest_step(setup: Setup) -> F64 { min(setup.can_width / 30.0, 1.5) }

// A spot at each step along a line, and one on each side of every edge of sight that it crosses.
pub fn spots_along(setup: Setup, line: [Point]) -> List<Spot> {
  claim result.is_empty() == line.is_empty()
  claim every point in geometry.subdivided(line, longest_step(setup)) {
    any spot in result { identical(spot, Spot(setup, point)) }
  }

  steps = geometry.subdivided(line, longest_step(setup)).map(point => Spot(setup, point))
  var spots = List<Spot>()
  for i, step in steps {
    if i > 0 { spots.extend(edges_between(setup, steps[i - 1], step, 10)) }
    spots.push(step)
  }

  spots
}

// Two spots that are unseen for different reasons can have a corner of what's seen between them.
fn edges_between(setup: Setup, from: Spot, to: Spot, halvings: Size) -> List<Spot> {
  is_alike = from.sight == to.sight
  if is_alike and (halvings == 0 or from.sight != :barely_too_far) { return [] }
  if halvings == 0 { return [from, to] }
  middle = Spot(setup, from.paper.mix(to.paper, 0.5))
  edges_between(setup, from, middle, halvings - 1) + edges_between(setup, middle, to, halvings - 1)
}

// What a canvas shows, apart from the strokes.
import ../rules/camera { Camera }
import ../rules/geometry { Point, Rect }
import ../rules/optics { Place }
import ../rules/stroke { Side }
import ../rules/zones { Zone }

// Each canvas's width over its height. The style sheet has these too.
const mirror_aspect = 4.0 / 5.0
const paper_aspect = 5.0 / 4.0

// `frame` is what fills the canvas. It and the zones are in the coordinates of their `side`.
pub data Scene { side: Side, camera: Camera, frame: Rect, seen: List<Point>, usable: List<Point> }

pub fn Scene.new(side: Side, camera: Camera, frame: Rect) -> Scene {
  Scene {
    side,
    camera,
    frame,
    seen: polygon(zones.seen(camera), side),
    usable: polygon(zones.usable(camera), side),
  }
}

fn polygon(zone: Zone, side: Side) -> List<Point> {
  geometry.subdivided(
    if side == :mirror { zone.mirror + [zone.mirror[0]] } else { zone.paper + [zone.paper[0]] },
    4.0,
  )
}

// The sheet from above, with room below it for the viewer's eye.
pub fn Scene.from_above(camera: Camera) -> Scene {
  sheet = camera.setup.sheet()
  room = Rect { ..sheet, bottom: sheet.bottom + sheet.width() * 0.065 }
  Scene(:paper, camera, widened(room.grown(sheet.width() * 0.03), paper_aspect))
}

// The can from the viewer's eye, close enough to draw on.
pub fn Scene.close_up(camera: Camera) -> Scene {
  usable = bounds(zones.usable(camera).mirror)

  // From a high eye, the can looks wider toward its top.
  half_width = max(60.0, usable.right + 3.0)
  room = Rect { left: -half_width, top: usable.top - 28.0, right: half_width, bottom: 16.0 }
  Scene(:mirror, camera, widened(room, mirror_aspect))
}

// The whole can from the viewer's eye, with the sheet in front of it.
pub fn Scene.stepped_back(camera: Camera) -> Scene {
  setup = camera.setup
  sheet = setup.sheet()
  room = bounds([
    camera.sees(Place { over: Point(0.0, -setup.radius()), height: setup.can_height }),
    camera.sees(Place { over: Point(0.0, setup.radius()), height: setup.can_height }),
    camera.sees(Place { over: Point(sheet.left, 0.0) }),
    camera.sees(Place { over: Point(sheet.right, 0.0) }),
    camera.sees(Place { over: Point(0.0, sheet.bottom) }),
  ])
  Scene(:mirror, camera, widened(room.grown(15.0), mirror_aspect))
}

fn bounds(points: [Point]) -> Rect { Rect.around(points) else panic("there's nothing to frame") }

// The smallest rectangle of this shape that holds another.
fn widened(rect: Rect, aspect: F64) -> Rect {
  width = max(rect.width(), rect.height() * aspect)
  half = Point(width, width / aspect) / 2.0
  bounds([rect.center() - half, rect.center() + half])
}

// The point that's this far across the canvas and this far down it, as shares of its size.
pub fn Scene.point_at(self, across: F64, down: F64) -> Point {
  Point(@frame.left + across * @frame.width(), @frame.top + down * @frame.height())
}

pub fn Scene.shows(self, place: Place) -> Point {
  if @side == :mirror { @camera.sees(place) } else { place.over }
}

// Where something that's printed on the sheet appears. Anything far beyond the sheet is drawn in
// toward it, since it might be behind the viewer.
pub fn Scene.on_sheet(self, points: [Point]) -> List<Point> {
  near = @camera.setup.sheet().grown(5.0)
  points.map(point => @on_table(near.nearest(point)))
}

pub fn Scene.on_table(self, point: Point) -> Point { @shows(Place { over: point }) }

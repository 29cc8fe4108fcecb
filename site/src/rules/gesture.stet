// One press, drag and release, and what it does with each tool.
import ./camera { Camera }
import ./draft { Draft }
import ./drawing { Drawing }
import ./geometry { Point }
import ./moving
import ./photo { Photo }
import ./stroke { Ink, Side, Stroke, Width }

pub table Tool | label: Str | hint: Str {
  pen          | "Pen"      | "Draw freehand"
  line         | "Line"     | "Drag from one end to the other"
  circle       | "Circle"   | "Drag from the middle outward"
  patch        | "Patch"    | "Draw around an area to color it in"
  eraser       | "Eraser"   | "Remove a whole stroke from both views"
  move         | "Move"     | "Drag the photo in the can, or resize it by its corners"
}

pub table Thickness | label: Str | width: Width {
  fine              | "Fine"     | 1.2
  medium            | "Medium"   | 2.5
  bold              | "Bold"     | 6.0
}

pub data Brush { tool: Tool = :pen, ink: Ink = :black, thickness: Thickness = :medium }

// A gesture keeps the tool and the side that it began with.
pub type Gesture = drawing(Sketch) | erasing(Sweep) | moving(Grip)

// `pixel` is the size of a screen pixel, in the coordinates of the gesture's side.
pub fn Gesture.new(
  brush: Brush,
  side: Side,
  start: Point,
  drawing: Drawing,
  pixel: F64,
) -> Gesture {
  match brush.tool {
    :pen | :line | :circle | :patch => :drawing(Sketch(brush, side, start, drawing.camera))
    :eraser => :erasing(Sweep(side, start, drawing, pixel))
    :move => :moving(Grip(side, start, drawing, pixel))
  }
}

pub fn Gesture.side(self) -> Side {
  match self {
    :drawing(sketch) => sketch.side
    :erasing(sweep) => sweep.side
    :moving(grip) => grip.side
  }
}

pub fn Gesture.move_to(edit self, point: Point, drawing: Drawing, pixel: F64) {
  match edit self {
    :drawing(sketch) => sketch.move_to(point, drawing.camera, pixel)
    :erasing(sweep) => sweep.move_to(point, drawing, pixel)
    :moving(grip) => grip.move_to(point, drawing, pixel)
  }
}

fn is_tremor(from: Point, to: Point, pixel: F64) -> Bool { from.distance(to) < 1.5 * pixel }

// `photo` is where letting go now would leave the photo, if Move has hold of it.
pub data Grip { side: Side, start: Point, photo: Photo? = none }

fn Grip.new(side: Side, start: Point, drawing: Drawing, pixel: F64) -> Grip {
  var grip = Grip { side, start }
  grip.move_to(start, drawing, pixel)
  grip
}

fn Grip.move_to(edit self, point: Point, drawing: Drawing, pixel: F64) {
  if @side == :mirror and drawing.photo() is some(photo) {
    @photo = moving.dragged(photo, @start, point, pixel)
  }
}

// `erased` has the positions of the strokes that the eraser has passed over.
pub type Sweep { side: Side, latest: Point, pub readonly erased: List<Int> = [] }

fn Sweep.new(side: Side, start: Point, drawing: Drawing, pixel: F64) -> Sweep {
  var sweep = Sweep { side, latest: start }
  sweep.rub_to(start, drawing, pixel)
  sweep
}

fn Sweep.move_to(edit self, point: Point, drawing: Drawing, pixel: F64) {
  if not is_tremor(@latest, point, pixel) { @rub_to(point, drawing, pixel) }
}

// A stroke that's been rubbed still shields those under it, so a shaky click removes just one
// layer.
fn Sweep.rub_to(edit self, end: Point, drawing: Drawing, pixel: F64) {
  slack = 4.0 * pixel
  for point in geometry.subdivided([@latest, end], slack) {
    position = drawing.stroke_at(@side, point, slack) else continue
    if not @erased.has(position) { @erased.push(position) }
  }

  @latest = end
}

// A stroke that's under way. It has at least the point where it began.
pub type Sketch {
  brush: Brush,
  side: Side,
  points: List<Point> = [],
  pub readonly draft: Draft = Draft(),
}

pub fn Sketch.new(brush: Brush, side: Side, start: Point, camera: Camera) -> Sketch {
  var sketch = Sketch { brush, side }
  sketch.extend(start, camera)
  sketch
}

pub fn Sketch.move_to(edit self, point: Point, camera: Camera, pixel: F64) {
  if not is_tremor(@latest(), point, pixel) { @extend(point, camera) }
}

fn Sketch.latest(self) -> Point { @points[@points.size - 1] }

fn Sketch.extend(edit self, point: Point, camera: Camera) {
  @points.push(point)
  @draft.follow(camera, @stroke())
}

// What letting go now would draw.
pub fn Sketch.stroke(self) -> Stroke {
  (first, last) = (@points[0], @latest())
  points: List<Point> = match @brush.tool {
    :line => [first, last]
    :circle => geometry.ellipse(first, Point(1.0, 1.0) * first.distance(last))
    else => smoothed(smoothed(@points))
  }

  Stroke(@side, points, @brush.ink, @brush.thickness.width, is_filled: @brush.tool == :patch)
}

// Cuts the corners that a quick hand leaves between the pointer's reports. The ends stay put.
fn smoothed(points: [Point]) -> List<Point> {
  var smooth: List<Point> = [points[0]]
  for i in 1..points.size {
    (from, to) = (points[i - 1], points[i])
    if from.distance(to) < 2.0 {
      smooth.push(from.mix(to, 0.5))
    } else {
      smooth.extend([from.mix(to, 0.25), from.mix(to, 0.75)])
    }
  }

  smooth + [points[points.size - 1]]
}

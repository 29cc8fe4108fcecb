// One press, drag and release, and what it does with each tool.
import ./draft { Draft }
import ./drawing { Drawing }
import ./geometry { Point }
import ./moving
import ./photo { Photo }
import ./stroke { Ink, Side, Stroke, Width }

pub table Tool | label: Str | hint: Str {
  pen          | "Pen"      | "Draw freehand"
  line         | "Line"     | "Drag from one end to the other"
  circle       | "Circle"   | "Drag from the middle outward"
  patch        | "Patch"    | "Draw around an area to color it in"
  eraser       | "Eraser"   | "Remove a whole stroke from both views"
  move         | "Move"     | "Drag the photo in the can, or resize it by its corners"
}

pub table Thickness | label: Str | width: Width {
  fine              | "Fine"     | 1.2
  medium            | "Medium"   | 2.5
  bold              | "Bold"     | 6.0
}

pub data Brush { tool: Tool = :pen, ink: Ink = :black, thickness: Thickness = :medium }

pub data Gesture {
  brush: Brush,
  side: Side,
  points: List<Point> = [],
  // These are the positions of the strokes that the eraser has passed over.
  erased: List<Int> = [],
  draft: Draft = Draft(),
  // This is where letting go now would leave the photo, if Move has hold of it.
  photo: Photo? = none,
}

// `pixel` is the size of a screen pixel, in the coordinates of the gesture's side.
pub fn Gesture.move_to(edit self, point: Point, drawing: Drawing, pixel: F64) {
  if @brush.tool == :move { return @drag_photo(point, drawing, pixel) }
  previous = @points.last() else point
  if not @points.is_empty() and previous.distance(point) < 1.5 * pixel { return }
  if @brush.tool == :eraser { @rub([previous, point], drawing, 4.0 * pixel) }
  @points.push(point)
  if @stroke() is some(stroke) { @draft.follow(drawing.camera, stroke) }
}

fn Gesture.drag_photo(edit self, point: Point, drawing: Drawing, pixel: F64) {
  if @points.is_empty() { @points.push(point) }
  if @side == :mirror and drawing.photo() is some(photo) {
    @photo = moving.dragged(photo, @points[0], point, pixel)
  }
}

// A stroke that's been rubbed still shields those under it, so a shaky click removes just one
// layer.
fn Gesture.rub(edit self, path: [Point], drawing: Drawing, slack: F64) {
  for point in geometry.subdivided(path, slack) {
    position = drawing.stroke_at(@side, point, slack) else continue
    if not @erased.has(position) { @erased.push(position) }
  }
}

// What letting go now would draw.
pub fn Gesture.stroke(self) -> Stroke? {
  (first, last) = (try @points.first(), try @points.last())
  points: List<Point> = match @brush.tool {
    :pen | :patch => smoothed(smoothed(@points))
    :line => [first, last]
    :circle => geometry.ellipse(first, Point(1.0, 1.0) * first.distance(last))
    :eraser | :move => return none
  }

  Stroke(@side, points, @brush.ink, @brush.thickness.width, is_filled: @brush.tool == :patch)
}

// Cuts the corners that a quick hand leaves between the pointer's reports. The ends stay put.
fn smoothed(points: [Point]) -> List<Point> {
  var smooth: List<Point> = [points[0]]
  for i in 1..points.size {
    (from, to) = (points[i - 1], points[i])
    if from.distance(to) < 2.0 {
      smooth.push(from.mix(to, 0.5))
    } else {
      smooth.extend([from.mix(to, 0.25), from.mix(to, 0.75)])
    }
  }

  smooth + [points[points.size - 1]]
}

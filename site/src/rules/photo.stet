// A photo's trim and its place in the mirror. Its pixels are kept apart, under its image's id.
import json { Json }
import ./geometry { Point, Rect }
import ./stroke { Coordinate, farthest }
import ./trim { Trim, whole }

pub type Pixels = Int where it >= 1

// A file that's been opened, with its size as it stands upright.
pub data Image { id: Text, width: Pixels, height: Pixels }

pub Image is Json

const shortest = 0.01
pub type Length = F64 where shortest <= it <= farthest

// Only the longer side has a `length`. The other follows from the trim, so nothing can stretch it.
pub data Photo { image: Image, trim: Trim, x: Coordinate, y: Coordinate, length: Length }

pub Photo is Json

pub fn Photo.new(image: Image, trim: Trim, center: Point, length: F64) -> Photo {
  Photo {
    image,
    trim,
    x: center.x.clamp(-farthest, farthest),
    y: center.y.clamp(-farthest, farthest),
    length: length.clamp(shortest, farthest),
  }
}

pub fn Photo.center(self) -> Point { Point(@x, @y) }

// It's scaled about the origin, and then shifted.
pub fn Photo.moved(self, scale: F64, shift: Point) -> Photo {
  Photo(@image, @trim, @center() * scale + shift, @length * scale)
}

// How many pixels across and down an image is, once it's been turned.
pub fn Image.turned_size(self, trim: Trim) -> Point {
  (width, height) = (F64(@width), F64(@height))
  if trim.turns % 2 == 0 { Point(width, height) } else { Point(height, width) }
}

// The rectangle that the trimmed photo fills, or whose oval it fills.
pub fn Photo.box(self) -> Rect {
  (size, crop) = (@image.turned_size(@trim), @trim.crop)
  sides = Point(size.x * F64(crop.right - crop.left), size.y * F64(crop.bottom - crop.top))
  half = sides / max(sides.x, sides.y) * (@length / 2.0)
  Rect { left: @x - half.x, top: @y - half.y, right: @x + half.x, bottom: @y + half.y }
}

// The rectangle that it would fill if nothing were cut off.
pub fn Photo.uncut_box(self) -> Rect {
  (box, crop) = (@box(), @trim.crop)
  across = box.width() / F64(crop.right - crop.left)
  down = box.height() / F64(crop.bottom - crop.top)
  Rect {
    left: box.left - across * F64(crop.left),
    top: box.top - down * F64(crop.top),
    right: box.right + across * F64(whole - crop.right),
    bottom: box.bottom + down * F64(whole - crop.bottom),
  }
}

// The edge of all that's shown, printed and flagged. It ends where it began.
pub fn Photo.edge(self) -> List<Point> {
  claim result.size >= 5

  box = @box()
  if @trim.is_oval {
    geometry.ellipse(@center(), Point(box.width(), box.height()) / 2.0, steps: 240)
  } else {
    box.corners() + [Point(box.left, box.top)]
  }
}

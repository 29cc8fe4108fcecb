// A line or a patch, as a person drew it in one of the views. Its partner is traced from this.
import json { Json }
import ./geometry { Point }

// The two views. Points in the mirror are in the camera's units, and on paper in millimeters.
pub type Side = mirror | paper

pub table Ink | label: Str | color: Literal {
  black       | "Black"    | "#1f2430"
  pink        | "Pink"     | "#d6336c"
  orange      | "Orange"   | "#f7941e"
  yellow      | "Yellow"   | "#ffd43b"
  green       | "Green"    | "#2f9e44"
  sky         | "Sky blue" | "#4dc3f0"
  blue        | "Blue"     | "#1c5fd4"
  purple      | "Purple"   | "#7c3fc9"
  white       | "White"    | "#ffffff"
}

// How thick a line looks in the mirror, whichever side it's drawn on.
pub type Width = F64 where 0.5 <= it <= 20.0

// This is well beyond the edge of either view.
pub const farthest = 3000.0
pub type Coordinate = F64 where -farthest <= it <= farthest

pub data Stroke {
  side: Side,
  path: List<(Coordinate, Coordinate)>,
  ink: Ink,
  width: Width,
  is_filled: Bool = false,
}

pub Stroke is Json

pub fn Stroke.new(
  side: Side,
  points: [Point],
  ink: Ink = :black,
  width: Width = 2.0,
  is_filled: Bool = false,
) -> Stroke {
  Stroke {
    side,
    path: points.map(point => (rounded(point.x), rounded(point.y))),
    ink,
    width,
    is_filled,
  }
}

// Two decimals are finer than any printer, and keep a saved picture small.
fn rounded(number: F64) -> Coordinate { number.round_to(2).clamp(-farthest, farthest) }

// The middle of the line. A filled shape's comes back to where it began.
pub fn Stroke.line(self) -> List<Point> {
  claim result.is_empty() == @path.is_empty()

  var points = @path.map(((x, y)) => Point(x, y))
  if @is_filled and points.first() is some(first) and points.last() != first { points.push(first) }
  points
}

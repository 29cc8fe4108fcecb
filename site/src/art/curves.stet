// A small notation for the page's own artwork, after SVG's paths. Each word is a letter and then
// its numbers:
//
//     Mx,y  begins a line          Qx,y,x,y      curves on, by one control point
//     Lx,y  goes straight on       Cx,y,x,y,x,y  curves on, by two
//     Ox,y,rx,ry  is a whole ellipse
import ../rules/geometry { Point }

const curve_steps = 14

pub fn lines(notation: Str) -> List<List<Point>> {
  var found = List<List<Point>>()
  for word in notation.split(' ') {
    points = points_in(word[1..])
    match word[0] {
      'M' => found.push(points)
      'O' => found.push(geometry.ellipse(points[0], points[1]))
      'L' => found[found.size - 1].extend(points)
      'Q' | 'C' => add_curve(edit found[found.size - 1], points)
      else => panic("the artwork has an unknown command")
    }
  }

  found
}

fn points_in(text: Str) -> List<Point> {
  numbers =
    text.split(',').list().map(part => part.to_float() else panic("the artwork has a bad number"))
  List.filled_by(numbers.size / 2, i => Point(numbers[2 * i], numbers[2 * i + 1]))
}

fn add_curve(edit line: List<Point>, controls: [Point]) {
  hull = [line[line.size - 1]] + controls
  for step in 1..=curve_steps { line.push(bezier(hull, F64(step) / F64(curve_steps))) }
}

fn bezier(hull: [Point], share: F64) -> Point {
  if hull is [point] { return point }
  bezier(List.filled_by(hull.size - 1, i => hull[i].mix(hull[i + 1], share)), share)
}

expect lines("M0,1 L2,3 M4,5") == [[Point(0.0, 1.0), Point(2.0, 3.0)], [Point(4.0, 5.0)]]
expect lines("M0,0 Q2,4,4,0")[0][curve_steps / 2] == Point(2.0, 2.0)

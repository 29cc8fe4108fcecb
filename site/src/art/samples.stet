// Pictures to start from, as they look in the mirror.
import ../rules/stroke { Ink, Stroke, Width }
import ./curves

pub table Sample | label: Str {
  cat            | "Cat"
  rocket         | "Rocket"
  cake           | "Cake"
  whale          | "Whale"
}

pub fn Sample.strokes(self) -> List<Stroke> {
  layers = match self {
    :cat => cat()
    :rocket => rocket()
    :cake => cake()
    :whale => whale()
  }

  layers.flat_map(layer => layer)
}

fn line(ink: Ink, notation: Str, width: Width = 2.0) -> List<Stroke> {
  curves.lines(notation).map(points => Stroke(:mirror, points, ink, width))
}

fn patch(ink: Ink, notation: Str) -> List<Stroke> {
  curves.lines(notation).map(points => Stroke(:mirror, points, ink, 0.5, is_filled: true))
}

fn outlined(ink: Ink, notation: Str) -> List<Stroke> {
  patch(ink, notation) + line(:black, notation)
}

fn cat() -> List<List<Stroke>> {
  ears = "M-27,-60 Q-33,-73,-29,-85 Q-18,-82,-11,-73 Q0,-76,11,-73 Q18,-82,29,-85 Q33,-73,27,-60"
  [
    outlined(:orange, "{ears} C38,-39,24,-22,0,-22 C-24,-22,-38,-39,-27,-60"),
    patch(
      :pink,
      "M-24,-67 Q-26,-73,-25,-79 Q-20,-77,-17,-72 M24,-67 Q26,-73,25,-79 Q20,-77,17,-72",
    ),
    line(:black, "M0,-74 L0,-66 M-6,-73.5 L-5,-68 M6,-73.5 L5,-68"),
    patch(:white, "O0,-36,13,9"),
    outlined(:white, "O-12,-54,6.5,7 O12,-54,6.5,7"),
    patch(:black, "O-11,-53.5,3,4.5 O11,-53.5,3,4.5"),
    line(:black, "M0,-40 C0,-32,-7,-32,-8,-36 M0,-40 C0,-32,7,-32,8,-36", 1.5),
    patch(:pink, "M-4,-44 Q0,-46,4,-44 Q3,-40,0,-39 Q-3,-40,-4,-44"),
    line(:black, "M-18,-41 L-38,-44 M-18,-37 L-37,-33 M18,-41 L38,-44 M18,-37 L37,-33", 1.2),
    outlined(:sky, "M0,-17 L-15,-23 Q-18,-16,-15,-10 L0,-17 M0,-17 L15,-23 Q18,-16,15,-10 L0,-17"),
    outlined(:blue, "O0,-17,3.5,3.5"),
  ]
}

fn rocket() -> List<List<Stroke>> {
  [
    patch(:orange, "M-8,-29 Q-11,-16,0,-6 Q11,-16,8,-29"),
    patch(:yellow, "M-4,-29 Q-6,-21,0,-14 Q6,-21,4,-29"),
    outlined(
      :pink,
      "M-13,-49 Q-27,-40,-24,-23 Q-19,-31,-10,-32 M13,-49 Q27,-40,24,-23 Q19,-31,10,-32",
    ),
    outlined(:white, "M0,-87 C-17,-72,-17,-48,-10,-29 L10,-29 C17,-48,17,-72,0,-87"),
    outlined(:pink, "M0,-87 Q-7.5,-80,-10.5,-72 Q0,-68,10.5,-72 Q7.5,-80,0,-87"),
    outlined(:sky, "O0,-57,6.5,6.5"),
    line(:black, "M0,-43 L0,-29"),
    patch(:purple, "O-28,-72,6,6"),
    line(:orange, "M-38,-68 Q-27,-69,-19,-76", 1.5),
    line(:blue, "M28,-80 L28,-70 M23,-75 L33,-75 M33,-57 L33,-51 M30,-54 L36,-54", 1.5),
    line(:blue, "M-31,-52 M19,-84 M-34,-38 M33,-38", 2.5),
  ]
}

fn cake() -> List<List<Stroke>> {
  drips = "Q22,-33,15,-42 Q7,-31,0,-41 Q-7,-31,-15,-42 Q-22,-33,-29,-44"
  [
    outlined(:sky, "O0,-25,37,10"),
    outlined(:pink, "M-29,-50 L-29,-27 Q0,-15,29,-27 L29,-50"),
    outlined(:white, "M-29,-44 L-29,-52 C-25,-61,25,-61,29,-52 L29,-44 {drips}"),
    line(:yellow, "M-21,-31 M-11,-28 M0,-27 M11,-28 M21,-31", 3.5),
    line(:blue, "M-15,-52 L-15,-67 M15,-52 L15,-67", 4.0),
    line(:green, "M0,-50 L0,-70", 4.0),
    patch(:orange, "M-15,-82 C-24,-68,-6,-68,-15,-82 M15,-82 C6,-68,24,-68,15,-82"),
    patch(:orange, "M0,-85 C-9,-71,9,-71,0,-85"),
  ]
}

fn whale() -> List<List<Stroke>> {
  tail = "Q22,-42,23,-53 Q14,-56,15,-66 Q23,-66,26,-60 Q30,-66,38,-65 Q38,-56,30,-53"
  [
    line(:sky, "M-13,-62 C-13,-84,-26,-83,-27,-74 M-13,-62 C-13,-84,0,-83,1,-74", 3.0),
    line(:sky, "M-13,-85 M-30,-68 M4,-68", 3.0),
    outlined(:blue, "M-36,-40 C-36,-66,0,-67,10,-48 Q13,-42,17,-42 {tail} C30,-14,-36,-16,-36,-40"),
    patch(:white, "O-17,-46,4.5,4.5"),
    patch(:black, "O-18,-46,2,2"),
    line(:white, "M-32,-37 Q-22,-31,-13,-36"),
    outlined(:sky, "M-4,-35 Q-1,-25,9,-27 Q8,-34,3,-37"),
    line(:sky, "M-28,-17 Q-21,-9,-14,-16 Q-7,-8,0,-15 Q7,-8,14,-16 Q21,-9,28,-17", 3.0),
  ]
}

// How a stroke looks while it's under way. Only a finished stroke is kept or printed.
//
// Tracing all of a long scribble at each move would fall behind the hand. So its line is cut into
// short pieces, and a piece is only traced again if it has changed.
import ./camera { Camera, Ray }
import ./stroke { Stroke }
import ./tracing { Pair, Shape, edge_of, trace }

const steps_per_piece = 32

// `edge` is the piece's share of the edge of a patch's inside.
data Piece { pair: Frozen<Pair>, edge: Frozen<List<Ray>> }

pub type Draft { pieces: List<Piece> = [] }

pub fn Draft.new() -> Draft { Draft {} }

// A draft follows one stroke as it grows, with one brush and for one camera.
pub fn Draft.follow(edit self, camera: Camera, stroke: Stroke) {
  lines = short_lines(stroke)
  for i, line in lines {
    if @pieces.get(i) is some(piece) and piece.pair.stroke == line { continue }
    @pieces.truncate(i)
    edge = if stroke.is_filled { edge_of(camera, line) } else { [] }
    @pieces.push(Piece { pair: Frozen.of(trace(camera, line)), edge: Frozen.of(edge) })
  }

  @pieces.truncate(lines.size)
}

// Each piece begins where the one before it ends.
fn short_lines(stroke: Stroke) -> List<Stroke> {
  path = stroke.path + if stroke.is_filled { stroke.path[..min(stroke.path.size, 1)] } else { [] }
  List.filled_by(path.size.ceil_div(steps_per_piece), i => {
    Stroke {
      side: stroke.side,
      path: path[i * steps_per_piece..min((i + 1) * steps_per_piece + 1, path.size)],
      ink: stroke.ink,
      width: stroke.width,
    }
  })
}

fn Draft.settled_count(self) -> Size { max(@pieces.size - 2, 0) }

// Smoothing moves only the last few points of a line, so further moves just add to these pieces.
pub fn Draft.settled(self) -> List<Frozen<Pair>> {
  @pieces[..@settled_count()].map(piece => piece.pair)
}

// The pieces after those, which the next move may change.
pub fn Draft.tip(self) -> List<Frozen<Pair>> {
  @pieces[@settled_count()..].map(piece => piece.pair)
}

// This has no corners unless the stroke is a patch.
pub fn Draft.inside(self) -> Shape {
  Shape { corners: @pieces.flat_map(piece => piece.edge.value) }
}

pub fn Draft.is_flagged(self) -> Bool { @pieces.any(piece => piece.pair.is_flagged()) }

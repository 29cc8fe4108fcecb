// A drawing with its history. Undo is about strokes, and never takes back a measurement.
import extra/undo { History }
import ./drawing { Drawing, spared }
import ./setup { Setup }
import ./stroke { Stroke }
import ./tracing { trace }

part sketchbook_laws

const max_steps = 200

pub type Sketchbook { pub readonly drawing: Drawing, history: History<Drawing> }
  claim @history.max_steps == max_steps

pub fn Sketchbook.new(setup: Setup, strokes: [Stroke]) -> Sketchbook {
  Sketchbook {
    drawing: Drawing(setup, strokes),
    history: History<Drawing>.new(max_steps: max_steps),
  }
}

pub fn Sketchbook.setup(self) -> Setup { @drawing.camera.setup }

pub fn Sketchbook.can_undo(self) -> Bool { @history.can_undo() }

pub fn Sketchbook.can_redo(self) -> Bool { @history.can_redo() }

// Returns false, and makes no step, if the can shows none of the stroke.
pub fn Sketchbook.add(edit self, stroke: Stroke) -> Bool {
  spec pair = trace(old @drawing.camera, stroke)
  claim result == not pair.is_wholly_unseen
  claim if result {
    identical(@drawing.pairs, old @drawing.pairs + [Frozen.of(pair)])
  }

  claim if not result { identical(self, old self) }
  claim @setup() == old @setup()

  before = copy @drawing
  if not @drawing.add(stroke) { return false }
  @history.record(before)
  true
}

pub fn Sketchbook.erase(edit self, positions: [Int]) {
  claim @drawing.strokes() == spared(old @drawing.pairs, positions).map(pair => pair.stroke)
  claim @setup() == old @setup()

  @step_to(@drawing.without(positions))
}

// This is how a picture is cleared, fitted or started over.
pub fn Sketchbook.replace_strokes(edit self, strokes: [Stroke]) {
  claim @drawing.strokes() == strokes
  claim @setup() == old @setup()

  @step_to(Drawing(@setup(), strokes))
}

fn Sketchbook.step_to(edit self, take next: Drawing) {
  if next.strokes() != @drawing.strokes() { @history.record(replace(edit @drawing, next)) }
}

// Each stroke stays put in the view where it was drawn, and its partner is traced again.
pub fn Sketchbook.measure(edit self, setup: Setup) {
  claim @setup() == setup
  claim @drawing.pairs.size == old @drawing.pairs.size
  claim every i, pair in old @drawing.pairs { identical(@drawing.pairs[i].stroke, pair.stroke) }

  if setup != @setup() { @drawing = Drawing(setup, @drawing.strokes()) }
}

// Takes up what another tab saved.
pub fn Sketchbook.take_up(edit self, setup: Setup, strokes: [Stroke]) {
  claim @setup() == setup and @drawing.strokes() == strokes

  // Undo can't erase that tab's strokes, and loses no step unless it would.
  claim if strokes == old @drawing.strokes() {
    identical(@history, old @history)
  } else {
    not @can_undo() and not @can_redo()
  }

  if strokes == @drawing.strokes() { @measure(setup) } else { self = Sketchbook(setup, strokes) }
}

pub fn Sketchbook.undo(edit self) {
  claim @setup() == old @setup()

  setup = @setup()
  @history.undo(edit @drawing)
  @measure(setup)
}

pub fn Sketchbook.redo(edit self) {
  claim @setup() == old @setup()

  setup = @setup()
  @history.redo(edit @drawing)
  @measure(setup)
}

// A drawing with its history. Undo is about strokes, and never takes back a measurement.
import extra/undo { History }
import ./drawing { Drawing }
import ./setup { Setup }
import ./stroke { Stroke }

const max_steps = 200

pub type Sketchbook { pub readonly drawing: Drawing, history: History<Drawing> }
  claim @history.max_steps == max_steps

pub fn Sketchbook.new(setup: Setup, strokes: [Stroke]) -> Sketchbook {
  Sketchbook {
    drawing: Drawing(setup, strokes),
    history: History<Drawing>.new(max_steps: max_steps),
  }
}

pub fn Sketchbook.setup(self) -> Setup { @drawing.camera.setup }

pub fn Sketchbook.can_undo(self) -> Bool { @history.can_undo() }

pub fn Sketchbook.can_redo(self) -> Bool { @history.can_redo() }

// Returns false, and makes no step, if the can shows none of the stroke.
pub fn Sketchbook.add(edit self, stroke: Stroke) -> Bool {
  before = copy @drawing
  if not @drawing.add(stroke) { return false }
  @history.record(before)
  true
}

pub fn Sketchbook.erase(edit self, positions: [Int]) { @step_to(@drawing.without(positions)) }

pub fn Sketchbook.replace_strokes(edit self, strokes: [Stroke]) {
  @step_to(Drawing(@setup(), strokes))
}

fn Sketchbook.step_to(edit self, take next: Drawing) {
  if next.strokes() != @drawing.strokes() { @history.record(replace(edit @drawing, next)) }
}

// Each stroke stays put in the view where it was drawn, and its partner is traced again.
pub fn Sketchbook.measure(edit self, setup: Setup) {
  claim @setup() == setup
  claim @drawing.pairs.size == old @drawing.pairs.size
  claim every i, pair in old @drawing.pairs { identical(@drawing.pairs[i].stroke, pair.stroke) }

  if setup != @setup() { @drawing = Drawing(setup, @drawing.strokes()) }
}

pub fn Sketchbook.undo(edit self) {
  claim @setup() == old @setup()

  setup = @setup()
  @history.undo(edit @drawing)
  @measure(setup)
}

pub fn Sketchbook.redo(edit self) {
  claim @setup() == old @setup()

  setup = @setup()
  @history.redo(edit @drawing)
  @measure(setup)
}

pub proof fn undo_removes_a_stroke_and_its_partner(book: Sketchbook, stroke: Stroke) {
  claim identical(added_and_undone(book, stroke), book.drawing)
}

fn added_and_undone(take book: Sketchbook, stroke: Stroke) -> Drawing {
  if book.add(stroke) { book.undo() }
  book.drawing
}

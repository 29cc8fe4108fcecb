// A drawing with its history, and the picture that's set aside. Undo is about the drawing's
// strokes, and never takes back a measurement or changes what's set aside.
import extra/undo { History }
import ./drawing { Drawing, spared }
import ./setup { Setup }
import ./stroke { Stroke }
import ./tracing { trace }

part sketchbook_laws

const max_steps = 200

// `aside` is the last of someone's own pictures to have been replaced, and is empty if none has.
pub type Sketchbook {
  pub readonly drawing: Drawing,
  pub readonly aside: List<Stroke>,
  history: History<Drawing>,
}
  claim @history.max_steps == max_steps

pub fn Sketchbook.new(
  setup: Setup,
  strokes: [Stroke],
  is_ready_made: Bool,
  aside: [Stroke],
) -> Sketchbook {
  Sketchbook {
    drawing: Drawing(setup, strokes, is_ready_made),
    aside,
    history: History<Drawing>.new(max_steps: max_steps),
  }
}

pub fn Sketchbook.setup(self) -> Setup { @drawing.camera.setup }

pub fn Sketchbook.can_undo(self) -> Bool { @history.can_undo() }

pub fn Sketchbook.can_redo(self) -> Bool { @history.can_redo() }

// Returns false, and makes no step, if the can shows none of the stroke.
pub fn Sketchbook.add(edit self, stroke: Stroke) -> Bool {
  spec pair = trace(old @drawing.camera, stroke)
  claim result == not pair.is_wholly_unseen
  claim if result {
    identical(@drawing.pairs, old @drawing.pairs + [Frozen.of(pair)])
  }

  claim if result { @drawing.is_own() } else { identical(self, old self) }
  claim @setup() == old @setup() and identical(@aside, old @aside)

  before = copy @drawing
  if not @drawing.add(stroke) { return false }
  @history.record(before)
  true
}

pub fn Sketchbook.erase(edit self, positions: [Int]) {
  claim @drawing.strokes() == spared(old @drawing.pairs, positions).map(pair => pair.stroke)
  claim @setup() == old @setup() and identical(@aside, old @aside)
  claim @drawing.is_ready_made
    == (old @drawing.is_ready_made and @drawing.pairs.size == old @drawing.pairs.size)

  @step_to(@drawing.without(positions))
}

// This is how a picture is fitted. It's still the same picture, so nothing is set aside.
pub fn Sketchbook.refit(edit self, strokes: [Stroke]) {
  claim @drawing.strokes() == strokes and @drawing.is_ready_made == old @drawing.is_ready_made
  claim @setup() == old @setup() and identical(@aside, old @aside)

  @step_to(Drawing(@setup(), strokes, @drawing.is_ready_made))
}

// This is how a picture is cleared, or gives way to a sample or a message.
pub fn Sketchbook.start_over(edit self, strokes: [Stroke]) {
  claim @drawing.strokes() == strokes and not @drawing.is_own()
  claim identical(@aside, if old @drawing.is_own() { old @drawing.strokes() } else { old @aside })
  claim @setup() == old @setup()

  @give_way_to(Drawing(@setup(), strokes, is_ready_made: true))
}

pub fn Sketchbook.bring_back(edit self) {
  claim if old @aside.is_empty() {
    identical(self, old self)
  } else {
    @drawing.strokes() == old @aside
      and @drawing.is_own()
      and identical(@aside, if old @drawing.is_own() { old @drawing.strokes() } else { old @aside })
  }

  claim @setup() == old @setup()

  if not @aside.is_empty() { @give_way_to(Drawing(@setup(), @aside)) }
}

fn Sketchbook.give_way_to(edit self, take next: Drawing) {
  if @drawing.is_own() { @aside = @drawing.strokes() }
  @step_to(next)
}

// A step that left the same strokes would make Undo seem to do nothing.
fn Sketchbook.step_to(edit self, take next: Drawing) {
  if next.strokes() == @drawing.strokes() {
    @drawing.is_ready_made = next.is_ready_made
  } else {
    @history.record(replace(edit @drawing, next))
  }
}

// Each stroke stays put in the view where it was drawn, and its partner is traced again.
pub fn Sketchbook.measure(edit self, setup: Setup) {
  claim @setup() == setup and identical(@aside, old @aside)
  claim @drawing.is_ready_made == old @drawing.is_ready_made
  claim @drawing.pairs.size == old @drawing.pairs.size
  claim every i, pair in old @drawing.pairs { identical(@drawing.pairs[i].stroke, pair.stroke) }

  if setup != @setup() {
    @drawing = Drawing(setup, @drawing.strokes(), @drawing.is_ready_made)
  }
}

// Takes up what another tab saved.
pub fn Sketchbook.take_up(
  edit self,
  setup: Setup,
  strokes: [Stroke],
  is_ready_made: Bool,
  aside: [Stroke],
) {
  claim @setup() == setup and @drawing.strokes() == strokes
  claim @drawing.is_ready_made == is_ready_made and @aside == aside

  // Undo can't erase that tab's strokes, and loses no step unless it would.
  claim if strokes == old @drawing.strokes() {
    identical(@history, old @history)
  } else {
    not @can_undo() and not @can_redo()
  }

  if strokes == @drawing.strokes() {
    @measure(setup)
    @drawing.is_ready_made = is_ready_made
    @aside = aside
  } else {
    self = Sketchbook(setup, strokes, is_ready_made, aside)
  }
}

pub fn Sketchbook.undo(edit self) {
  claim @setup() == old @setup() and identical(@aside, old @aside)

  setup = @setup()
  @history.undo(edit @drawing)
  @measure(setup)
}

pub fn Sketchbook.redo(edit self) {
  claim @setup() == old @setup() and identical(@aside, old @aside)

  setup = @setup()
  @history.redo(edit @drawing)
  @measure(setup)
}

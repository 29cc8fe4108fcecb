// A drawing with its history, and the picture that's set aside. Undo is about the drawing's
// picture, and never takes back a measurement or changes what's set aside.
import extra/undo { History }
import ./drawing { Drawing, Picture, spared }
import ./photo { Photo }
import ./setup { Setup }
import ./stroke { Stroke }
import ./tracing { trace }

part sketchbook_laws

const max_steps = 200

// `aside` is the last of someone's own pictures to have been replaced, and is blank if none has.
pub type Sketchbook {
  pub readonly drawing: Drawing,
  pub readonly aside: Picture,
  history: History<Drawing>,
}
  claim @history.max_steps == max_steps

pub fn Sketchbook.new(
  setup: Setup,
  picture: Picture,
  is_ready_made: Bool,
  aside: Picture,
) -> Sketchbook {
  Sketchbook {
    drawing: Drawing(setup, picture.strokes, is_ready_made, picture.photo),
    aside,
    history: History<Drawing>.new(max_steps: max_steps),
  }
}

pub fn Sketchbook.setup(self) -> Setup { @drawing.camera.setup }

// The ids of the photos that are in use, in the drawing or in what's set aside.
pub fn Sketchbook.images(self) -> List<Text> {
  [@drawing.photo(), @aside.photo].filter_map(photo => photo?.image.id)
}

// Those, and any that Undo or Redo could bring back.
pub fn Sketchbook.images_within_reach(self) -> Set<Text> {
  var ids = Set.of(@images()), history = copy @history, drawing = copy @drawing
  while history.can_redo() { history.redo(edit drawing) }
  loop {
    if drawing.photo() is some(photo) { ids.add(photo.image.id) }
    if not history.undo(edit drawing) { return ids }
  }
}

pub fn Sketchbook.can_undo(self) -> Bool { @history.can_undo() }

pub fn Sketchbook.can_redo(self) -> Bool { @history.can_redo() }

// Returns false, and makes no step, if the can shows none of the stroke.
pub fn Sketchbook.add(edit self, stroke: Stroke) -> Bool {
  spec pair = trace(old @drawing.camera, stroke)
  claim result == not pair.is_wholly_unseen
  claim if result {
    identical(@drawing.pairs, old @drawing.pairs + [Frozen.of(pair)])
  }

  claim if result { @drawing.is_own() } else { identical(self, old self) }
  claim identical(@drawing.photo(), old @drawing.photo())
  claim @setup() == old @setup() and identical(@aside, old @aside)

  before = copy @drawing
  if not @drawing.add(stroke) { return false }
  @history.record(before)
  true
}

pub fn Sketchbook.erase(edit self, positions: [Int]) {
  claim @drawing.strokes() == spared(old @drawing.pairs, positions).map(pair => pair.stroke)
  claim @drawing.photo() == old @drawing.photo()
  claim @setup() == old @setup() and identical(@aside, old @aside)
  claim @drawing.is_ready_made
    == (old @drawing.is_ready_made and @drawing.pairs.size == old @drawing.pairs.size)

  @step_to(@drawing.without(positions))
}

// A photo takes the place of any other, and of the strokes of a sample or a message.
pub fn Sketchbook.add_photo(edit self, photo: Photo) {
  claim @drawing.photo() == photo and @drawing.is_own()
  claim if old @drawing.is_own() {
    @drawing.strokes() == old @drawing.strokes()
  } else {
    @drawing.pairs.is_empty()
  }

  claim @setup() == old @setup() and identical(@aside, old @aside)

  if @drawing.is_own() {
    @step_to(@drawing.with_photo(photo))
  } else {
    @step_to(Drawing(@setup(), [], photo: photo))
  }
}

// This is how the photo is moved, trimmed or removed.
pub fn Sketchbook.change_photo(edit self, photo: Photo?) {
  claim @drawing.photo() == photo and @drawing.strokes() == old @drawing.strokes()
  claim @drawing.is_ready_made == old @drawing.is_ready_made
  claim @setup() == old @setup() and identical(@aside, old @aside)

  @step_to(@drawing.with_photo(photo))
}

// This is how a picture is fitted. It's still the same picture, so nothing is set aside.
pub fn Sketchbook.refit(edit self, picture: Picture) {
  claim @drawing.picture() == picture and @drawing.is_ready_made == old @drawing.is_ready_made
  claim @setup() == old @setup() and identical(@aside, old @aside)

  @step_to(Drawing(@setup(), picture.strokes, @drawing.is_ready_made, picture.photo))
}

// This is how a picture is cleared, or gives way to a sample or a message.
pub fn Sketchbook.start_over(edit self, strokes: [Stroke]) {
  claim @drawing.strokes() == strokes and @drawing.photo() is none and not @drawing.is_own()
  claim identical(@aside, if old @drawing.is_own() { old @drawing.picture() } else { old @aside })
  claim @setup() == old @setup()

  @give_way_to(Drawing(@setup(), strokes, is_ready_made: true))
}

pub fn Sketchbook.bring_back(edit self) {
  claim if old @aside.is_blank() {
    identical(self, old self)
  } else {
    @drawing.picture() == old @aside
      and @drawing.is_own()
      and identical(@aside, if old @drawing.is_own() { old @drawing.picture() } else { old @aside })
  }

  claim @setup() == old @setup()

  if not @aside.is_blank() {
    @give_way_to(Drawing(@setup(), @aside.strokes, photo: @aside.photo))
  }
}

fn Sketchbook.give_way_to(edit self, take next: Drawing) {
  if @drawing.is_own() { @aside = @drawing.picture() }
  @step_to(next)
}

// A step that left the same picture would make Undo seem to do nothing.
fn Sketchbook.step_to(edit self, take next: Drawing) {
  if next.picture() == @drawing.picture() {
    @drawing.is_ready_made = next.is_ready_made
  } else {
    @history.record(replace(edit @drawing, next))
  }
}

// Each stroke stays put in the view where it was drawn, as the photo does in the can, and their
// partners are traced again.
pub fn Sketchbook.measure(edit self, setup: Setup) {
  claim @setup() == setup and identical(@aside, old @aside)
  claim @drawing.is_ready_made == old @drawing.is_ready_made
  claim @drawing.pairs.size == old @drawing.pairs.size
  claim every i, pair in old @drawing.pairs { identical(@drawing.pairs[i].stroke, pair.stroke) }
  claim identical(@drawing.photo(), old @drawing.photo())

  if setup != @setup() {
    @drawing = Drawing(setup, @drawing.strokes(), @drawing.is_ready_made, @drawing.photo())
  }
}

// Takes up what another tab saved.
pub fn Sketchbook.take_up(
  edit self,
  setup: Setup,
  picture: Picture,
  is_ready_made: Bool,
  aside: Picture,
) {
  claim @setup() == setup and @drawing.picture() == picture
  claim @drawing.is_ready_made == is_ready_made and @aside == aside

  // Undo can't erase that tab's work, and loses no step unless it would.
  claim if picture == old @drawing.picture() {
    identical(@history, old @history)
  } else {
    not @can_undo() and not @can_redo()
  }

  if picture == @drawing.picture() {
    @measure(setup)
    @drawing.is_ready_made = is_ready_made
    @aside = aside
  } else {
    self = Sketchbook(setup, picture, is_ready_made, aside)
  }
}

pub fn Sketchbook.undo(edit self) {
  claim @setup() == old @setup() and identical(@aside, old @aside)

  setup = @setup()
  @history.undo(edit @drawing)
  @measure(setup)
}

pub fn Sketchbook.redo(edit self) {
  claim @setup() == old @setup() and identical(@aside, old @aside)

  setup = @setup()
  @history.redo(edit @drawing)
  @measure(setup)
}

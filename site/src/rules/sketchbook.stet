// A drawing with its history, and the picture that's set aside. Undo is about the drawing's
// picture, and never takes back a measurement. It changes what's set aside only for a swap, which
// is the bringing back of one of someone's own pictures in place of another.
import extra/undo { History }
import ./drawing { Drawing, Picture, spared }
import ./photo { Photo }
import ./setup { Setup }
import ./stroke { Stroke }
import ./tracing { trace }

part sketchbook_laws

const max_steps = 200

// `came_by_swap` is about the step that led to this drawing.
data Snapshot { drawing: Drawing, came_by_swap: Bool }

// `aside` is the last of someone's own pictures to have been replaced, and is blank if none has.
pub type Sketchbook {
  pub readonly drawing: Drawing,
  pub readonly aside: Picture,
  came_by_swap: Bool,
  history: History<Snapshot>,
}
  claim @history.max_steps == max_steps

pub fn Sketchbook.new(
  setup: Setup,
  picture: Picture,
  is_ready_made: Bool,
  aside: Picture,
) -> Sketchbook {
  Sketchbook {
    drawing: Drawing(setup, picture, is_ready_made),
    aside,
    came_by_swap: false,
    history: History<Snapshot>.new(max_steps: max_steps),
  }
}

pub fn Sketchbook.setup(self) -> Setup { @drawing.camera.setup }

fn Sketchbook.snapshot(self) -> Snapshot {
  Snapshot { drawing: @drawing, came_by_swap: @came_by_swap }
}

// The ids of the photos that are in use, in the drawing or in what's set aside.
pub fn Sketchbook.images(self) -> List<Text> {
  [@drawing.photo(), @aside.photo].filter_map(photo => photo?.image.id)
}

// Those, and any that Undo or Redo could bring back.
pub fn Sketchbook.images_within_reach(self) -> Set<Text> {
  var ids = Set.of(@images()), history = copy @history, snapshot = @snapshot()
  while history.can_redo() { history.redo(edit snapshot) }
  loop {
    if snapshot.drawing.photo() is some(photo) { ids.add(photo.image.id) }
    if not history.undo(edit snapshot) { return ids }
  }
}

pub fn Sketchbook.can_undo(self) -> Bool { @history.can_undo() }

pub fn Sketchbook.can_redo(self) -> Bool { @history.can_redo() }

// Returns false, and makes no step, if the can shows none of the stroke.
pub fn Sketchbook.add(edit self, stroke: Stroke) -> Bool {
  spec pair = trace(old @drawing.camera, stroke)
  claim result == not pair.is_wholly_unseen
  claim if result {
    identical(@drawing.pairs, old @drawing.pairs + [Frozen.of(pair)])
  }

  claim if result { @drawing.is_own() } else { identical(self, old self) }
  claim identical(@drawing.photo(), old @drawing.photo())
  claim @setup() == old @setup() and identical(@aside, old @aside)

  before = @snapshot()
  if not @drawing.add(stroke) { return false }
  @history.record(before)
  @came_by_swap = false
  true
}

pub fn Sketchbook.erase(edit self, positions: [Int]) {
  claim @drawing.strokes() == spared(old @drawing.pairs, positions).map(pair => pair.stroke)
  claim @drawing.photo() == old @drawing.photo()
  claim @setup() == old @setup() and identical(@aside, old @aside)
  claim @drawing.is_ready_made
    == (old @drawing.is_ready_made and @drawing.pairs.size == old @drawing.pairs.size)

  @step_to(@drawing.without(positions))
}

// A photo takes the place of any other, and of the strokes of a sample or a message.
pub fn Sketchbook.add_photo(edit self, photo: Photo) {
  claim @drawing.photo() == photo and @drawing.is_own()
  claim if old @drawing.is_own() {
    @drawing.strokes() == old @drawing.strokes()
  } else {
    @drawing.pairs.is_empty()
  }

  claim @setup() == old @setup() and identical(@aside, old @aside)

  if @drawing.is_own() {
    @step_to(@drawing.with_photo(photo))
  } else {
    @step_to(Drawing(@setup(), Picture { photo }))
  }
}

// This is how the photo is moved, trimmed or removed.
pub fn Sketchbook.change_photo(edit self, photo: Photo?) {
  claim @drawing.photo() == photo and @drawing.strokes() == old @drawing.strokes()
  claim @drawing.is_ready_made == old @drawing.is_ready_made
  claim @setup() == old @setup() and identical(@aside, old @aside)

  @step_to(@drawing.with_photo(photo))
}

// This is how a picture is fitted. It's still the same picture, so nothing is set aside.
pub fn Sketchbook.refit(edit self, picture: Picture) {
  claim @drawing.picture() == picture and @drawing.is_ready_made == old @drawing.is_ready_made
  claim @setup() == old @setup() and identical(@aside, old @aside)

  @step_to(Drawing(@setup(), picture, @drawing.is_ready_made))
}

// This is how a picture is cleared, or gives way to a sample or a message.
pub fn Sketchbook.start_over(edit self, strokes: [Stroke]) {
  claim @drawing.strokes() == strokes and @drawing.photo() is none and not @drawing.is_own()
  claim identical(@aside, if old @drawing.is_own() { old @drawing.picture() } else { old @aside })
  claim @setup() == old @setup()

  @give_way_to(Drawing(@setup(), Picture { strokes }, is_ready_made: true))
}

pub fn Sketchbook.bring_back(edit self) {
  claim if old @aside.is_blank() {
    identical(self, old self)
  } else {
    @drawing.picture() == old @aside
      and @drawing.is_own()
      and identical(@aside, if old @drawing.is_own() { old @drawing.picture() } else { old @aside })
  }

  claim @setup() == old @setup()

  if not @aside.is_blank() {
    @give_way_to(Drawing(@setup(), @aside), is_swap: @drawing.is_own())
  }
}

fn Sketchbook.give_way_to(edit self, take next: Drawing, is_swap: Bool = false) {
  if @drawing.is_own() { @aside = @drawing.picture() }
  @step_to(next, is_swap)
}

// A step that left the same picture would make Undo seem to do nothing.
fn Sketchbook.step_to(edit self, take next: Drawing, is_swap: Bool = false) {
  if next.picture() == @drawing.picture() {
    @drawing.is_ready_made = next.is_ready_made
  } else {
    @history.record(@snapshot())
    @drawing = next
    @came_by_swap = is_swap
  }
}

// Each stroke stays put in the view where it was drawn, as the photo does in the can, and their
// partners are traced again.
pub fn Sketchbook.measure(edit self, setup: Setup) {
  claim @setup() == setup and identical(@aside, old @aside)
  claim @drawing.is_ready_made == old @drawing.is_ready_made
  claim @drawing.pairs.size == old @drawing.pairs.size
  claim every i, pair in old @drawing.pairs { identical(@drawing.pairs[i].stroke, pair.stroke) }
  claim identical(@drawing.photo(), old @drawing.photo())
  claim @came_by_swap == old @came_by_swap

  if setup != @setup() {
    @drawing = Drawing(setup, @drawing.picture(), @drawing.is_ready_made)
  }
}

// Takes up what another tab saved.
pub fn Sketchbook.take_up(
  edit self,
  setup: Setup,
  picture: Picture,
  is_ready_made: Bool,
  aside: Picture,
) {
  claim @setup() == setup and @drawing.picture() == picture
  claim @drawing.is_ready_made == is_ready_made and @aside == aside

  // Undo can't erase that tab's work, and loses no step unless it would.
  claim if picture == old @drawing.picture() {
    identical(@history, old @history) and @came_by_swap == old @came_by_swap
  } else {
    not @can_undo() and not @can_redo()
  }

  if picture == @drawing.picture() {
    @measure(setup)
    @drawing.is_ready_made = is_ready_made
    @aside = aside
  } else {
    self = Sketchbook(setup, picture, is_ready_made, aside)
  }
}

pub fn Sketchbook.undo(edit self) {
  claim identical(
    @aside,
    if old @can_undo() and old @came_by_swap { old @drawing.picture() } else { old @aside },
  )
  claim @setup() == old @setup()

  var snapshot = @snapshot()
  if @history.undo(edit snapshot) { @return_to(snapshot, is_swap: @came_by_swap) }
}

pub fn Sketchbook.redo(edit self) {
  claim identical(
    @aside,
    if old @can_redo() and @came_by_swap { old @drawing.picture() } else { old @aside },
  )
  claim @setup() == old @setup()

  var snapshot = @snapshot()
  if @history.redo(edit snapshot) { @return_to(snapshot, is_swap: snapshot.came_by_swap) }
}

fn Sketchbook.return_to(edit self, snapshot: Snapshot, is_swap: Bool) {
  if is_swap { @aside = @drawing.picture() }
  setup = @setup()
  @drawing = snapshot.drawing
  @came_by_swap = snapshot.came_by_swap
  @measure(setup)
}

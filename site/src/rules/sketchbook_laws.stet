// What undo and redo leave, whatever a sketchbook has been through before.
part of sketchbook

pub type Change =
  | add(Stroke)
  | erase(List<Int>)
  | add_photo(Photo)
  | change_photo(Photo?)
  | refit(Picture)
  | start_over(List<Stroke>)
  | bring_back

pub proof fn undo_removes_a_stroke_and_its_partner(book: Sketchbook, stroke: Stroke) {
  claim identical(added_and_undone(book, stroke), book.drawing)
}

pub proof fn undo_takes_back_any_change(book: Sketchbook, change: Change, setup: Setup) {
  spec next = changed(book, change)
  spec is_a_step = next.drawing.picture() != book.drawing.picture()
  claim if is_a_step { next.can_undo() and not next.can_redo() }
  claim if is_a_step { identical(undone(next).drawing, book.drawing) }

  // A measurement that's entered in between isn't a step, and costs no stroke or photo.
  claim if is_a_step {
    identical(undone(measured(next, setup)).drawing.picture(), book.drawing.picture())
  }

  // A change that does nothing uses up no undo, and loses no redo.
  claim if not is_a_step {
    identical(next.history, book.history)
      and identical(next.drawing.camera, book.drawing.camera)
      and identical(next.drawing.pairs, book.drawing.pairs)
      and identical(next.drawing.photo_pair, book.drawing.photo_pair)
  }

  // Only starting over and bringing back can still change whose it is, or what's set aside.
  claim if not is_a_step and change is not :start_over(_) | :bring_back { identical(next, book) }
}

pub proof fn redo_takes_back_an_undo(book: Sketchbook, setup: Setup) {
  spec next = undone(book)
  claim if book.can_undo() {
    next.can_redo() and identical(redone(next).drawing, book.drawing)
  }

  claim if book.can_undo() {
    identical(redone(measured(next, setup)).drawing.picture(), book.drawing.picture())
  }

  claim if book.can_undo() { redone(next).came_by_swap == book.came_by_swap }
  claim if not book.can_undo() { identical(next, book) }
}

pub proof fn undo_takes_back_a_redo(book: Sketchbook) {
  spec next = redone(book)
  claim if book.can_redo() {
    next.can_undo() and identical(undone(next).drawing, book.drawing)
  }

  claim if book.can_redo() { undone(next).came_by_swap == book.came_by_swap }
  claim if not book.can_redo() { identical(next, book) }
}

// Each of the two is always either in the drawing or set aside.
pub proof fn undoing_a_swap_loses_neither_picture(book: Sketchbook) {
  spec (shown, aside) = (book.drawing.picture(), book.aside)
  spec is_swap = book.drawing.is_own() and not aside.is_blank() and aside != shown
  spec back = undone(changed(book, :bring_back))
  claim if is_swap { back.drawing.picture() == shown and back.aside == aside }
  claim if is_swap {
    redone(back).drawing.picture() == aside and redone(back).aside == shown
  }
}

pub proof fn no_other_step_is_taken_for_a_swap(book: Sketchbook, change: Change) {
  spec next = changed(book, change)
  spec is_a_step = next.drawing.picture() != book.drawing.picture()
  spec is_swap = change is :bring_back and book.drawing.is_own()
  claim if is_a_step { next.came_by_swap == is_swap }
  claim if is_a_step and not is_swap {
    identical(undone(next).aside, next.aside) and identical(redone(undone(next)).aside, next.aside)
  }

  // No later change makes Undo or Redo forget which step was a swap.
  claim if is_a_step { undone(next).came_by_swap == book.came_by_swap }
  claim if not is_a_step { next.came_by_swap == book.came_by_swap }
}

// A claim can't make a call that edits, so these make theirs on a copy.

fn added_and_undone(take book: Sketchbook, stroke: Stroke) -> Drawing {
  if book.add(stroke) { book.undo() }
  book.drawing
}

fn changed(take book: Sketchbook, change: Change) -> Sketchbook {
  match change {
    :add(stroke) => _ = book.add(stroke)
    :erase(positions) => book.erase(positions)
    :add_photo(photo) => book.add_photo(photo)
    :change_photo(photo) => book.change_photo(photo)
    :refit(picture) => book.refit(picture)
    :start_over(strokes) => book.start_over(strokes)
    :bring_back => book.bring_back()
  }

  book
}

fn measured(take book: Sketchbook, setup: Setup) -> Sketchbook {
  book.measure(setup)
  book
}

fn undone(take book: Sketchbook) -> Sketchbook {
  book.undo()
  book
}

fn redone(take book: Sketchbook) -> Sketchbook {
  book.redo()
  book
}

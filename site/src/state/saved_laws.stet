// What's left of a drawing after any run of Clear, samples, messages and reloads, or once a swap
// is undone or redone.
part of saved

// Starting over is Clear, a sample or a message.
pub type Mishap = start_over(List<Stroke>) | reload

// The drawing is either still there, or it's what "Bring back my picture" gives.
pub proof fn no_run_loses_a_drawing(book: Sketchbook, run: [Mishap]) {
  claim if book.drawing.is_own() { is_within_reach(after(book, run), book.drawing.picture()) }

  // That goes for any picture with a photo, even one with no strokes.
  claim if book.drawing.photo() is not none {
    is_within_reach(after(book, run), book.drawing.picture())
  }
}

// Each of the two is either in the drawing or set aside, so a reload keeps both.
pub proof fn undoing_a_swap_loses_neither_picture(book: Sketchbook, setup: Setup) {
  spec (shown, aside) = (book.drawing.picture(), book.aside)
  claim if book.drawing.is_own() and not aside.is_blank() and aside != shown {
    is_saved_as(swapped_back(book, setup, is_redone: false), shown, aside)
      and is_saved_as(swapped_back(book, setup, is_redone: true), aside, shown)
  }
}

spec fn is_saved_as(book: Sketchbook, shown: Picture, aside: Picture) -> Bool {
  reloaded = Saved.of(book, :centimeters).opened()
  reloaded.drawing.picture() == shown and reloaded.drawing.is_own() and reloaded.aside == aside
}

fn swapped_back(take book: Sketchbook, setup: Setup, is_redone: Bool) -> Sketchbook {
  book.bring_back()
  book.measure(setup)
  book.undo()
  if is_redone { book.redo() }
  book
}

spec fn is_within_reach(book: Sketchbook, picture: Picture) -> Bool {
  if book.drawing.is_own() {
    identical(book.drawing.picture(), picture)
  } else {
    identical(book.aside, picture)
  }
}

fn after(start: Sketchbook, run: [Mishap]) -> Sketchbook {
  claim if start.drawing.is_own() { is_within_reach(result, start.drawing.picture()) }

  var book = start
  for mishap in run {
    invariant if start.drawing.is_own() { is_within_reach(book, start.drawing.picture()) }

    match mishap {
      :start_over(strokes) => book.start_over(strokes)
      :reload => book = Saved.of(book, :centimeters).opened()
    }
  }

  book
}

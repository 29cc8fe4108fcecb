// What's left of a drawing after any run of Clear, samples, messages and reloads.
part of saved

// Starting over is Clear, a sample or a message.
pub type Mishap = start_over(List<Stroke>) | reload

// The drawing is either still there, or it's what "Bring back my picture" gives.
pub proof fn no_run_loses_a_drawing(book: Sketchbook, run: [Mishap]) {
  claim if book.drawing.is_own() { is_within_reach(after(book, run), book.drawing.picture()) }

  // That goes for any picture with a photo, even one with no strokes.
  claim if book.drawing.photo() is not none {
    is_within_reach(after(book, run), book.drawing.picture())
  }
}

// So what an Undo or a Redo has set aside is kept too, with the picture that it brought back.
pub proof fn a_reload_keeps_both_pictures(book: Sketchbook, unit: Unit) {
  spec reloaded = Saved.of(book, unit).opened()
  claim identical(reloaded.drawing.picture(), book.drawing.picture())
  claim reloaded.aside == book.aside and reloaded.setup() == book.setup()
}

// "Not saved" shows unless the last save holds what's on the page.
pub proof fn no_loss_goes_unsaid(saved: Saved, book: Sketchbook, unit: Unit) {
  spec reloaded = saved.opened()
  claim if saved.holds(book, unit) {
    reloaded.drawing.picture() == book.drawing.picture()
      and reloaded.aside == book.aside
      and reloaded.setup() == book.setup()
  }

  // The words go with the next save that's written, and don't show as the page opens.
  claim Saved.of(book, unit).holds(book, unit) and saved.holds(reloaded, saved.unit)
}

spec fn is_within_reach(book: Sketchbook, picture: Picture) -> Bool {
  if book.drawing.is_own() {
    identical(book.drawing.picture(), picture)
  } else {
    book.aside == picture
  }
}

fn after(start: Sketchbook, run: [Mishap]) -> Sketchbook {
  claim if start.drawing.is_own() { is_within_reach(result, start.drawing.picture()) }

  var book = start
  for mishap in run {
    // Each mishap leaves the drawing within reach for the next.
    invariant if start.drawing.is_own() { is_within_reach(book, start.drawing.picture()) }

    match mishap {
      :start_over(strokes) => book.start_over(strokes)
      :reload => book = Saved.of(book, :centimeters).opened()
    }
  }

  book
}

// What a save holds. saving.stet says when one is written and read.
import json { Json }
import ../rules/drawing { Picture }
import ../rules/measures { Unit, merged }
import ../rules/photo { Photo }
import ../rules/setup { Setup }
import ../rules/sketchbook { Sketchbook }
import ../rules/stroke { Stroke }

part saved_laws

// A run of the picture's strokes that what's set aside has too, and what comes next only there.
pub data Run { from: Size, to: Size, then: List<Stroke> = [] }

pub Run is Json

// What's set aside is saved in one piece with the picture, so no crash can come between the two.
// It's often an earlier state of the picture, so the strokes that they share are saved just once.
pub data Saved {
  setup: Setup = Setup {},
  unit: Unit = :centimeters,
  strokes: List<Stroke>,
  // A save from before there was this field counts as someone's own picture.
  is_ready_made: Bool = false,
  // The strokes that are set aside are these, and then those of the runs.
  aside: List<Stroke> = [],
  aside_runs: List<Run> = [],
  photo: Photo? = none,
  aside_photo: Photo? = none,
  // This stands for all three fields about what's set aside, so bringing back takes no room at all.
  is_aside_same: Bool = false,
} where aside_runs.all(run => run.from <= run.to <= strokes.size)

// With both photos' names always written, a photo takes the same room in either place.
pub Saved is Json { writes_null = true }

pub fn Saved.of(book: Sketchbook, unit: Unit) -> Saved {
  claim result.set_aside() == book.aside

  picture = book.drawing.picture()
  is_aside_same = book.aside == picture
  (aside, aside_runs) =
    as_runs(if is_aside_same { [] } else { book.aside.strokes }, picture.strokes)
  Saved {
    setup: book.setup(),
    unit,
    strokes: picture.strokes,
    is_ready_made: book.drawing.is_ready_made,
    aside,
    aside_runs,
    photo: picture.photo,
    aside_photo: if is_aside_same { none } else { book.aside.photo },
    is_aside_same,
  }
}

// Returns the strokes that come before any that's shown, and then the runs.
fn as_runs(aside: [Stroke], shown: [Stroke]) -> (List<Stroke>, List<Run>) {
  claim result.1.all(run => run.from <= run.to <= shown.size)
  claim result.0 + strokes_of(result.1, shown) == aside

  // This spares two unrelated pictures from having every pair of their strokes compared.
  starts = Set.of(shown.map(stroke => start_of(stroke)))
  var first = List<Stroke>(), runs = List<Run>()
  for at, stroke in aside {
    invariant runs.all(run => run.from <= run.to <= shown.size)
    invariant first + strokes_of(runs, shown) == aside[..at]

    if edit runs.last() is some(run) and run.then.is_empty() and shown.get(run.to) == stroke {
      run.to += 1
    } else if starts.has(start_of(stroke)) and shown.find(stroke) is some(from) {
      runs.push(Run { from, to: from + 1 })
    } else if edit runs.last() is some(run) {
      run.then.push(stroke)
    } else {
      first.push(stroke)
    }
  }

  (first, runs)
}

spec fn strokes_of(runs: [Run], shown: [Stroke]) -> [Stroke] {
  require runs.all(run => run.from <= run.to <= shown.size)

  runs.flat_map(run => shown[run.from..run.to] + run.then)
}

fn start_of(stroke: Stroke) -> (Int, Int)? {
  (x, y) = try stroke.path.first()
  ((x * 100.0).to_int_clamped(), (y * 100.0).to_int_clamped())
}

pub fn Saved.picture(self) -> Picture { Picture { strokes: @strokes, photo: @photo } }

pub fn Saved.set_aside(self) -> Picture {
  if @is_aside_same { return @picture() }
  rest = @aside_runs.flat_map(run => @strokes[run.from..run.to] + run.then)
  Picture { strokes: @aside + rest, photo: @aside_photo }
}

pub fn Saved.opened(self) -> Sketchbook {
  Sketchbook(@setup, @picture(), @is_ready_made, @set_aside())
}

// Whether a reload would give back both pictures and every measurement.
pub fn Saved.holds(self, book: Sketchbook, unit: Unit) -> Bool {
  @setup == book.setup()
    and @unit == unit
    and @picture() == book.drawing.picture()
    and @set_aside() == book.aside
}

// Merges in another tab's save, which has replaced `before`. Its picture is always in it, so that
// only counts if it has changed. Otherwise this tab keeps whatever it hasn't been able to save.
pub fn merge(edit book: Sketchbook, edit unit: Unit, before: Saved, after: Saved) {
  spec is_measurement =
    after.picture() == before.picture() and after.set_aside() == before.set_aside()
  claim if is_measurement {
    book.drawing.picture() == old book.drawing.picture()
      and book.aside == old book.aside
      and book.can_undo() == old book.can_undo()
      and book.can_redo() == old book.can_redo()
  }

  claim if is_measurement {
    book.setup() == merged(old book.setup(), before.setup, after.setup)
      and unit == if after.unit != before.unit { after.unit } else { old unit }
  }

  // A new picture wins, and a tab with nothing unsaved always ends up the same as the save.
  claim if not is_measurement or before.holds(old book, old unit) { after.holds(book, unit) }

  // Undo can't erase that tab's work, and loses no step unless it would.
  claim if after.picture() == old book.drawing.picture() {
    book.can_undo() == old book.can_undo() and book.can_redo() == old book.can_redo()
  } else {
    is_measurement or not (book.can_undo() or book.can_redo())
  }

  is_same_picture = after.picture() == before.picture() and after.set_aside() == before.set_aside()
  if is_same_picture and not before.holds(book, unit) {
    book.measure(merged(book.setup(), before.setup, after.setup))
    if after.unit != before.unit { unit = after.unit }
  } else {
    book.take_up(after.setup, after.picture(), after.is_ready_made, after.set_aside())
    unit = after.unit
  }
}

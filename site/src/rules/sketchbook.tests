import ./geometry { Point }
import ./photo { Image, usual_card }

const on_can = Stroke(:mirror, [Point(-20.0, -30.0), Point(20.0, -30.0)])
const on_paper = Stroke(:paper, [Point(0.0, 50.0), Point(0.0, 100.0)])
const under_can = Stroke(:paper, [Point(0.0, 0.0)])

type Step =
  | draw_on_can
  | draw_on_paper
  | draw_under_can
  | erase_first
  | erase_second
  | add_photo(Bool)
  | move_photo
  | remove_photo
  | clear
  | start_over
  | fit
  | bring_back
  | hear_own_save
  | measure(Bool)
  | undo
  | redo

// A version is "touched" once it has been drawn on, erased from, given a photo or brought back.
data Version { strokes: List<Stroke> = [], photo: Photo? = none, is_touched: Bool = false }

fn Version.is_own(self) -> Bool {
  @photo is not none or (@is_touched and not @strokes.is_empty())
}

fn blank_book() -> Sketchbook {
  Sketchbook(Setup {}, Picture {}, is_ready_made: true, aside: Picture {})
}

test "any steps leave what a plain list of versions does" (steps: List<Step>) {
  expect_plain_versions(steps[..min(steps.size, 20)])
}

// Steps that are drawn at random seldom make a swap, and then undo it.
test "so do any steps after a swap, as they're all undone and redone" (steps: List<Step>) {
  swap: List<Step> = [:draw_on_can, :clear, :add_photo(true), :bring_back]
  there_and_back = List.filled(9, Step.undo) + List.filled(9, Step.redo)
  expect_plain_versions(swap + steps[..min(steps.size, 6)] + there_and_back)
}

fn expect_plain_versions(steps: [Step]) {
  var book = blank_book()
  var setup = Setup {}, versions: List<Version> = [Version {}], current = 0
  var aside = Picture {}

  // Each of these says whether the step between two versions was a swap.
  var swaps = List<Bool>()
  for step in steps {
    before = copy versions[current]
    var next = copy before.strokes, photo = copy before.photo, is_touched = before.is_touched
    match step {
      :draw_on_can => if book.add(on_can) { next.push(on_can) } else { panic("it was refused") }
      :draw_on_paper => if book.add(on_paper) {
        next.push(on_paper)
      } else {
        panic("it was refused")
      }
      :draw_under_can => expect not book.add(under_can)
      :erase_first => {
        book.erase([0])
        if not next.is_empty() { _ = next.remove(0) }
      }
      :erase_second => {
        book.erase([1])
        if next.size > 1 { _ = next.remove(1) }
      }
      :add_photo(is_wide) => {
        added = Photo {
          ..usual_card,
          image: Image { id: "{is_wide}", width: if is_wide { 2 } else { 1 }, height: 1 },
        }

        book.add_photo(added)
        photo = added
        if not before.is_own() { next.clear() }
        is_touched = true
      }
      :move_photo => {
        photo = photo.map(it => it.moved(1.0, Point(1.0, 0.0)))
        book.change_photo(photo)
      }
      :remove_photo => {
        book.change_photo(none)
        photo = none
      }
      :clear => {
        book.start_over([])
        next.clear()
        photo = none
      }
      :start_over => {
        book.start_over([on_paper, on_can])
        next = [on_paper, on_can]
        photo = none
      }
      :fit => {
        next.reverse()
        photo = photo.map(it => it.moved(0.9, geometry.origin))
        book.refit(Picture { strokes: next, photo })
      }
      :bring_back => {
        book.bring_back()
        if aside != Picture {} {
          next = aside.strokes
          photo = aside.photo
        }
      }
      :hear_own_save => book.take_up(setup, Picture { strokes: next, photo }, not is_touched, aside)
      :measure(is_tall) => {
        setup.eye_height = if is_tall { 600.0 } else { 300.0 }
        book.measure(setup)
      }
      :undo => {
        book.undo()
        if current > 0 and swaps[current - 1] { aside = Picture { strokes: next, photo } }
        current = max(current - 1, 0)
      }
      :redo => {
        book.redo()
        if current < swaps.size and swaps[current] { aside = Picture { strokes: next, photo } }
        current = min(current + 1, versions.size - 1)
      }
    }

    is_replaced = step is :clear | :start_over or (step == :bring_back and aside != Picture {})
    if is_replaced {
      is_touched = step == :bring_back
      if before.is_own() {
        aside = Picture { strokes: before.strokes, photo: before.photo }
      }
    } else if next.size != before.strokes.size {
      is_touched = true
    }

    if next != before.strokes or photo != before.photo {
      swaps.truncate(current)
      swaps.push(step == :bring_back and before.is_own())
      current += 1
      versions.truncate(current)
      versions.push(Version { strokes: next, photo, is_touched })
    } else if is_replaced {
      versions[current].is_touched = is_touched
    }

    now = versions[current]
    expect book.drawing == Drawing(
      setup,
      Picture { strokes: now.strokes, photo: now.photo },
      is_ready_made: not now.is_touched,
    )
    expect book.drawing.is_own() == now.is_own() and book.aside == aside
    expect book.can_undo() == (current > 0) and book.can_redo() == (current < versions.size - 1)
    photos = versions.map(version => version.photo) + [aside.photo]
    expect book.images_within_reach() == Set.of(photos.filter_map(it => it?.image.id))
  }
}

test "undo goes back 200 steps, and redo comes all the way forward again" {
  dots = List.filled_by(203, i => Stroke(:mirror, [Point(F64(i) / 10.0, -30.0)]))
  var book = blank_book()
  for dot in dots { expect book.add(dot) }
  for _ in dots { book.undo() }
  expect book.drawing.strokes() == dots[..3]
  for _ in dots { book.redo() }
  expect book.drawing.strokes() == dots
}

test "an Undo that has no step left changes nothing, even if the last one forgotten was a swap" {
  var book =
    Sketchbook(Setup {}, Picture { strokes: [on_can] }, false, Picture { strokes: [on_paper] })
  book.bring_back()
  for i in 0..200 {
    expect book.add(Stroke(:mirror, [Point(F64(i) / 10.0, -30.0)]))
  }

  for _ in 0..201 { book.undo() }
  expect book.drawing.strokes() == [on_paper] and book.aside.strokes == [on_can]
}

test "the eraser finds the topmost stroke from either view" {
  drawing = Drawing(Setup {}, Picture { strokes: [on_can, on_paper] })
  expect drawing.stroke_at(:mirror, Point(0.0, -30.0), 1.0) == 1
  expect drawing.stroke_at(:paper, drawing.camera.cast(Point(15.0, -30.0)).paper, 1.0) == 0
  expect drawing.stroke_at(:mirror, Point(15.0, -50.0), 1.0) is none
}

test "erasing leaves the other strokes in their order" {
  drawing = Drawing(Setup {}, Picture { strokes: [on_can, on_can, on_paper, on_can] })
  expect drawing.without([3, 1]).strokes() == [on_can, on_paper]
}

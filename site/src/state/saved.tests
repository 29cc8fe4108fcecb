import json
import ../rules/geometry { Point }
import ../rules/photo { usual_card }

type Step = draw | erase(u8) | add_photo | clear | sample | bring_back | undo | redo
type Steps = List<Step> where it.size <= 20

fn dot(number: Int) -> Stroke { Stroke(:mirror, [Point(F64(number) + 0.25, -30.0)]) }

const first_dots = List.filled_by(5, i => dot(i))

fn book_after(steps: [Step]) -> Sketchbook {
  var book = Sketchbook(Setup {}, Picture { strokes: first_dots }, false, Picture {})
  for i, step in steps {
    match step {
      :draw => expect book.add(dot(first_dots.size + i))
      :erase(position) => book.erase([Int(position) % 5])
      :add_photo => book.add_photo(usual_card)
      :clear => book.start_over([])
      :sample => book.start_over([dot(-1), dot(-2)])
      :bring_back => book.bring_back()
      :undo => book.undo()
      :redo => book.redo()
    }
  }

  book
}

fn text_of(book: Sketchbook) -> Text { json.encode(Saved.of(book, :centimeters)) }

test "a picture takes no more room once it's cleared, or then brought back" (steps: Steps) {
  var book = book_after(steps)
  if not book.drawing.is_own() { return }
  room = text_of(book).size
  book.start_over([])
  expect text_of(book).size <= room
  if each(true, false) { book.bring_back() } else { book.undo() }
  expect text_of(book).size <= room
}

test "whatever is done next, each stroke is saved once, and both pictures read back" (
  steps: Steps,
) {
  book = book_after([Step.clear, Step.bring_back] + steps)
  text = text_of(book)
  for stroke in book.drawing.strokes() + book.aside.strokes {
    expect text.split_text(json.encode(stroke)).list().size == 2
  }

  reloaded = json.decode<Saved>(text).opened()
  expect reloaded.drawing.picture() == book.drawing.picture() and reloaded.aside == book.aside
}

test "any two pictures read back, whatever strokes they repeat and in whatever order" (
  shown: List<u8>,
  aside: List<u8>,
) {
  picture = Picture { strokes: shown.map(number => dot(number % 4)) }
  other = Picture { strokes: aside.map(number => dot(number % 6)) }
  saved = json.decode<Saved>(text_of(Sketchbook(Setup {}, picture, false, other)))
  expect saved.picture() == picture and saved.set_aside() == other
}

test "an older save that has its picture twice still opens" {
  dots = json.encode(first_dots)
  saved = json.decode<Saved>(`{"strokes":` + dots + `,"aside":` + dots + "}")
  expect saved.picture().strokes == first_dots and saved.set_aside().strokes == first_dots
}

test "a save can't be read if it names strokes that it doesn't have" {
  for run in [`{"from":0,"to":1}`, `{"from":1,"to":0}`] {
    expect json.try_decode<Saved>(`{"strokes":[],"aside_runs":[` + run + "]}") is none
  }
}

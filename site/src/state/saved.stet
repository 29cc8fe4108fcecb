// What's kept in the browser between visits.
import json { Json }
import ../rules/drawing { Picture }
import ../rules/measures { Unit }
import ../rules/photo { Photo }
import ../rules/setup { Setup }
import ../rules/sketchbook { Sketchbook }
import ../rules/stroke { Stroke }

part saved_laws

// What's set aside is saved in one piece with the picture, so no crash can come between the two.
pub data Saved {
  setup: Setup = Setup {},
  unit: Unit = :centimeters,
  strokes: List<Stroke>,
  // A save from before there was this field counts as someone's own picture.
  is_ready_made: Bool = false,
  aside: List<Stroke> = [],
  photo: Photo? = none,
  aside_photo: Photo? = none,
}

pub Saved is Json

pub fn Saved.of(book: Sketchbook, unit: Unit) -> Saved {
  Saved {
    setup: book.setup(),
    unit,
    strokes: book.drawing.strokes(),
    is_ready_made: book.drawing.is_ready_made,
    aside: copy book.aside.strokes,
    photo: book.drawing.photo(),
    aside_photo: copy book.aside.photo,
  }
}

pub fn Saved.picture(self) -> Picture { Picture { strokes: @strokes, photo: @photo } }

pub fn Saved.set_aside(self) -> Picture { Picture { strokes: @aside, photo: @aside_photo } }

pub fn Saved.opened(self) -> Sketchbook {
  Sketchbook(@setup, @picture(), @is_ready_made, @set_aside())
}
